// Makes many updates count at once, or not at all. There are four steps:
//
//  1. Erase the spare's marker, as a rewrite does.
//  2. Write a `revising` marker there. While it stands, no later update counts.
//  3. Log each update in a free slot. The copies that they replace keep their slots.
//  4. Erase the `revising` marker. The revision has landed, and its updates are like any others.
//
// A revision makes its room first, so no rewrite needs the spare's marker meanwhile. It takes no
// sector of its own, since an existing disk may have none to give.

part of shingle

// Where a revision last lists this block.
spec fn last_place(revision: [Update], block: Int) -> Int? {
  claim match result {
    some(at) => 0 <= at < revision.size
      and revision[at].block == block
      and every later in at + 1..revision.size { revision[later].block != block }
    none => every update in revision { update.block != block }
  }

  last = revision.last() else return none
  if last.block == block { return revision.size - 1 }
  last_place(revision[..revision.size - 1], block)
}

// A repeated block counts once.
spec fn blocks_in(revision: [Update]) -> Int {
  last = revision.last() else return 0
  earlier = revision[..revision.size - 1]
  blocks_in(earlier) + Int(last_place(earlier, last.block) is none)
}

// Each block that the revision lists has its last contents there, and the rest are as they were.
spec fn is_revised(was: Image, now: Image, revision: [Update]) -> Bool {
  every block: Size {
    match last_place(revision, block) {
      some(at) => now.tile(block) == revision[at].contents
      none => now.tile(block) == was.tile(block)
    }
  }
}

spec fn Store.suits(self, revision: [Update]) -> Bool {
  every update in revision {
    0 <= update.block < @layout.bands * @layout.blocks_per_band
      and update.contents.size == @layout.block_sectors * sector_size
  }
}

spec fn is_latest_in(latest: Map<Size, Size>, revision: [Update]) -> Bool {
  every block: Size { latest.get(block) == last_place(revision, block) }
}

// Checks each entry, and returns the position of each block's last one.
fn Store.latest_in(self, revision: [Update]) -> Map<Size, Size> fails Refusal {
  claim succeeds == @suits(revision)
  claim if succeeds {
    is_latest_in(result, revision) and result.size == blocks_in(revision)
  }

  var latest = Map<Size, Size>()
  for at, update in revision {
    invariant is_latest_in(latest, revision[..at]) and latest.size == blocks_in(revision[..at])

    if @refusal(update.block, update.contents.size) is some(reason) { fail reason }
    latest[update.block] = at
  }

  latest
}

// The map is only told once the revision has landed, so the blocks' previous copies keep their
// slots until then.
fn Store.log_revision(edit self, revision: [Update], latest: Map<Size, Size>) {
  spec was = (old self).image()
  spec applies =
    (old self).is_in_step() and (old self).suits(revision) and is_latest_in(latest, revision)
  claim if @disk.is_faithful { (old @disk).is_faithful }
  claim if applies and @disk.is_faithful {
    @image().is_sound()
      and was.has_same_owner(@image())
      and (is_revised(was, @image(), revision) or (fails and was.has_same_tiles(@image())))
      and (fails or @is_in_step())
  }

  claim if fails and applies and @disk.is_faithful { @finds_every_tile() }
  claim if fails and applies and @disk.is_faithful {
    was.has_same_tiles(@image()) or land_revision failed _
  }

  claim if succeeds {
    every slot: Int { @log.listings(slot) == (old @log).listings(slot) }
  }

  claim fails == (Drive.read failed _ or Drive.write failed _)

  proof image.the_map_finds_every_tile(was, @log)
  begin_revision(edit @disk, @layout, @last_sequence)

  // The copies that count are the same at each step until the revision lands.
  proof image.the_map_stays_right(was, @image(), @log, @last_sequence)
  prove if applies and @disk.is_faithful { was.is_like(@image()) and @image().is_mapped_by(@log) }
  spec begun = @image()
  staged = @stage_revision(revision, latest)

  // So they're still those from before it began.
  prove if applies and @disk.is_faithful { begun.is_like(@image()) }
  spec unlanded = @image()
  proof image.the_map_stays_right(was, unlanded, @log, old @last_sequence)
  prove if applies and @disk.is_faithful { was.is_like(unlanded) and unlanded.may_land(staged) }
  land_revision(edit @disk, @layout, proof_only(staged)) catch e {
    proof image.a_cut_landing_hides_no_tile(unlanded, @image(), @log, staged)
    @interruption = :in_last_sector(staged)
    fail e
  }

  spec unrecorded = @log
  @record_revision(staged)
  proof image.the_map_follows_a_revision(unlanded, @image(), unrecorded, @log, staged)
}

// From now on, updates with numbers above `after` don't count until the revision lands.
fn begin_revision(edit disk: Disk, layout: Layout, after: Sequence) {
  spec was = Image.of(old disk, layout)
  claim if disk.is_faithful { (old disk).is_faithful }
  claim if disk.is_faithful and was.may_revise(after) and was.has_no_tear() {
    now = Image.of(disk, layout)
    was.is_like(now)
      and was.has_same_owner(now)
      and now.has_whole_bands()
      and (fails
        or (now.revising_after() == after and now.has_nothing_staged() and now.has_no_tear()))
  }

  proof image.marking(disk, layout, :spare_marker, none)
  proof image.beginning_a_revision_is_safe(disk, layout, after, none)
  disk.write_marker(layout.spare_marker_sector(), none)

  proof image.marking(disk, layout, :spare_marker, :revising(after))
  proof image.beginning_a_revision_is_safe(disk, layout, after, :revising(after))
  disk.write_marker(layout.spare_marker_sector(), :revising(after))
}

// Writes each block's last contents to a free slot, and returns where they are.
fn Store.stage_revision(
  edit self,
  revision: [Update],
  latest: Map<Size, Size>,
) -> Map<Size, Entry> {
  spec was = (old self).image()
  spec applies = was.is_sound()
    and was.is_mapped_by(old @log)
    and was.revising_after() == old @last_sequence
    and was.has_nothing_staged()
    and was.has_no_tear()
    and (old self).suits(revision)
    and is_latest_in(latest, revision)
    and every slot: Int {
      (old @log).listings(slot) == Int(0 <= slot < was.layout.slots)
    }

  claim if @disk.is_faithful { (old @disk).is_faithful }
  claim if applies and @disk.is_faithful {
    was.is_like(@image())
      and was.has_same_owner(@image())
      and @image().revising_after() == was.revising_after()
  }

  claim if succeeds and applies and @disk.is_faithful {
    @image().has_no_tear() and @image().has_staged_just(result) and every block: Size {
      @holds_staged(revision, latest.get(block), result.get(block))
    }
  }

  claim identical(@log.backlogs, (old @log).backlogs) and @last_sequence >= old @last_sequence
  claim if succeeds {
    every slot: Int {
      @log.listings(slot) + uses_of(result, slot) == (old @log).listings(slot)
    }
  }

  claim fails == (Drive.write failed _)

  var staged = Map<Size, Entry>()
  for block, at in latest {
    invariant not (Drive.write failed _)
    invariant identical(@log.backlogs, (old @log).backlogs) and @last_sequence >= old @last_sequence
    invariant every other: Size {
      staged.has(other) == (latest.has(other) and not _rest.has(other))
    }

    invariant every slot: Int {
      @log.listings(slot) + uses_of(staged, slot) == (old @log).listings(slot)
    }

    invariant if @disk.is_faithful { (old @disk).is_faithful }
    invariant if applies and @disk.is_faithful {
      was.is_like(@image())
        and was.has_same_owner(@image())
        and @image().revising_after() == was.revising_after()
        and @image().has_no_tear()
        and @image().has_staged_just(staged)
        and every done: Size {
          _rest.has(done) or @holds_staged(revision, latest.get(done), staged.get(done))
        }
    }

    spec before = @image()
    spec old_staged = staged
    prove if applies and @disk.is_faithful { before.is_mapped_by(@log) }
    prove if applies { last_place(revision, block) == at }
    entry = @fill_slot(revision[at].contents)
    proof if applies and @disk.is_faithful {
      prove uses_of(staged, entry.slot) == 0
      prove every other: Size { staged.get(other)?.slot != entry.slot }
      image.a_home_is_in_its_band(@layout, block)
      prove before.may_stage(block, entry, revision[at].contents)
    }

    proof image.marking_a_staged_slot_is_safe(before, @disk, block, entry, revision[at].contents)
    @mark_slot(block, entry)
    staged[block] = entry
    proof image.staging_an_update(
      before,
      @image(),
      old_staged,
      staged,
      block,
      entry,
      revision[at].contents,
    )
  }

  staged
}

// A block has a slot exactly if it has a place in the revision, and then they hold the same.
spec fn Store.holds_staged(self, revision: [Update], place: Size?, staged: Entry?) -> Bool {
  at = place else return staged is none
  staged is some(entry)
    and entry.sequence <= @last_sequence
    and at < revision.size
    and @image().bytes_in(:slot(entry.slot)) == revision[at].contents
}

spec fn uses_of(staged: Map<Size, Entry>, slot: Int) -> Int {
  staged.values().count(entry => entry.slot == slot)
}

// Makes all of the staged updates count.
fn land_revision(edit disk: Disk, layout: Layout, staged: ProofOnly<Map<Size, Entry>>) {
  spec was = Image.of(old disk, layout)
  claim if disk.is_faithful { (old disk).is_faithful }
  claim if disk.is_faithful and was.may_land(staged) {
    now = Image.of(disk, layout)
    was.has_same_owner(now)
      and (was.lands(now, staged)
        or (fails and was.is_like(now) and now.revising_after() is not none))
      and if succeeds and was.has_no_tear() { now.has_no_tear() }
  }

  proof image.marking(disk, layout, :spare_marker, none)
  proof image.landing_is_safe(disk, layout, staged)
  disk.write_marker(layout.spare_marker_sector(), none)
}

fn Store.record_revision(edit self, staged: Map<Size, Entry>) {
  claim @log.backlogs.size == (old @log).backlogs.size
  claim every slot: Int {
    @log.listings(slot) == (old @log).listings(slot) + uses_of(staged, slot)
  }

  claim every band: Int {
    every block: Size {
      @log.entry(band, block)
        == if @layout.band_of(block) == band {
          (old @log).newer(band, block, staged.get(block))
        } else {
          (old @log).entry(band, block)
        }
    }
  }

  for block, entry in staged {
    invariant @log.backlogs.size == (old @log).backlogs.size
    invariant every slot: Int {
      @log.listings(slot) + _rest.entry_list().count(each => each.value.slot == slot)
        == (old @log).listings(slot) + uses_of(staged, slot)
    }

    invariant every band: Int {
      every done: Size {
        @log.entry(band, done)
          == if @layout.band_of(done) == band and not _rest.has(done) {
            (old @log).newer(band, done, staged.get(done))
          } else {
            (old @log).entry(band, done)
          }
      }
    }

    @log.record(@layout.band_of(block), block, entry)
  }
}

// Whether an update counts, once the write or revision that logged it was cut in its last sector.
// A revision's marker is gone after it's undone too, but then so is the update's.
fn has_landed(disk: Disk, layout: Layout, block: Size, entry: Entry) -> Bool {
  spec now = Image.of(disk, layout)
  claim if succeeds and disk.now.gave_every_read() and now.fits() and entry.slot < layout.slots {
    result == now.has_landed(block, entry)
  }

  proof image.a_marker_is_in_its_area(now, :slot_marker(entry.slot))
  proof image.a_marker_is_in_its_area(now, :spare_marker)

  // A Store's read can't change its Disk, so this uses a copy, which costs nothing once it's built.
  var reader = copy disk
  reader.read_marker(layout.slot_marker_sector(entry.slot)) == :update(block, entry.sequence)
    and reader.read_marker(layout.spare_marker_sector()) is not some(:revising(_))
}

// Undoes the revision that a power cut interrupted, if there is one. Its marker goes last, so this
// can be started again any number of times.
fn undo_revision(edit disk: Disk, layout: Layout) {
  // No tile changes, wherever the power is cut again.
  spec was = Image.of(old disk, layout)
  claim if disk.is_faithful { (old disk).is_faithful }
  claim if disk.is_faithful and was.is_sound() {
    now = Image.of(disk, layout)
    was.is_like(now)
      and was.has_same_owner(now)
      and (fails or now.revising_after() is none)
      and if was.is_at_rest() { now.is_at_rest() }
  }

  claim fails == (Drive.read failed _ or Drive.write failed _)

  proof image.a_marker_is_in_its_area(was, :spare_marker)
  some(:revising(after)) = disk.read_marker(layout.spare_marker_sector()) else return
  for slot in 0..layout.slots {
    invariant not (Drive.read failed _ or Drive.write failed _)
    invariant if disk.is_faithful { (old disk).is_faithful }
    invariant if disk.is_faithful and was.is_sound() {
      now = Image.of(disk, layout)
      was.is_like(now)
        and was.has_same_owner(now)
        and now.revising_after() == after
        and every done in 0..slot { not now.has_staged(done) }
    }

    proof image.a_marker_is_in_its_area(Image.of(disk, layout), :slot_marker(slot))
    proof image.a_staged_slot_is_free(Image.of(disk, layout), slot)
    spec before = Image.of(disk, layout)
    found = disk.read_marker(layout.slot_marker_sector(slot))
    if found is some(:update(_, sequence)) and sequence > after {
      proof image.marking(disk, layout, :slot_marker(slot), none)
      proof image.an_unused_marker_may_change(disk, layout, slot, none)
      disk.write_marker(layout.slot_marker_sector(slot), none)
      prove if disk.is_faithful and was.is_sound() {
        before.differs_only_in(Image.of(disk, layout), :slot_marker(slot))
          and before.is_like(Image.of(disk, layout))
      }
    }

    prove if disk.is_faithful and was.is_sound() { not Image.of(disk, layout).has_staged(slot) }
  }

  proof image.marking(disk, layout, :spare_marker, none)
  proof image.an_empty_revision_may_end(disk, layout)
  disk.write_marker(layout.spare_marker_sector(), none)
}
