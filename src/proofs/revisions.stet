// Why a revision changes no tile until it lands, and then changes all of its own, however it's cut.

part of image

// The marker of a slot that no block is read from may be erased, or replaced by one that doesn't
// count yet.
pub proof fn an_unused_marker_may_change(disk: Disk, layout: Layout, slot: Size, written: Marker?) {
  spec was = Image.of(disk, layout)
  spec now = Image.next(disk, layout)
  spec applies = was.is_sound()
    and was.is_free(slot)
    and slot < layout.slots
    and not was.is_torn(:slot_marker(slot))
    and was.may_be_marked(now, :slot_marker(slot), written)
    and (written is none
      or (written is some(:update(block, sequence))
        and was.is_staged(sequence)
        and layout.band_of(block) < layout.bands))
  claim if applies { was.is_like(now) }

  if not applies { return }
  the_bands_stay_sound(was, now, :slot_marker(slot))
  prove every block: Size { was.keeps(now, block) } by { the_newest_copy_stays(was, now, block) }

  the_log_stays_sound(was, now)
}

pub proof fn a_staged_slot_is_free(image: Image, slot: Size) {
  claim if image.has_staged(slot) { image.is_free(slot) }
}

pub spec fn Image.has_nothing_staged(self) -> Bool {
  every slot in 0..@layout.slots { not @has_staged(slot) }
}

// Neither image has a rewrite to finish, and a revision's marker may have come or gone.
spec fn Image.differs_only_in_revising(self, now: Image) -> Bool {
  @is_sound()
    and @differs_only_in(now, :spare_marker)
    and now.has_sound_bands()
    and every band: Int { @keeps_band(now, band) }
}

proof fn an_empty_revision_changes_nothing(was: Image, now: Image) {
  require was.differs_only_in_revising(now), was.has_nothing_staged(), now.has_nothing_staged()
  claim was.is_like(now)

  prove every block: Size { was.keeps(now, block) } by {
    prove was.keeps_band(now, was.layout.band_of(block))
    prove every slot: Int { now.sequence_in(slot, block) == was.sequence_in(slot, block) }
  }

  the_log_stays_sound(was, now)
}

// Erasing a revision's marker leaves it as it was, or leaves the disk at rest.
proof fn erasing_a_revision_marker(was: Image, now: Image) {
  require was.is_sound(), was.revising_after() is not none
  require was.may_be_marked(now, :spare_marker, none)
  claim was.differs_only_in_revising(now)
  claim now.is_at_rest() or (now.revising_after() == was.revising_after() and was.is_like(now))

  if not now.is_at_rest() { an_unseen_write_changes_nothing(was, now, :spare_marker) }
}

pub proof fn an_empty_revision_may_end(disk: Disk, layout: Layout) {
  spec was = Image.of(disk, layout)
  spec now = Image.next(disk, layout)
  spec applies = was.is_sound()
    and was.revising_after() is not none
    and was.has_nothing_staged()
    and was.may_be_marked(now, :spare_marker, none)
  claim if applies { was.is_like(now) }

  if not applies { return }
  erasing_a_revision_marker(was, now)
  if now.is_at_rest() { an_empty_revision_changes_nothing(was, now) }
}

pub spec fn Image.may_revise(self, after: Sequence) -> Bool {
  @is_sound() and @is_at_rest() and @has_no_update_after(after)
}

// This is cited before the erasure of the spare's marker, and before the revision's is written.
pub proof fn beginning_a_revision_is_safe(
  disk: Disk,
  layout: Layout,
  after: Sequence,
  written: Marker?,
) {
  spec was = Image.of(disk, layout)
  spec now = Image.next(disk, layout)
  spec applies = was.may_revise(after)
    and not was.is_torn(:spare_marker)
    and was.may_be_marked(now, :spare_marker, written)
    and (written is none or written == :revising(after))
  claim if applies { was.is_like(now) and now.has_nothing_staged() }
  claim if applies and written is none { now.may_revise(after) }

  if not applies { return }
  prove every slot in 0..layout.slots { not now.has_staged(slot) } by {
    if was.marker_in(:slot_marker(slot)) is some(:update(block, sequence)) {
      // Even a stale marker is from before the revision.
      prove sequence <= was.version(block) <= after
    }
  }

  an_empty_revision_changes_nothing(was, now)
}

pub spec fn Image.may_stage(self, block: Size, entry: Entry, contents: [u8]) -> Bool {
  @is_sound()
    and @has_no_tear()
    and @is_free(entry.slot)
    and @is_staged(entry.sequence)
    and entry.slot < @layout.slots
    and @layout.band_of(block) < @layout.bands
    and contents.size == @layout.block_sectors * sector_size
}

// The slot now has this update, and the other slots are as they were.
pub spec fn Image.stages(self, now: Image, block: Size, entry: Entry, contents: [u8]) -> Bool {
  now.layout == @layout
    and now.revising_after() == @revising_after()
    and now.bytes_in(:slot(entry.slot)) == contents
    and now.marker_in(:slot_marker(entry.slot)) == :update(block, entry.sequence)
    and now.has_no_tear()
    and every slot: Int { slot == entry.slot or @keeps_slot(now, slot) }
}

// This is cited between an update's two writes, and `was` is from before the first.
pub proof fn marking_a_staged_slot_is_safe(
  was: Image,
  disk: Disk,
  block: Size,
  entry: Entry,
  contents: [u8],
) {
  spec filled = Image.of(disk, was.layout)
  spec now = Image.next(disk, was.layout)
  spec written = Marker.update(block, entry.sequence)
  spec applies = was.may_stage(block, entry, contents)
    and was.is_like(filled)
    and was.fills(filled, entry.slot, contents)
    and filled.may_be_marked(now, :slot_marker(entry.slot), written)
  claim if applies {
    was.is_like(now) and was.has_same_owner(now) and now.revising_after() == was.revising_after()
  }

  claim if applies and now.marker_in(:slot_marker(entry.slot)) == written {
    was.stages(now, block, entry, contents)
  }

  if not applies { return }
  prove not filled.is_torn(:slot_marker(entry.slot))
  an_unused_marker_may_change(disk, was.layout, entry.slot, written)
}

spec fn Image.keeps_slot(self, now: Image, slot: Int) -> Bool {
  now.bytes_in(:slot(slot)) == @bytes_in(:slot(slot))
    and now.marker_in(:slot_marker(slot)) == @marker_in(:slot_marker(slot))
}

// These are the unfinished revision's updates, by block, and it has no others.
pub spec fn Image.has_staged_just(self, staged: Map<Size, Entry>) -> Bool {
  opaque
  (every block: Size {
    if staged.get(block) is some(entry) {
      entry.slot < @layout.slots
        and @is_staged(entry.sequence)
        and @marker_in(:slot_marker(entry.slot)) == :update(block, entry.sequence)
    }
  })
    and every slot in 0..@layout.slots {
      if @marker_in(:slot_marker(slot)) is some(:update(block, sequence)) and @is_staged(sequence) {
        staged.get(block) == Entry { slot, sequence }
      }
    }
}

pub proof fn staging_an_update(
  was: Image,
  now: Image,
  old_staged: Map<Size, Entry>,
  staged: Map<Size, Entry>,
  block: Size,
  entry: Entry,
  contents: [u8],
) {
  spec applies = was.has_staged_just(old_staged)
    and was.may_stage(block, entry, contents)
    and was.stages(now, block, entry, contents)
    and not old_staged.has(block)
    and staged.get(block) == entry
    and every other: Size {
      (other == block or staged.get(other) == old_staged.get(other))
        and old_staged.get(other)?.slot != entry.slot
    }

  claim if applies { now.has_staged_just(staged) }
}

pub spec fn Image.may_land(self, staged: Map<Size, Entry>) -> Bool {
  @is_sound()
    and @has_staged_just(staged)
    and @revising_after() is some(after)
    and @has_no_update_after(after)
}

// Each staged update is now its block's newest copy, and other blocks are as they were.
pub spec fn Image.lands(self, now: Image, staged: Map<Size, Entry>) -> Bool {
  now.layout == @layout
    and now.is_sound()
    and now.is_at_rest()
    and every block: Size { @lands_block(now, block, staged.get(block)) }
}

spec fn Image.lands_block(self, now: Image, block: Size, staged: Entry?) -> Bool {
  entry = staged else return @keeps(now, block)
  now.newest(block) == entry
    and now.tile(block) == @bytes_in(:slot(entry.slot))
    and entry.sequence > @version(block)
    and @layout.band_of(block) < @layout.bands
}

// The revision counts exactly if its marker is gone, even if that's only torn.
pub proof fn landing_is_safe(disk: Disk, layout: Layout, staged: Map<Size, Entry>) {
  spec was = Image.of(disk, layout)
  spec now = Image.next(disk, layout)
  spec applies = was.may_land(staged) and was.may_be_marked(now, :spare_marker, none)
  claim if applies {
    if now.marker_in(:spare_marker) is none { was.lands(now, staged) } else { was.is_like(now) }
  }

  if not applies { return }
  erasing_a_revision_marker(was, now)
  if not now.is_at_rest() { return }

  prove every block: Size {
    was.lands_block(now, block, staged.get(block)) and was.leads_to(now, block)
  } by {
    a_block_lands(was, now, staged, block)
  }

  prove every slot in 0..layout.slots { was.keeps_slot_sound(now, slot) } by {
    if was.marker_in(:slot_marker(slot)) is some(:update(block, sequence))
        and was.is_staged(sequence) {
      // A slot that was staged is the revision's own, so it's now its block's newest copy.
      prove staged.get(block) == Entry { slot, sequence }
    }
  }

  the_log_stays_sound(was, now)
}

proof fn a_block_lands(was: Image, now: Image, staged: Map<Size, Entry>, block: Size) {
  require was.may_land(staged), was.differs_only_in_revising(now), now.is_at_rest()
  claim was.lands_block(now, block, staged.get(block)) and was.leads_to(now, block)

  prove was.keeps_band(now, was.layout.band_of(block))
  prove every slot: Int {
    staged.get(block)?.slot == slot or now.sequence_in(slot, block) == was.sequence_in(slot, block)
  }

  if staged.get(block) is some(entry) {
    prove was.has_sound_slot(entry.slot)
    prove now.sequence_in(entry.slot, block) == entry.sequence > was.version(block)
  } else {
    the_newest_copy_stays(was, now, block)
  }
}

pub proof fn the_map_follows_a_revision(
  was: Image,
  now: Image,
  old_log: LogMap,
  log: LogMap,
  staged: Map<Size, Entry>,
) {
  spec applies = was.is_mapped_by(old_log)
    and was.lands(now, staged)
    and log.backlogs.size == old_log.backlogs.size
    and every band: Int {
      every block: Size {
        log.entry(band, block)
          == if was.layout.band_of(block) == band {
            old_log.newer(band, block, staged.get(block))
          } else {
            old_log.entry(band, block)
          }
      }
    }

  claim if applies { now.is_mapped_by(log) }
}
