// How an update goes into the log, and how a read finds it there.

part of shingle

// Logs a single write. The block's previous copy keeps its slot until the new one's marker has
// landed.
fn Store.log_update(edit self, block: Size, contents: [u8]) {
  spec was = (old self).image()
  spec applies = (old self).is_in_step()
    and block < (old self).blocks()
    and contents.size == (old self).block_size()
  claim if @disk.is_faithful { (old @disk).is_faithful }
  claim if applies and @disk.is_faithful {
    @image().is_sound()
      and was.has_same_owner(@image())
      and was.has_same_tiles_but(@image(), block)
      and (@image().tile(block) == contents or (fails and @image().tile(block) == was.tile(block)))
      and if fails { @finds_every_tile() } else { @is_in_step() }
  }

  claim if fails and applies and @disk.is_faithful {
    was.has_same_tiles(@image())
      or Disk.write_marker(written: :update(block, @last_sequence)) failed _
  }

  claim if succeeds {
    every slot: Int { @log.listings(slot) == (old @log).listings(slot) }
  }

  claim fails == (Drive.write failed _)
  claim before Disk.write_marker(_, sector, _) {
    Drive.write(sector - old @layout.block_sectors, contents) returned _
  }

  claim if succeeds {
    @log.find(@layout.band_of(block), block) is some(entry) and entry.sequence >= @last_sequence
  }

  claim if succeeds {
    Disk.write_marker(written: :update(block, @last_sequence)) returned _
  }

  // The map is told of the very slot that was written, and only once its marker has landed.
  claim before LogMap.record(_, _, recorded, entry) {
    recorded == block
      and LogMap.take_slot returned some(entry.slot)
      and Drive.write((old @layout).slot_start(entry.slot), contents) returned _
      and Disk.write_marker(
        _,
        (old @layout).slot_marker_sector(entry.slot),
        :update(block, entry.sequence),
      ) returned _
  }

  proof image.the_map_finds_every_tile(was, @log)
  entry = @fill_slot(contents)

  spec filled = @image()
  proof image.the_map_stays_right(was, filled, @log, old @last_sequence)
  proof image.a_home_is_in_its_band(@layout, block)
  proof image.marking_a_slot_is_safe(filled, @next_image(), block, entry)
  @mark_slot(block, entry) catch e {
    updates = Map.of_pairs([(block, entry)])
    proof image.a_cut_update_hides_no_tile(filled, @image(), @log, block, entry, updates)
    @interruption = :in_last_sector(updates)
    fail e
  }

  spec unrecorded = @log
  @log.record(@layout.band_of(block), block, entry)
  proof image.the_map_follows_an_update(filled, @image(), unrecorded, @log, block, entry)
}

// The first step of any update, alone or in a revision: it takes a free slot and the next sequence
// number, and writes its contents there. They mean nothing until `mark_slot`.
//
// A free slot may still have an old marker while its contents are replaced. That's harmless, since
// a slot is only freed once a newer marker outranks it: another update's, or its band's.
fn Store.fill_slot(edit self, contents: [u8]) -> Entry {
  spec was = (old self).image()
  spec applies = was.is_sound()
    and was.is_mapped_by(old @log)
    and contents.size == was.layout.block_sectors * sector_size
    and every slot: Int {
      (old @log).listings(slot) <= Int(0 <= slot < was.layout.slots)
    }

  claim if @disk.is_faithful { (old @disk).is_faithful }
  claim if applies and @disk.is_faithful {
    was.is_like(@image())
      and was.has_same_owner(@image())
      and @image().is_at_rest() == was.is_at_rest()
      and @image().revising_after() == was.revising_after()
  }

  claim if succeeds and applies and @disk.is_faithful { was.fills(@image(), result.slot, contents) }
  claim identical(@log.backlogs, (old @log).backlogs) and @last_sequence == old @last_sequence + 1
  claim if succeeds {
    result.sequence == @last_sequence and every slot: Int {
      @log.listings(slot) == (old @log).listings(slot) - Int(slot == result.slot)
    }
  }

  claim fails == (Drive.write failed _)

  slot = @log.take_slot() else panic("room was made for this update")
  @last_sequence += 1
  proof if applies {
    prove (old @log).listings(slot) == @log.listings(slot) + 1
    prove @log.listings(slot) == 0 and slot < @layout.slots
    image.an_unlisted_slot_is_free(was, @log, slot)
  }

  proof image.writing(@disk, @layout, :slot(slot), contents)
  proof image.filling_a_free_slot_is_safe(was, @next_image(), slot)
  @disk.write(@layout.slot_start(slot), contents)
  Entry { slot, sequence: @last_sequence }
}

// The second step. It's apart from the first because it's a single write's last sector, so a cut
// here may land that write.
fn Store.mark_slot(edit self, block: Size, entry: Entry) {
  spec was = (old self).image()
  spec area = Area.slot_marker(entry.slot)
  spec written = Marker.update(block, entry.sequence)
  claim identical(@disk.now, (old @disk).next())
  claim if @disk.is_faithful { (old @disk).is_faithful }
  claim if @disk.is_faithful and was.fits() and entry.slot < was.layout.slots {
    was.may_be_marked(@image(), area, written) and (fails or @image().marker_in(area) == written)
  }

  claim fails == (Drive.write failed _)

  proof image.marking(@disk, @layout, area, written)
  @disk.write_marker(@layout.slot_marker_sector(entry.slot), :update(block, entry.sequence))
}

// Where the log has a block, if it does. After a cut in a call's last sector, it asks the disk.
fn Store.newest_copy(self, block: Size) -> Entry? {
  claim if succeeds and @image().fits() and @finds_every_tile() and @disk.now.gave_every_read() {
    @interruption == :in_rewrite(@layout.band_of(block)) or @image().has_copy(block, result)
  }

  if @interruption is some(:in_last_sector(updates))
      and updates.get(block) is some(entry)
      and has_landed(@disk, @layout, block, entry) {
    return entry
  }

  @log.find(@layout.band_of(block), block)
}
