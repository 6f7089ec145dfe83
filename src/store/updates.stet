// How an update goes into the log, and how a read finds it there.

part of shingle

// The block's previous copy keeps its slot until the new one's marker has landed.
//
// A free slot may still have an old marker while its contents are replaced. That's harmless, since
// a slot is only freed once a newer marker outranks it: another update's, or its band's.
fn Store.log_update(edit self, block: Size, contents: [u8]) {
  spec was = (old self).image()
  spec applies = (old self).is_in_step()
    and block < (old self).blocks()
    and contents.size == (old self).block_size()
  claim if @disk.is_faithful { (old @disk).is_faithful }
  claim if applies and @disk.is_faithful {
    @image().is_sound()
      and was.has_same_owner(@image())
      and was.has_same_tiles_but(@image(), block)
      and (@image().tile(block) == contents or (fails and @image().tile(block) == was.tile(block)))
      and if fails { @finds_every_tile() } else { @is_in_step() }
  }

  claim if fails and applies and @disk.is_faithful {
    was.has_same_tiles(@image())
      or Disk.write_marker(written: :update(block, @last_sequence)) failed _
  }

  claim if succeeds {
    every slot: Int { @log.listings(slot) == (old @log).listings(slot) }
  }

  claim before Disk.write_marker(_, sector, _) {
    Drive.write(sector - old @layout.block_sectors, contents) returned _
  }

  claim if succeeds {
    @log.find(@layout.band_of(block), block) is some(entry) and entry.sequence >= @last_sequence
  }

  claim if succeeds {
    Disk.write_marker(written: :update(block, @last_sequence)) returned _
  }

  // The map is told of the very slot that was written, and only once its marker has landed.
  claim before LogMap.record(_, _, recorded, entry) {
    recorded == block
      and LogMap.take_slot returned some(entry.slot)
      and Drive.write((old @layout).slot_start(entry.slot), contents) returned _
      and Disk.write_marker(
        _,
        (old @layout).slot_marker_sector(entry.slot),
        :update(block, entry.sequence),
      ) returned _
  }

  slot = @log.take_slot() else panic("cleaning frees at least one slot")
  @last_sequence += 1
  entry = Entry { slot, sequence: @last_sequence }
  proof if (old self).is_in_step() {
    prove (old @log).listings(slot) == @log.listings(slot) + 1
    prove @log.listings(slot) == 0 and slot < @layout.slots
    image.a_home_is_in_its_band(@layout, block)
    image.an_unlisted_slot_is_free(@image(), @log, slot)
  }

  proof image.writing(@disk, @layout, :slot(slot), contents)
  proof image.filling_a_free_slot_is_safe(@image(), @next_image(), slot)
  proof image.the_map_stays_right(@image(), @next_image(), @log, old @last_sequence)
  proof image.the_map_finds_every_tile(@image(), @log)
  @disk.write(@layout.slot_start(slot), contents)

  proof image.marking(@disk, @layout, :slot_marker(slot), :update(block, @last_sequence))
  proof image.marking_a_slot_is_safe(@image(), @next_image(), block, entry)
  spec filled = @image()
  @disk.write_marker(@layout.slot_marker_sector(slot), :update(block, @last_sequence)) catch e {
    updates = Map.of_pairs([(block, entry)])
    proof image.a_cut_update_hides_no_tile(filled, @image(), @log, block, entry, updates)
    @interruption = :in_last_sector(updates)
    fail e
  }

  spec unrecorded = @log
  @log.record(@layout.band_of(block), block, entry)
  proof image.the_map_follows_an_update(filled, @image(), unrecorded, @log, block, entry)
}

// Where the log has a block, if it does. After a cut in a call's last sector, it asks the disk.
fn Store.newest_copy(self, block: Size) -> Entry? {
  claim if succeeds and @image().fits() and @finds_every_tile() and @disk.was_read_faithfully() {
    @interruption == :in_rewrite(@layout.band_of(block)) or @image().has_copy(block, result)
  }

  if @interruption is some(:in_last_sector(updates))
      and updates.get(block) is some(entry)
      and has_landed(@disk, @layout, block, entry) {
    return entry
  }

  @log.find(@layout.band_of(block), block)
}
