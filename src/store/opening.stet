// How `Store.open` reads a disk's label, and recovers what's on it.

part of shingle

fn read_label() -> Marker? {
  claim if succeeds { Disk.read_marker(_, label_sector) returned result }

  var disk = Disk()
  disk.read_marker(label_sector)
}

// The label was read, and it has a geometry that isn't the disk's.
spec fn has_changed_shape() -> Bool {
  any read_label() returned label {
    label is some(:label(_, some(formatted)))
      and any Drive.geometry() returned shape { formatted != dimensions_of(shape) }
  }
}

fn Store.recover(edit self) {
  proved require not @is_interrupted()
  proved require @log.is_empty(@layout.bands), every slot: Int { @log.listings(slot) == 0 }

  // Whatever power cuts have left can be opened, and no tile changes, even if this is cut too.
  spec was = (old self).image()
  claim if was.is_sound() and @disk.is_faithful {
    @image().is_sound()
      and was.has_same_tiles(@image())
      and (fails PowerLost or (succeeds and @is_in_step()))
  }

  // Earlier Stores are out of date once this returns. Until then, their maps stay right.
  claim if was.is_sound() and @disk.is_faithful {
    @image().generation() >= was.generation()
      and (fails or @layout.is_old() or @image().generation() > was.generation())
      and was.is_like(@image())
      and if was.is_at_rest() { @image().is_at_rest() }
  }

  claim (fails PowerLost) == (Drive.read failed _ or Drive.write failed _)
  claim never uses Drive.write except [Disk.write]

  // This comes first, so that no earlier Store can go on with a disk that recovery has changed.
  header.take_over(edit @disk, @layout)
  @header = header.read(edit @disk, @layout)
  undo_revision(edit @disk, @layout)
  bands.recover(edit @disk, @layout)
  @recover_log()
}

// Rebuilds the map and the last sequence number from the markers. It wipes each torn marker of a
// slot or the spare, since a second tear there could turn what's left into one that counts.
fn Store.recover_log(edit self) {
  proved require not @is_interrupted()
  proved require @log.is_empty(@layout.bands), every slot: Int { @log.listings(slot) == 0 }

  spec was = (old self).image()
  spec applies = was.is_sound() and was.is_at_rest() and (old self).is_owner()
  claim if applies and @disk.is_faithful { fails PowerLost or (succeeds and @is_in_step()) }
  claim if applies and @disk.is_faithful { was.reads_like(@image()) }
  claim (fails PowerLost) == (Drive.read failed _ or Drive.write failed _)
  claim if @disk.is_faithful { (old @disk).is_faithful }
  claim if succeeds {
    every slot: Int { @log.listings(slot) == Int(0 <= slot < @layout.slots) }
  }

  merged_through = bands.each_merged_through(edit @disk, @layout)
  for through in merged_through { @last_sequence = max(@last_sequence, through) }

  proof image.settling_is_safe(was, :spare_marker)
  _ = @disk.settle_marker(@layout.spare_marker_sector())
  prove if applies and @disk.is_faithful { was.settles(@image(), :spare_marker) }
  prove if applies and @disk.is_faithful { @image().has_no_tear_from(@layout.slots) }

  proof image.a_scan_starts_empty(was, @log, @last_sequence)
  for slot in reverse 0..@layout.slots {
    invariant every done: Int { @log.listings(done) == Int(slot <= done < @layout.slots) }
    invariant not (Drive.read failed _ or Drive.write failed _)
    invariant every through in merged_through { through <= @last_sequence }
    invariant if @disk.is_faithful { (old @disk).is_faithful }
    invariant if applies and @disk.is_faithful {
      was.is_scanned_from(slot, @log, @last_sequence)
        and every band, through in merged_through { through == was.merged_through(band) }
        and was.reads_like(@image())
        and @image().has_no_tear_from(slot)
    }

    spec old_log = @log
    spec old_last = @last_sequence
    proof image.settling_is_safe(@image(), :slot_marker(slot))
    spec unsettled = @image()
    proof image.a_slot_names_a_block(was, slot)
    sector = @layout.slot_marker_sector(slot)
    found = @disk.settle_marker(sector)
    proof image.settling_a_slot(unsettled, @image(), slot)
    prove if applies and @disk.is_faithful { unsettled.settles(@image(), :slot_marker(slot)) }
    prove if applies and @disk.is_faithful { found == was.marker_in(:slot_marker(slot)) }
    prove if applies and @disk.is_faithful { not @image().is_torn(:slot_marker(slot)) }
    prove if applies and @disk.is_faithful { unsettled.has_no_tear_from(slot + 1) }
    match found {
      none => @log.release(slot)
      some(:update(block, sequence)) if block < @blocks() => {
        @last_sequence = max(@last_sequence, sequence)
        band = @layout.band_of(block)
        if sequence > merged_through[band] {
          @log.record(band, block, Entry { slot, sequence })
        } else {
          @log.release(slot)
        }
      }
      some(_) => fail Corrupt { sector }
    }

    prove if applies and @disk.is_faithful { was.scans(slot, old_log, @log, @last_sequence) }
    proof image.scanning_a_slot(was, slot, old_log, old_last, @log, @last_sequence)
  }

  proof image.a_whole_scan_gives_the_map(was, @log, @last_sequence)
  proof image.the_map_stays_right(was, @image(), @log, @last_sequence)
}
