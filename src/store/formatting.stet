// How `Store.format` erases a disk.

part of shingle

// The label goes first and comes back last, so a disk that's half erased can't be opened.
fn Store.erase(edit self, shape: Dimensions) {
  proved require not @layout.is_old(), not @is_interrupted()
  proved require @log.is_empty(@layout.bands), every slot: Int { @log.listings(slot) == 0 }
  claim if succeeds {
    every slot: Int { @log.listings(slot) == Int(0 <= slot < @layout.slots) }
  }

  spec was = (old self).image()
  claim if succeeds and @disk.is_faithful and was.fits() {
    @is_in_step()
      and @image().has_only_zeros()
      and @image().marker_in(:label) == :label(@block_size(), shape)
      and @image().generation() > was.generation()
  }

  // Wherever it's cut, earlier Stores are out of date before anything but the label has changed.
  claim if @disk.is_faithful and was.fits() {
    @image().generation() >= was.generation()
      and (was.differs_only_in(@image(), :label)
        or @image().marker_in(:label) is none
        or @image().generation() > was.generation())
  }

  claim never uses Drive.write except [Disk.write]

  proof image.marking(@disk, @layout, :label, none)
  @disk.write_marker(label_sector, none)
  header.take_over(edit @disk, @layout)
  bands.format(edit @disk, @layout)
  for slot in reverse 0..@layout.slots {
    invariant every done: Int { @log.listings(done) == Int(slot <= done < @layout.slots) }
    invariant if @disk.is_faithful and was.fits() {
      @image().has_blank_bands()
        and @image().generation() > was.generation()
        and every done in slot..@layout.slots { @image().is_blank_slot(done) }
    }

    proof image.marking(@disk, @layout, :slot_marker(slot), none)
    @disk.write_marker(@layout.slot_marker_sector(slot), none)
    @log.release(slot)
  }

  proof image.marking(@disk, @layout, :label, :label(@block_size(), shape))
  @disk.write_marker(label_sector, :label(@block_size(), shape))
  @header = header.read(edit @disk, @layout)
  proof if @image().is_blank() { image.a_blank_disk_is_sound(@image(), @log) }
}
