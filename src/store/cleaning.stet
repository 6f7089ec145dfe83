// Cleaning frees slots of the log, by moving all of one band's pending updates to that band.

part of shingle

// Rewrites bands until this many slots are free.
fn Store.make_room(edit self, slots: Size) {
  spec was = (old self).image()
  spec applies = (old self).is_in_step() and slots <= (old @layout).slots
  claim if @disk.is_faithful { (old @disk).is_faithful }
  claim if applies and @disk.is_faithful {
    @image().is_sound()
      and was.has_same_owner(@image())
      and was.has_same_tiles(@image())
      and if fails { @finds_every_tile() } else { @is_in_step() }
  }

  claim every slot: Int { @log.listings(slot) == (old @log).listings(slot) }
  claim if succeeds {
    @log.free_slots() >= slots and identical(@interruption, old @interruption)
  }

  claim fails == (Drive.read failed _ or Drive.write failed _)

  while @log.free_slots() < slots {
    invariant not (Drive.read failed _ or Drive.write failed _)
    invariant identical(@interruption, old @interruption)
    invariant every slot: Int { @log.listings(slot) == (old @log).listings(slot) }
    invariant if @disk.is_faithful { (old @disk).is_faithful }
    invariant if applies and @disk.is_faithful {
      @is_in_step() and was.has_same_owner(@image()) and was.has_same_tiles(@image())
    }

    proof log_map.a_short_free_list_means_updates(@log, @layout.slots)
    band = policy.band_to_clean(@log, @last_sequence, @rewrites)
    prove if applies and @disk.is_faithful { @log.has_backlog(band) }
    @clean(band)
  }
}

// Moves all of a band's pending updates from the log to the band.
fn Store.clean(edit self, band: Size) {
  spec was = (old self).image()
  claim if @disk.is_faithful { (old @disk).is_faithful }
  claim if @disk.is_faithful and (old self).is_in_step() and (old @log).has_backlog(band) {
    @image().is_sound()
      and was.has_same_owner(@image())
      and was.has_same_tiles(@image())
      and if fails { @finds_every_tile() } else { @is_in_step() }
  }

  claim every slot: Int { @log.listings(slot) == (old @log).listings(slot) }
  claim if succeeds { (old @log).clears(@log, band) }
  claim fails == (Drive.read failed _ or Drive.write failed _)

  // Its slots can't be used again until the rewrite has finished.
  claim before LogMap.clear_band(_, cleared) { bands.rewrite(band: cleared) returned _ }
  claim if fails { identical(@log, old @log) }

  proof image.the_map_finds_every_tile(was, @log)
  @merge(band)
  proof image.a_backlog_is_ahead_of_its_band(was, @log, band, @last_sequence)
  bands.rewrite(edit @disk, @layout, band, @last_sequence, @band_buffer) catch e {
    proof image.a_cut_rewrite_hides_no_tile(was, @image(), @log, band, @band_buffer)
    @interruption = :in_rewrite(band)
    fail e
  }

  @log.clear_band(band)
  @rewrites += 1
  if @rewrites % @layout.bands == 0 { @log.fade_history() }
  proof image.the_map_follows_a_rewrite(was, @image(), old @log, @log, band, @last_sequence)
}

// Reads a band into the buffer, and its pending updates over it.
fn Store.merge(edit self, band: Size) {
  spec was = (old self).image()
  spec size = (old @layout).sectors_of(:spare) * sector_size
  spec applies = was.fits() and was.is_at_rest() and was.is_mapped_by(old @log)
  claim identical(@disk.now, (old @disk).now)
  claim if @disk.is_faithful { (old @disk).is_faithful }
  claim if succeeds and applies and @disk.is_faithful and @band_buffer.size == size {
    was.is_merged_in(@band_buffer, band)
  }

  @band_buffer.grow_to(@layout.band_size(), 0)
  @disk.read(@layout.band_start(band), edit @band_buffer)
  proof image.a_band_lacks_only_its_backlog(was, @log, band, @band_buffer)

  block_size = @block_size()
  updates = @log.backlogs[band].entries
  for block, entry in updates {
    invariant identical(@disk.now, (old @disk).now)
    invariant if @disk.is_faithful { (old @disk).is_faithful }
    invariant if applies and @disk.is_faithful and @band_buffer.size == size {
      every done: Size { _rest.has(done) or was.has_merged(@band_buffer, band, done) }
    }

    spec before = @band_buffer
    edit home = @band_buffer.chunk(@layout.place_in_band(block), block_size)
    @disk.read(@layout.slot_start(entry.slot), edit home)
    proof if applies and @disk.is_faithful and @band_buffer.size == size {
      image.a_home_is_in_its_band(@layout, block)
      prove was.fills_home(before, @band_buffer, block, @layout.start_of(:slot(entry.slot)))
      image.an_entry_is_the_newest_copy(was, @log, band, block)
      image.an_update_goes_to_its_home(was, before, @band_buffer, block, entry)
    }
  }
}
