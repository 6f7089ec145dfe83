// The terms in which shingle.stet's claims describe a Store. None of this is built.

part of shingle

// Each slot is either free or one block's, so an update can't land on a copy that's still needed.
spec fn Store.accounts_for_slots(self) -> Bool {
  @is_interrupted() or every slot: Int { @log.listings(slot) == Int(0 <= slot < @layout.slots) }
}

spec fn Store.image(self) -> Image { Image.of(@disk, @layout) }
spec fn Store.next_image(self) -> Image { Image.next(@disk, @layout) }

// The disk has kept its rules, and what the Store remembers of it is right.
spec fn Store.is_ready(self) -> Bool { @disk.is_faithful and @is_in_step() }

spec fn Store.is_in_step(self) -> Bool {
  @image().is_sound()
    and @is_owner()
    and not @is_interrupted()
    and @image().is_at_rest()
    and @image().has_no_tear()
    and @image().is_mapped_by(@log)
    and @image().has_no_update_after(@last_sequence)
    and every slot: Int { @log.listings(slot) == Int(0 <= slot < @layout.slots) }
}

// The Store was interrupted, and between its map and its interruption it knows where each tile is.
spec fn Store.can_still_read(self) -> Bool {
  @disk.is_faithful
    and @is_interrupted()
    and @image().fits()
    and @is_owner()
    and @finds_every_tile()
}

spec fn Store.finds_every_tile(self) -> Bool {
  match @interruption {
    none | some(:elsewhere) => @image().maps_all(@log)
    some(:in_rewrite(band)) => @image().maps_all_but_band(@log, band, @band_buffer)
    some(:in_last_sector(updates)) => @image().maps_all_but_landed(@log, updates)
  }
}

// The disk's header is as this Store left it.
spec fn Store.is_owner(self) -> Bool { @header == @image().header() }

// A call is refused if its block or size is wrong. Otherwise it's refused exactly if the disk's
// header is read and isn't this Store's.
spec fn Store.is_refused_rightly(self, block: Int, size: Size, is_refused: Bool) -> Bool {
  if not 0 <= block < @blocks() or size != @block_size() {
    is_refused
  } else {
    @is_refused_by_header(is_refused)
  }
}

spec fn Store.is_refused_by_header(self, is_refused: Bool) -> Bool {
  if not (header.has_changed returned _) {
    not is_refused and Drive.read failed _
  } else {
    if @image().fits() and @disk.now.gave_every_header_read() { is_refused == not @is_owner() }
  }
}
