// Why each of an update's two writes is safe, however it's cut.

part of image

// No block is read from this slot.
pub spec fn Image.is_free(self, slot: Int) -> Bool {
  every block: Size { @newest(block)?.slot != slot }
}

pub proof fn an_unlisted_slot_is_free(image: Image, log: LogMap, slot: Int) {
  require image.is_sound(), image.is_mapped_by(log), log.listings(slot) == 0
  claim image.is_free(slot)

  prove every block: Size { image.newest(block)?.slot != slot } by {
    if image.newest(block) is some(entry) {
      prove image.has_sound_slot(entry.slot)
      log_map.an_entry_is_listed(log, image.layout.band_of(block), block)
    }
  }
}

// A slot that's free has been given these contents, and nothing else has changed.
pub spec fn Image.fills(self, now: Image, slot: Size, contents: [u8]) -> Bool {
  slot < @layout.slots
    and @is_free(slot)
    and now.is_free(slot)
    and @differs_only_in(now, :slot(slot))
    and now.bytes_in(:slot(slot)) == contents
}

pub proof fn filling_a_free_slot_is_safe(was: Image, now: Image, slot: Int) {
  spec applies = was.is_sound() and was.is_free(slot) and was.differs_only_in(now, :slot(slot))
  claim if applies { was.is_like(now) and now.is_at_rest() == was.is_at_rest() }
  claim if applies { now.has_no_tear() == was.has_no_tear() }

  if not applies { return }
  an_unseen_write_changes_nothing(was, now, :slot(slot))
}

// The slot is now the block's newest copy, and other blocks are as they were.
pub spec fn Image.logs(self, now: Image, block: Size, entry: Entry) -> Bool {
  now.layout == @layout
    and now.is_sound()
    and now.newest(block) == entry
    and every other: Size { other == block or @keeps(now, other) }
}

// The update counts exactly if its marker lands.
pub proof fn marking_a_slot_is_safe(was: Image, now: Image, block: Size, entry: Entry) {
  spec area = Area.slot_marker(entry.slot)
  spec written = Marker.update(block, entry.sequence)
  spec applies = was.is_sound()
    and was.revising_after() is none
    and was.is_free(entry.slot)
    and was.has_no_tear()
    and entry.slot < was.layout.slots
    and was.layout.band_of(block) < was.layout.bands
    and entry.sequence > was.version(block)
    and was.may_be_marked(now, area, written)
  claim if applies { now.is_at_rest() == was.is_at_rest() }
  claim if applies {
    if now.marker_in(area) == written {
      was.logs(now, block, entry)
        and now.tile(block) == was.bytes_in(:slot(entry.slot))
        and now.has_no_tear()
    } else {
      was.is_like(now)
    }
  }

  if not applies { return }
  landed = now.marker_in(area) == written
  the_bands_stay_sound(was, now, area)
  prove every other: Size { (landed and other == block) or was.keeps(now, other) } by {
    if not (landed and other == block) {
      // A cut may leave the slot's old marker, but a newer one already outranks that.
      prove was.is_stale(other, now.sequence_in(entry.slot, other))
      the_newest_copy_stays(was, now, other)
    }
  }

  prove if landed {
    now.newest(block) == entry and now.tile(block) == was.bytes_in(:slot(entry.slot))
  } by {
    prove now.sequence_in(entry.slot, block) == entry.sequence
    if now.newest(block) is some(newest) {
      prove was.sequence_in(newest.slot, block) < entry.sequence
    }
  }

  the_log_stays_sound(was, now)
}

pub proof fn the_map_follows_an_update(
  was: Image,
  now: Image,
  old_log: LogMap,
  log: LogMap,
  block: Size,
  entry: Entry,
) {
  spec band = was.layout.band_of(block)
  spec applies = was.is_mapped_by(old_log)
    and entry.sequence > 0
    and was.has_no_update_after(entry.sequence - 1)
    and was.logs(now, block, entry)
    and band < was.layout.bands
    and old_log.records(log, band, block, entry)
  claim if applies {
    now.is_mapped_by(log) and now.has_no_update_after(entry.sequence)
  }

  if not applies { return }
  unfold now.is_mapped_by(log)
}
