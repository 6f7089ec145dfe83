// What the proofs of all the writes share: when a block is left alone, and a log stays sound.

part of image

pub spec fn Image.keeps(self, now: Image, block: Size) -> Bool {
  band = @layout.band_of(block)
  now.tile(block) == @tile(block)
    and now.newest(block) == @newest(block)
    and now.merged_through(band) == @merged_through(band)
}

// Nothing that matters has changed.
pub spec fn Image.is_like(self, now: Image) -> Bool {
  now.layout == @layout and now.is_sound() and every block: Size { @keeps(now, block) }
}

// A write that touches no slot's marker, and nothing that a block is read from.
proof fn an_unseen_write_changes_nothing(was: Image, now: Image, area: Area) {
  require was.is_sound(), was.differs_only_in(now, area), now.has_sound_bands()
  require area is not :label and area is not :slot_marker(_)
  require if area is :slot(slot) { was.is_free(slot) }
  require every band: Int { was.keeps_band(now, band) }
  require now.revising_after() == was.revising_after()
  claim was.is_like(now)

  prove every block: Size { was.keeps(now, block) } by {
    prove was.keeps_band(now, was.layout.band_of(block))
  }

  the_log_stays_sound(was, now)
}

spec fn Image.keeps_band(self, now: Image, band: Int) -> Bool {
  now.merged_through(band) == @merged_through(band) and now.band(band) == @band(band)
}

proof fn the_newest_copy_stays(was: Image, now: Image, block: Size) {
  spec band = was.layout.band_of(block)

  require was.has_sound_log(), now.layout == was.layout
  require now.merged_through(band) == was.merged_through(band)
  require every slot: Int {
    now.sequence_in(slot, block) == was.sequence_in(slot, block)
      or (was.newest(block)?.slot != slot and was.is_stale(block, now.sequence_in(slot, block)))
  }

  claim now.newest(block) == was.newest(block)

  if now.newest(block) is some(entry) { prove was.has_sound_slot(entry.slot) }
}

// A block's newest copy only gives way to a later one, or to its band.
spec fn Image.leads_to(self, now: Image, block: Size) -> Bool {
  band = @layout.band_of(block)
  now.merged_through(band) >= @merged_through(band)
    and (now.newest(block) == @newest(block) or now.is_stale(block, @version(block)))
}

// A slot's marker is as it was, or else it's sound.
spec fn Image.keeps_slot_sound(self, now: Image, slot: Size) -> Bool {
  (now.marker_in(:slot_marker(slot)) == @marker_in(:slot_marker(slot))
      and (now.has_staged(slot) or not @has_staged(slot)))
    or now.has_sound_slot(slot)
}

proof fn the_log_stays_sound(was: Image, now: Image) {
  require was.has_sound_log(), now.layout == was.layout
  require every block: Size { was.leads_to(now, block) }
  require every slot in 0..was.layout.slots {
    if was.has_sound_slot(slot) { was.keeps_slot_sound(now, slot) }
  }

  claim now.has_sound_log()
}

// The bands' markers are as they were.
proof fn the_bands_stay_sound(was: Image, now: Image, area: Area) {
  require was.has_sound_bands(), was.differs_only_in(now, area)
  require area is not :spare_marker and area is not :band_marker(_)
  claim now.has_sound_bands() and now.is_at_rest() == was.is_at_rest()
}

pub proof fn the_map_stays_right(was: Image, now: Image, log: LogMap, sequence: Sequence) {
  spec applies = was.is_like(now) and was.is_mapped_by(log) and was.has_no_update_after(sequence)
  claim if applies { now.is_mapped_by(log) and now.has_no_update_after(sequence) }
}
