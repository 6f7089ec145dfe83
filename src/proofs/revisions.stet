// Why a revision changes no tile until it lands, and then changes all of its own, however it's cut.

part of image

// The marker of a slot that no block is read from may be erased, or replaced by one that doesn't
// count yet.
pub proof fn an_unused_marker_may_change(disk: Disk, layout: Layout, slot: Size, written: Marker?) {
  spec was = Image.of(disk, layout)
  spec now = Image.next(disk, layout)
  spec applies = was.is_sound()
    and was.is_free(slot)
    and slot < layout.slots
    and was.may_be_marked(now, :slot_marker(slot), written)
    and (written is none
      or (written is some(:update(block, sequence))
        and was.is_staged(sequence)
        and layout.band_of(block) < layout.bands))
  claim if applies { was.is_like(now) }

  if not applies { return }
  the_bands_stay_sound(was, now, :slot_marker(slot))
  unfold was.has_sound_log()
  prove was.has_sound_slot(slot)
  prove every block: Size { was.keeps(now, block) } by {
    prove was.is_stale(block, now.sequence_in(slot, block))
    the_newest_copy_stays(was, now, block)
  }

  prove was.keeps_slot_sound(now, slot)
  the_log_stays_sound(was, now)
}

pub proof fn a_marker_tells_of_its_slot(image: Image, slot: Size) {
  spec applies = image.has_sound_log() and slot < image.layout.slots
  claim if applies {
    match image.marker_in(:slot_marker(slot)) {
      none => image.is_free(slot)
      some(:update(_, sequence)) if image.is_staged(sequence) => image.is_free(slot)
      some(_) => not image.has_staged(slot)
    }
  }

  if not applies { return }
  prove image.has_sound_slot(slot)
}

pub spec fn Image.has_nothing_staged(self) -> Bool {
  every slot in 0..@layout.slots { not @has_staged(slot) }
}

// Neither image has a rewrite to finish, and a revision's marker may have come or gone.
spec fn Image.differs_only_in_revising(self, now: Image) -> Bool {
  @is_sound()
    and @differs_only_in(now, :spare_marker)
    and now.has_sound_bands()
    and every band: Int { @keeps_band(now, band) }
}

proof fn an_empty_revision_changes_nothing(was: Image, now: Image) {
  require was.differs_only_in_revising(now), was.has_nothing_staged(), now.has_nothing_staged()
  claim was.is_like(now)

  prove every block: Size { was.keeps(now, block) } by {
    prove was.keeps_band(now, was.layout.band_of(block))
    prove every slot: Int { now.sequence_in(slot, block) == was.sequence_in(slot, block) } by {
      if 0 <= slot < was.layout.slots {
        prove was.has_sound_slot(slot) and not was.has_staged(slot) and not now.has_staged(slot)
      }
    }

    the_newest_copy_stays(was, now, block)
  }

  the_log_stays_sound(was, now)
}

// Erasing a revision's marker leaves it as it was, or leaves the disk at rest.
proof fn erasing_a_revision_marker(was: Image, now: Image) {
  require was.is_sound(), was.revising_after() is not none
  require was.may_be_marked(now, :spare_marker, none)
  claim was.differs_only_in_revising(now)
  claim now.is_at_rest() or (now.revising_after() == was.revising_after() and was.is_like(now))

  unfold was.has_sound_bands()
  prove was.differs_only_in_revising(now)
  if not now.is_at_rest() { an_unseen_write_changes_nothing(was, now, :spare_marker) }
}

pub proof fn an_empty_revision_may_end(disk: Disk, layout: Layout) {
  spec was = Image.of(disk, layout)
  spec now = Image.next(disk, layout)
  spec applies = was.is_sound()
    and was.revising_after() is not none
    and was.has_nothing_staged()
    and was.may_be_marked(now, :spare_marker, none)
  claim if applies { was.is_like(now) }

  if not applies { return }
  erasing_a_revision_marker(was, now)
  if now.is_at_rest() { an_empty_revision_changes_nothing(was, now) }
}
