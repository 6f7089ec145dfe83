// Makes many updates count at once, or not at all. There are four steps:
//
//  1. Erase the spare's marker, as a rewrite does.
//  2. Write a `revising` marker there. While it stands, no later update counts.
//  3. Log each update in a free slot. The copies that they replace keep their slots.
//  4. Erase the `revising` marker. The revision has landed, and its updates are like any others.
//
// A revision makes its room first, so no rewrite needs the spare's marker meanwhile. It takes no
// sector of its own, since an existing disk may have none to give.

import ../drive { Drive }
import ./disk { Disk }
import ./image { Image }
import ./layout { Layout }
import ./log_map { Entry }
import ./marker { Marker, Sequence }

// From now on, updates with numbers above `after` don't count until `land`.
pub fn begin(edit disk: Disk, layout: Layout, after: Sequence) {
  spec was = Image.of(old disk, layout)
  claim if disk.is_faithful { (old disk).is_faithful }
  claim if disk.is_faithful and was.may_revise(after) and was.has_no_tear() {
    now = Image.of(disk, layout)
    was.is_like(now)
      and was.has_same_owner(now)
      and now.has_whole_bands()
      and (fails
        or (now.revising_after() == after and now.has_nothing_staged() and now.has_no_tear()))
  }

  proof image.marking(disk, layout, :spare_marker, none)
  proof image.beginning_a_revision_is_safe(disk, layout, after, none)
  disk.write_marker(layout.spare_marker_sector(), none)

  proof image.marking(disk, layout, :spare_marker, :revising(after))
  proof image.beginning_a_revision_is_safe(disk, layout, after, :revising(after))
  disk.write_marker(layout.spare_marker_sector(), :revising(after))
}

// Writes one of the revision's updates to a free slot.
pub fn stage(edit disk: Disk, layout: Layout, block: Size, entry: Entry, contents: [u8]) {
  spec was = Image.of(old disk, layout)
  claim if disk.is_faithful { (old disk).is_faithful }
  claim if disk.is_faithful and was.may_stage(block, entry, contents) {
    now = Image.of(disk, layout)
    was.is_like(now)
      and was.has_same_owner(now)
      and now.revising_after() == was.revising_after()
      and (fails or was.stages(now, block, entry, contents))
  }

  proof image.writing(disk, layout, :slot(entry.slot), contents)
  proof image.filling_a_free_slot_is_safe(was, Image.next(disk, layout), entry.slot)
  disk.write(layout.slot_start(entry.slot), contents)

  spec written = Marker.update(block, entry.sequence)
  prove if disk.is_faithful and was.may_stage(block, entry, contents) {
    Image.of(disk, layout).may_stage(block, entry, contents)
      and not Image.of(disk, layout).is_torn(:slot_marker(entry.slot))
  }

  proof image.marking(disk, layout, :slot_marker(entry.slot), written)
  proof image.an_unused_marker_may_change(disk, layout, entry.slot, written)
  disk.write_marker(layout.slot_marker_sector(entry.slot), :update(block, entry.sequence))
}

// Makes all of the staged updates count.
pub fn land(edit disk: Disk, layout: Layout, staged: ProofOnly<Map<Size, Entry>>) {
  spec was = Image.of(old disk, layout)
  claim if disk.is_faithful { (old disk).is_faithful }
  claim if disk.is_faithful and was.may_land(staged) {
    now = Image.of(disk, layout)
    was.has_same_owner(now)
      and (was.lands(now, staged)
        or (fails and was.is_like(now) and now.revising_after() is not none))
      and if succeeds and was.has_no_tear() { now.has_no_tear() }
  }

  proof image.marking(disk, layout, :spare_marker, none)
  proof image.landing_is_safe(disk, layout, staged)
  disk.write_marker(layout.spare_marker_sector(), none)
}

// Whether an update counts, once the write or revision that logged it was cut in its last sector.
// A revision's marker is gone after it's undone too, but then so is the update's.
pub fn has_landed(disk: Disk, layout: Layout, block: Size, entry: Entry) -> Bool {
  spec now = Image.of(disk, layout)
  claim if succeeds and disk.was_read_faithfully() and now.fits() and entry.slot < layout.slots {
    result == now.has_landed(block, entry)
  }

  proof image.a_marker_is_in_its_area(now, :slot_marker(entry.slot))
  proof image.a_marker_is_in_its_area(now, :spare_marker)
  disk.peek_marker(layout.slot_marker_sector(entry.slot)) == :update(block, entry.sequence)
    and disk.peek_marker(layout.spare_marker_sector()) is not some(:revising(_))
}

// Undoes the revision that a power cut interrupted, if there is one. Its marker goes last, so this
// can be started again any number of times.
pub fn recover(edit disk: Disk, layout: Layout) {
  // No tile changes, wherever the power is cut again.
  spec was = Image.of(old disk, layout)
  claim if disk.is_faithful { (old disk).is_faithful }
  claim if disk.is_faithful and was.is_sound() {
    now = Image.of(disk, layout)
    was.is_like(now)
      and was.has_same_owner(now)
      and (fails or now.revising_after() is none)
      and if was.is_at_rest() { now.is_at_rest() }
  }

  claim fails == (Drive.read failed _ or Drive.write failed _)

  proof image.a_marker_is_in_its_area(was, :spare_marker)
  some(:revising(after)) = disk.read_marker(layout.spare_marker_sector()) else return
  for slot in 0..layout.slots {
    invariant not (Drive.read failed _ or Drive.write failed _)
    invariant if disk.is_faithful { (old disk).is_faithful }
    invariant if disk.is_faithful and was.is_sound() {
      now = Image.of(disk, layout)
      was.is_like(now)
        and was.has_same_owner(now)
        and now.revising_after() == after
        and every done in 0..slot { not now.has_staged(done) }
    }

    proof image.a_marker_is_in_its_area(Image.of(disk, layout), :slot_marker(slot))
    proof image.a_staged_slot_is_free(Image.of(disk, layout), slot)
    found = disk.read_marker(layout.slot_marker_sector(slot))
    if found is some(:update(_, sequence)) and sequence > after {
      proof image.marking(disk, layout, :slot_marker(slot), none)
      proof image.an_unused_marker_may_change(disk, layout, slot, none)
      disk.write_marker(layout.slot_marker_sector(slot), none)
    }
  }

  proof image.marking(disk, layout, :spare_marker, none)
  proof image.an_empty_revision_may_end(disk, layout)
  disk.write_marker(layout.spare_marker_sector(), none)
}
