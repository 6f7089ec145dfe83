// Who a disk belongs to. Its header is its first three sectors: the label and two owner markers.
//
// Each opening or format starts a new generation, which it writes over the lower of the two
// markers. So a tear can't harm the higher one, and the disk's generation never goes down. A format
// doesn't erase them, and they're in the same place whatever the geometry or the block size.
//
// A Store remembers the header as it left it, and is out of date if the disk's differs. That also
// covers a format that has only got as far as erasing the label. An old disk's header is just its
// label, so its Stores only notice a format.

import ../drive { Drive, sector_size }
import ./disk { Disk }
import ./image { Image }
import ./layout { Layout, full_header_sectors, label_sector, owner_sector }
import ./marker { Generation }

// Puts every earlier Store of the disk out of date, unless it's an old disk.
pub fn take_over(edit disk: Disk, layout: Layout) {
  spec was = Image.of(old disk, layout)
  claim if disk.is_faithful { (old disk).is_faithful }
  claim if disk.is_faithful and was.fits() {
    now = Image.of(disk, layout)
    now.fits()
      and now.marker_in(:label) == was.marker_in(:label)
      and now.generation() >= was.generation()
      and (fails or layout.is_old() or now.generation() > was.generation())
  }

  // No tile changes, wherever the power is cut.
  claim if disk.is_faithful and was.is_sound() {
    now = Image.of(disk, layout)
    was.is_like(now) and now.is_at_rest() == was.is_at_rest()
  }

  claim fails == (Drive.read failed _ or Drive.write failed _)

  if layout.is_old() { return }

  proof image.a_marker_is_in_its_area(was, :owner(0))
  proof image.a_marker_is_in_its_area(was, :owner(1))
  first = generation_in(edit disk, 0)
  second = generation_in(edit disk, 1)
  lower = if first <= second { 0 } else { 1 }
  next: Generation = max(first, second) + 1

  proof image.marking(disk, layout, :owner(lower), :owner(next))
  proof image.taking_over_is_safe(disk, layout, lower, next)
  disk.write_marker(owner_sector(lower), :owner(next))
}

// The sector may be blank or torn, or still hold another marker from when this was an old disk.
fn generation_in(edit disk: Disk, place: Size) -> Generation {
  if disk.read_marker(owner_sector(place)) is some(:owner(generation)) { generation } else { 0 }
}

pub fn read(edit disk: Disk, layout: Layout) -> List<u8> {
  spec was = Image.of(old disk, layout)
  claim identical(disk.now, (old disk).now)
  claim if disk.is_faithful { (old disk).is_faithful }
  claim if succeeds and disk.is_faithful and was.fits() { result == was.header() }

  var bytes = List.filled(layout.header_sectors * sector_size, u8(0))
  disk.read(label_sector, edit bytes)
  bytes
}

// Every read and write of a block asks this, so it compares the bytes and doesn't decode them.
pub fn has_changed(disk: Disk, layout: Layout, known: [u8]) -> Bool {
  spec now = Image.of(disk, layout)
  claim if succeeds and now.fits() and disk.now.gave_every_header_read() {
    result == (known != now.header())
  }

  var buffer = [u8(0); full_header_sectors * sector_size]
  edit found = buffer[..layout.header_sectors * sector_size]
  Drive.read(label_sector, edit found)
  proof image.shown_bytes_are_the_header(now, found)
  found != known
}
