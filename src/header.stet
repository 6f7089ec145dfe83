// Who a disk belongs to. Its header is its first three sectors: the label and two owner markers.
//
// Each opening or format starts a new generation, which it writes over the lower of the two
// markers. So a tear can't harm the higher one, and the disk's generation never goes down. A format
// doesn't erase them, and they're in the same place whatever the geometry or the block size.
//
// A Store remembers the header as it left it, and is out of date if the disk's differs. That also
// covers a format that has only got as far as erasing the label. An old disk's header is just its
// label, so its Stores only notice a format.

import ../drive { Drive, sector_size }
import ./disk { Disk }
import ./layout { Layout, full_header_sectors, label_sector, owner_sector }
import ./marker { Generation }

// Puts every earlier Store of the disk out of date.
pub fn take_over(edit disk: Disk) {
  first = generation_in(edit disk, 0)
  second = generation_in(edit disk, 1)
  lower = if first <= second { 0 } else { 1 }
  disk.write_marker(owner_sector(lower), :owner(max(first, second) + 1))
}

// The sector may be blank or torn, or still hold another marker from when this was an old disk.
fn generation_in(edit disk: Disk, place: Size) -> Generation {
  if disk.read_marker(owner_sector(place)) is some(:owner(generation)) { generation } else { 0 }
}

pub fn read(edit disk: Disk, layout: Layout) -> List<u8> {
  var bytes = List.filled(layout.header_sectors * sector_size, u8(0))
  disk.read(label_sector, edit bytes)
  bytes
}

// Every read and write of a block asks this, so it compares the bytes and doesn't decode them.
pub fn has_changed(known: [u8]) -> Bool {
  var buffer = [u8(0); full_header_sectors * sector_size]
  edit found = buffer[..known.size]
  Drive.read(label_sector, edit found)
  found != known
}
