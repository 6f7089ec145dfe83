// All that the proofs assume of a disk. None of this is built, so nothing checks it at run time.
//
// A disk is faithful for as long as it keeps these four rules:
//
//  1. `shows`: a read gives what's on the disk, and a write that returns has put its bytes there.
//  2. `may_become`: a write harms no more than a shingled disk has to.
//  3. `may_be_marked`: no marker appears by chance where one was being written.
//  4. `may_be_mixed`: a cut leaves noise, or a mixture of the sector's old and new bytes.
//
// disk.stet notes in `is_faithful` whether each read and write kept them, and the claims about
// tiles hold on that condition.

import ../drive { Drive, Geometry, sector_size }
import ./layout { label_sector }
import ./marker { Marker, blank, decode }

// What's on a disk at one moment.
pub spec data Surface { shape: Geometry, bytes: List<u8> }

// These bytes are on the disk, starting at the sector `first`.
pub spec fn Surface.shows(self, first: Int, bytes: [u8]) -> Bool {
  not @has_room(first, bytes.size) or appears_at(@bytes, bytes, first * sector_size)
}

// A write, finished or not, harms at most its own sectors and the rest of their band.
pub spec fn Surface.may_become(self, next: Surface, first: Int, size: Int) -> Bool {
  opaque
  next.shape == @shape
    and (not @has_room(first, size) or @shape.spares_the_rest(@bytes, next.bytes, first, size))
}

// Neither noise nor a mixture of two whole sectors passes a checksum by chance. So a marker's write
// leaves that marker, the one before or none. But if the sector was torn already, a mixture may be
// any marker at all, even if the write is an erasure.
pub spec fn Surface.may_be_marked(self, next: Surface, sector: Int, written: Marker?) -> Bool {
  found = next.marker_at(sector)
  @is_torn(sector) or found is none or found == written or found == @marker_at(sector)
}

// A sector's write leaves noise, which is no marker, or a mixture of its old and new bytes.
pub spec fn Surface.may_be_mixed(
  self,
  next: Surface,
  sector: Int,
  written: [u8; sector_size],
) -> Bool {
  opaque
  start = sector * sector_size
  next.marker_at(sector) is none or every at, byte in written {
    next.bytes.get(start + at) == byte or next.bytes.get(start + at) == @bytes.get(start + at)
  }
}

// Reading a block or checking the header doesn't change a Store, so nothing is noted in
// `is_faithful`. Those claims use two forms of the first rule that look back at the calls so far.

pub spec fn Surface.gave_every_read(self) -> Bool {
  every Drive.read(first, found) returned _ { @shows(first, found) }
}

// This leaves out the other reads, which in a write may come after the surface has changed.
pub spec fn Surface.gave_every_header_read(self) -> Bool {
  every Drive.read(first, found) returned _ { first != label_sector or @shows(first, found) }
}

// The rest are the terms that the rules and the claims use.

// Nothing is assumed of a transfer that isn't whole sectors of the disk.
pub spec fn Surface.has_room(self, first: Int, size: Int) -> Bool {
  first >= 0 and size % sector_size == 0 and first * sector_size + size <= @shape.size()
}

pub spec fn Surface.marker_at(self, sector: Int) -> Marker? {
  opaque
  start = sector * sector_size
  if 0 <= start <= @bytes.size - sector_size {
    decode(@bytes[start..start + sector_size])
  } else {
    none
  }
}

pub spec fn Surface.is_blank(self, sector: Int) -> Bool {
  opaque
  start = sector * sector_size
  not 0 <= start <= @bytes.size - sector_size or @bytes[start..start + sector_size] == blank
}

pub spec fn Surface.is_torn(self, sector: Int) -> Bool {
  @marker_at(sector) is none and not @is_blank(sector)
}

// At most this sector has changed, and it reads as it did.
pub spec fn Surface.keeps_marker(self, next: Surface, sector: Int) -> Bool {
  @may_become(next, sector, sector_size) and next.marker_at(sector) == @marker_at(sector)
}
