// The store's way to the Drive. For the proofs alone, it also follows what's on the disk, so this
// file says all that they assume of one.
//
// What's on a disk, and what each write will leave there, is up to the disk. So a Disk is given
// those surfaces in advance, and notes whether each read and write kept the rules below. Claims
// hold for any surfaces, and so for the ones that a real disk goes through. None of this is built.

import ../drive { Drive, Geometry, quarter_gigabyte, sector_size }
import ./marker { Marker, a_marker_has_a_kind, decode, encode, kind_at, reads_back }

const blank = [u8(0); sector_size]

pub spec data Surface { shape: Geometry, bytes: List<u8> }

// Nothing is assumed of a transfer that isn't whole sectors of the disk.
pub spec fn Surface.has_room(self, first: Int, size: Int) -> Bool {
  first >= 0 and size % sector_size == 0 and first * sector_size + size <= @shape.size()
}

pub spec fn Surface.shows(self, first: Int, bytes: [u8]) -> Bool {
  not @has_room(first, bytes.size) or appears_at(@bytes, bytes, first * sector_size)
}

pub spec fn Surface.marker_at(self, sector: Int) -> Marker? {
  opaque
  start = sector * sector_size
  if 0 <= start <= @bytes.size - sector_size {
    decode(@bytes[start..start + sector_size])
  } else {
    none
  }
}

pub spec fn Surface.is_blank(self, sector: Int) -> Bool {
  opaque
  start = sector * sector_size
  not 0 <= start <= @bytes.size - sector_size or @bytes[start..start + sector_size] == blank
}

pub spec fn Surface.is_torn(self, sector: Int) -> Bool {
  @marker_at(sector) is none and not @is_blank(sector)
}

// A write, finished or not, harms at most its own sectors and the rest of their band.
pub spec fn Surface.may_become(self, next: Surface, first: Int, size: Int) -> Bool {
  opaque
  next.shape == @shape
    and (not @has_room(first, size) or @shape.spares_the_rest(@bytes, next.bytes, first, size))
}

// Neither noise nor a mixture of two whole sectors passes a checksum by chance. So a marker's write
// leaves that marker, the one before or none. But if the sector was torn already, a mixture may be
// any marker at all, even if the write is an erasure.
pub spec fn Surface.may_be_marked(self, next: Surface, sector: Int, written: Marker?) -> Bool {
  found = next.marker_at(sector)
  @is_torn(sector) or found is none or found == written or found == @marker_at(sector)
}

// A sector's write leaves noise, which is no marker, or a mixture of its old and new bytes.
spec fn Surface.may_be_mixed(self, next: Surface, sector: Int, written: [u8; sector_size]) -> Bool {
  opaque
  start = sector * sector_size
  next.marker_at(sector) is none or every at, byte in written {
    next.bytes.get(start + at) == byte or next.bytes.get(start + at) == @bytes.get(start + at)
  }
}

// At most this sector has changed, and it reads as it did.
pub spec fn Surface.keeps_marker(self, next: Surface, sector: Int) -> Bool {
  @may_become(next, sector, sector_size) and next.marker_at(sector) == @marker_at(sector)
}

pub type Disk {
  pub readonly now: ProofOnly<Surface>,
  later: ProofOnly<List<Surface>>,

  // Whether every read and write so far has kept the rules.
  pub readonly is_faithful: ProofOnly<Bool>,
}

// No claim relies on these values.
pub fn Disk.new() -> Disk {
  Disk {
    now: proof_only(Surface { shape: quarter_gigabyte, bytes: [] }),
    later: proof_only([]),
    is_faithful: proof_only(true),
  }
}

// What the next write will leave.
pub spec fn Disk.next(self) -> Surface { @later.first() else @now }

pub fn Disk.read(edit self, first: Size, edit bytes: [u8]) {
  claim if succeeds {
    last Drive.read(from, found) returned _ and from == first and found == bytes
  }

  claim identical(@now, old @now)
  claim @is_faithful == (old @is_faithful and (fails or @now.shows(first, bytes)))

  Drive.read(first, edit bytes)
  @is_faithful = proof_only(@is_faithful and @now.shows(first, bytes))
}

pub fn Disk.write(edit self, first: Size, bytes: [u8]) {
  require bytes.size % sector_size == 0

  claim Drive.write.calls.size == 1 and Drive.write(first, bytes) called
  claim fails == (Drive.write failed _)
  claim identical(@now, (old self).next())
  claim @is_faithful
    == (old @is_faithful
      and (old @now).may_become(@now, first, bytes.size)
      and (fails or @now.shows(first, bytes)))

  @is_faithful = proof_only(@is_faithful and @now.may_become(@next(), first, bytes.size))
  (@now, @later) = (proof_only(@next()), proof_only(@later[min(1, @later.size)..]))
  Drive.write(first, bytes)
  @is_faithful = proof_only(@is_faithful and @now.shows(first, bytes))
}

// Returns none if the sector is blank or torn.
pub fn Disk.read_marker(edit self, sector: Size) -> Marker? {
  claim identical(@now, old @now)
  claim if @is_faithful { old @is_faithful }
  claim if succeeds and @is_faithful and @now.has_room(sector, sector_size) {
    result == @now.marker_at(sector)
  }

  var bytes = [u8(0); sector_size]
  @read(sector, edit bytes)
  proof shown_bytes_are_decoded(@now, sector, bytes)
  decode(bytes)
}

// The same as `read_marker`, for a caller that can't change its Disk.
pub fn Disk.peek_marker(self, sector: Size) -> Marker? {
  claim if succeeds and @was_read_faithfully() and @now.has_room(sector, sector_size) {
    result == @now.marker_at(sector)
  }

  var bytes = [u8(0); sector_size]
  Drive.read(sector, edit bytes)
  proof shown_bytes_are_decoded(@now, sector, bytes)
  decode(bytes)
}

// Each read so far gave what's on the disk.
pub spec fn Disk.was_read_faithfully(self) -> Bool {
  every Drive.read(first, found) returned _ { @now.shows(first, found) }
}

// The same as `read_marker`, but a torn sector is then wiped, so that it's safe to write again.
//
// A plain erasure won't do. The sector may be a marker but for a byte that should be zero, and a
// cut could supply just that. So the kind goes first, and nothing else changes until it has.
pub fn Disk.settle_marker(edit self, sector: Size) -> Marker? {
  claim if @is_faithful { old @is_faithful }
  claim if @is_faithful and (old @now).has_room(sector, sector_size) {
    (old @now).keeps_marker(@now, sector)
      and (fails or (result == @now.marker_at(sector) and not @now.is_torn(sector)))
  }

  claim if @is_faithful
      and (old @now).has_room(sector, sector_size)
      and not (old @now).is_torn(sector) {
    Drive.write never called
  }

  var bytes = [u8(0); sector_size]
  @read(sector, edit bytes)
  proof shown_bytes_are_decoded(@now, sector, bytes)
  found = decode(bytes)
  if found is not none or bytes == blank { return found }

  spec torn = bytes
  bytes[kind_at] = 0
  proof clearing_the_kind_makes_no_marker(@now, @next(), sector, torn, bytes)
  @write_sector(sector, bytes)

  proof erasing_the_rest_makes_no_marker(@now, @next(), sector, bytes)
  proof shown_bytes_are_decoded(@next(), sector, blank)
  @write_sector(sector, blank)
  none
}

fn Disk.write_sector(edit self, sector: Size, bytes: [u8; sector_size]) {
  claim identical(@now, (old self).next())
  claim if @is_faithful {
    old @is_faithful
      and (old @now).may_become(@now, sector, sector_size)
      and (old @now).may_be_mixed(@now, sector, bytes)
      and (fails or @now.shows(sector, bytes))
  }

  @is_faithful = proof_only(@is_faithful and @now.may_be_mixed(@next(), sector, bytes))
  @write(sector, bytes)
}

// Writing none erases the sector. If it may be torn, and a marker that came back there would count,
// settle it first.
pub fn Disk.write_marker(edit self, sector: Size, written: Marker?) {
  claim identical(@now, (old self).next())
  claim if @is_faithful {
    old @is_faithful
      and (old @now).may_become(@now, sector, sector_size)
      and (old @now).may_be_marked(@now, sector, written)
      and (fails or not @now.has_room(sector, sector_size) or @now.marker_at(sector) == written)
      and (fails or not @now.has_room(sector, sector_size) or not @now.is_torn(sector))
  }

  bytes = if written is some(marker) { encode(marker) } else { blank }
  proof if written is some(marker) { reads_back(marker) }
  prove decode(bytes) == written
  proof shown_bytes_are_decoded(@next(), sector, bytes)

  @is_faithful = proof_only(@is_faithful and @now.may_be_marked(@next(), sector, written))
  @write(sector, bytes)
}

proof fn shown_bytes_are_decoded(surface: Surface, sector: Int, bytes: [u8; sector_size]) {
  claim if surface.has_room(sector, sector_size) and surface.shows(sector, bytes) {
    surface.marker_at(sector) == decode(bytes) and surface.is_blank(sector) == (bytes == blank)
  }
}

proof fn clearing_the_kind_makes_no_marker(
  was: Surface,
  now: Surface,
  sector: Int,
  torn: [u8; sector_size],
  cleared: [u8; sector_size],
) {
  spec applies = was.has_room(sector, sector_size)
    and was.shows(sector, torn)
    and decode(torn) is none
    and was.may_be_mixed(now, sector, cleared)
    and every at, byte in cleared {
      byte == if at == kind_at { 0 } else { torn[at] }
    }

  claim if applies { now.marker_at(sector) is none }

  if not applies or now.marker_at(sector) is none { return }
  start = sector * sector_size
  a_marker_has_a_kind(now.bytes[start..start + sector_size])

  // A marker would have the old kind, and every other byte is the same either way.
  prove now.bytes[start..start + sector_size] == torn
}

proof fn erasing_the_rest_makes_no_marker(
  was: Surface,
  now: Surface,
  sector: Int,
  cleared: [u8; sector_size],
) {
  spec applies = was.has_room(sector, sector_size)
    and was.shows(sector, cleared)
    and cleared[kind_at] == 0
    and was.may_be_mixed(now, sector, blank)
  claim if applies { now.marker_at(sector) is none }
}
