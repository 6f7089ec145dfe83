// The store's way to the Drive: it reads and writes sectors and markers, and wipes torn markers.
//
// For the proofs alone, a Disk also follows what's on the disk, in fields that aren't built. What's
// there, and what each write will leave, is up to the disk. So a Disk is given those surfaces in
// advance, and notes whether each read and write kept the rules in assumptions.stet. Claims hold
// for any surfaces, and so for the ones that a real disk goes through.

import ../drive { Drive, quarter_gigabyte, sector_size }
import ./assumptions { Surface }
import ./marker { Marker, a_marker_has_a_kind, blank, decode, encode, kind_at, reads_back }

part proofs/markers

pub type Disk {
  pub readonly now: ProofOnly<Surface>,
  later: ProofOnly<List<Surface>>,

  // Whether every read and write so far has kept the rules.
  pub readonly is_faithful: ProofOnly<Bool>,
}

// No claim relies on these values.
pub fn Disk.new() -> Disk {
  Disk {
    now: proof_only(Surface { shape: quarter_gigabyte, bytes: [] }),
    later: proof_only([]),
    is_faithful: proof_only(true),
  }
}

// What the next write will leave.
pub spec fn Disk.next(self) -> Surface { @later.first() else @now }

pub fn Disk.read(edit self, first: Size, edit bytes: [u8]) {
  claim if succeeds {
    last Drive.read(from, found) returned _ and from == first and found == bytes
  }

  claim identical(@now, old @now)
  claim @is_faithful == (old @is_faithful and (fails or @now.shows(first, bytes)))

  Drive.read(first, edit bytes)
  @is_faithful = proof_only(@is_faithful and @now.shows(first, bytes))
}

pub fn Disk.write(edit self, first: Size, bytes: [u8]) {
  require bytes.size % sector_size == 0

  claim Drive.write.calls.size == 1 and Drive.write(first, bytes) called
  claim fails == (Drive.write failed _)
  claim identical(@now, (old self).next())
  claim @is_faithful
    == (old @is_faithful
      and (old @now).may_become(@now, first, bytes.size)
      and (fails or @now.shows(first, bytes)))

  @is_faithful = proof_only(@is_faithful and @now.may_become(@next(), first, bytes.size))
  (@now, @later) = (proof_only(@next()), proof_only(@later[min(1, @later.size)..]))
  Drive.write(first, bytes)
  @is_faithful = proof_only(@is_faithful and @now.shows(first, bytes))
}

// Returns none if the sector is blank or torn.
pub fn Disk.read_marker(edit self, sector: Size) -> Marker? {
  claim identical(@now, old @now)
  claim if @is_faithful { old @is_faithful }
  claim if succeeds
      and (@is_faithful or @now.gave_every_read())
      and @now.has_room(sector, sector_size) {
    result == @now.marker_at(sector)
  }

  decode(@read_sector(sector))
}

// The same as `read_marker`, but a torn sector is then wiped, so that it's safe to write again.
//
// A plain erasure won't do. The sector may be a marker but for a byte that should be zero, and a
// cut could supply just that. So the kind goes first, and nothing else changes until it has.
pub fn Disk.settle_marker(edit self, sector: Size) -> Marker? {
  claim if @is_faithful { old @is_faithful }
  claim if @is_faithful and (old @now).has_room(sector, sector_size) {
    (old @now).keeps_marker(@now, sector)
      and (fails or (result == @now.marker_at(sector) and not @now.is_torn(sector)))
  }

  claim if @is_faithful
      and (old @now).has_room(sector, sector_size)
      and not (old @now).is_torn(sector) {
    Drive.write never called
  }

  var bytes = @read_sector(sector)
  found = decode(bytes)
  if found is not none or bytes == blank { return found }

  spec torn = bytes
  bytes[kind_at] = 0
  proof clearing_the_kind_makes_no_marker(@now, @next(), sector, torn, bytes)
  @write_sector(sector, bytes)

  proof erasing_the_rest_makes_no_marker(@now, @next(), sector, bytes)
  proof shown_bytes_are_decoded(@next(), sector, blank)
  @write_sector(sector, blank)
  none
}

fn Disk.read_sector(edit self, sector: Size) -> [u8; sector_size] {
  claim identical(@now, old @now)
  claim if @is_faithful { old @is_faithful }
  claim if succeeds
      and (@is_faithful or @now.gave_every_read())
      and @now.has_room(sector, sector_size) {
    @now.shows(sector, result)
      and @now.marker_at(sector) == decode(result)
      and @now.is_blank(sector) == (result == blank)
  }

  var bytes = [u8(0); sector_size]
  @read(sector, edit bytes)
  proof shown_bytes_are_decoded(@now, sector, bytes)
  bytes
}

fn Disk.write_sector(edit self, sector: Size, bytes: [u8; sector_size]) {
  claim identical(@now, (old self).next())
  claim if @is_faithful {
    old @is_faithful
      and (old @now).may_become(@now, sector, sector_size)
      and (old @now).may_be_mixed(@now, sector, bytes)
      and (fails or @now.shows(sector, bytes))
  }

  @is_faithful = proof_only(@is_faithful and @now.may_be_mixed(@next(), sector, bytes))
  @write(sector, bytes)
}

// Writing none erases the sector. If it may be torn, and a marker that came back there would count,
// settle it first.
pub fn Disk.write_marker(edit self, sector: Size, written: Marker?) {
  claim identical(@now, (old self).next())
  claim if @is_faithful {
    old @is_faithful
      and (old @now).may_become(@now, sector, sector_size)
      and (old @now).may_be_marked(@now, sector, written)
      and (fails or not @now.has_room(sector, sector_size) or @now.marker_at(sector) == written)
      and (fails or not @now.has_room(sector, sector_size) or not @now.is_torn(sector))
  }

  bytes = if written is some(marker) { encode(marker) } else { blank }
  proof if written is some(marker) { reads_back(marker) }
  prove decode(bytes) == written
  proof shown_bytes_are_decoded(@next(), sector, bytes)

  @is_faithful = proof_only(@is_faithful and @now.may_be_marked(@next(), sector, written))
  @write(sector, bytes)
}
