// A marker is one sector that makes earlier writes count. It's written after whatever it describes,
// and has a checksum, so a step that was cut short has no marker at all.
//
// It begins with three little-endian 64-bit numbers: its kind, its subject and a sequence number.
// A label goes on with the geometry's five, unless it's on an old disk, which is one that the
// program's first version formatted. Zeros follow, and the last 8 bytes are the XXH64 of the rest.

import ../drive { Geometry, sector_size }
import ./checksum { checksum, checksum_of_words, the_last_word_is_left_out }
import ./xxh64 { checksum_at }

// A kind's number fits in this byte, and is never 0.
pub const kind_at = 0

// An erased sector, which is no marker.
pub const blank = [u8(0); sector_size]

// Updates are numbered from 1, in the order that they were made.
pub type Sequence = Size

// A disk's openings and formats are numbered from 1.
pub type Generation = Size

pub type Dimensions = [Size; 5]

pub fn dimensions_of(shape: Geometry) -> Dimensions {
  [
    shape.unshingled_sectors,
    shape.bands,
    shape.tracks_per_band,
    shape.sectors_per_track,
    shape.overlap,
  ]
}

pub proof fn dimensions_tell_shapes_apart(one: Geometry, other: Geometry) {
  claim (dimensions_of(one) == dimensions_of(other)) == (one == other)
}

pub type Marker =
  | label(block_size: Size, shape: Dimensions?)  // The disk is formatted.
  | update(block: Size, sequence: Sequence)  // This slot holds a copy of the block.
  | saved(band: Size, through: Sequence)  // The spare holds the band, with its updates so far.
  | merged(band: Size, through: Sequence)  // The band itself holds them.
  | owner(generation: Generation)  // The disk was opened or formatted.
  | revising(after: Sequence)  // Updates with higher numbers don't count yet.

// The number that each kind of marker begins with. They're on existing disks, so none may change.
// A label is an `old_label` if it has no geometry.
table Kind  | number: u64 {
  old_label | 1
  update    | 2
  saved     | 3
  merged    | 4
  label     | 5
  owner     | 6
  revising  | 7
}

fn Kind.numbered(number: u64) -> Kind? { Kind.all.first_where(kind => kind.number == number) }

// A sector holds something that no power cut could have left there.
pub data Corrupt { sector: Size }

Corrupt is Shown {
  fn text(self) -> Text { "the store's records are corrupt at sector {@sector}" }
}

pub fn encode(marker: Marker) -> [u8; sector_size] {
  claim result.load_le64(checksum_at) == checksum(result)

  (kind, subject, sequence) = match marker {
    :label(block_size, none) => (Kind.old_label, block_size, Sequence(0))
    :label(block_size, some(shape)) => return encode_label(block_size, shape)
    :update(block, number) => (Kind.update, block, number)
    :saved(band, through) => (Kind.saved, band, through)
    :merged(band, through) => (Kind.merged, band, through)
    :owner(generation) => (Kind.owner, generation, Sequence(0))
    :revising(after) => (Kind.revising, 0, after)
  }

  var sector = [u8(0); sector_size]
  sector.store_le64(0, kind.number)
  sector.store_le64(8, u64(subject))
  sector.store_le64(16, u64(sequence))
  sector.store_le64(checksum_at, checksum_of_words(kind.number, u64(subject), u64(sequence)))
  sector
}

fn encode_label(block_size: Size, shape: Dimensions) -> [u8; sector_size] {
  claim result.load_le64(checksum_at) == checksum(result)
  claim result.load_le64(0) == Kind.label.number
  claim result.load_le64(8) == block_size and result.load_le64(16) == 0
  claim every at, number in shape { result.load_le64(24 + at * 8) == number }

  var sector = [u8(0); sector_size]
  sector.store_le64(0, Kind.label.number)
  sector.store_le64(8, u64(block_size))
  for at, number in shape { sector.store_le64(24 + at * 8, u64(number)) }
  spec unsealed = sector
  sector.store_le64(checksum_at, checksum(sector))
  proof the_last_word_is_left_out(unsealed, sector)
  sector
}

// Returns none if the sector is blank or torn.
pub fn decode(sector: [u8; sector_size]) -> Marker? {
  if sector.load_le64(checksum_at) != checksum(sector) { return none }

  subject = try Size.of(sector.load_le64(8))
  sequence = try Sequence.of(sector.load_le64(16))
  match try Kind.numbered(sector.load_le64(0)) {
    :old_label => :label(subject, none)
    :update => :update(subject, sequence)
    :saved => :saved(subject, sequence)
    :merged => :merged(subject, sequence)
    :label => :label(subject, try decode_dimensions(sector))
    :owner => :owner(subject)
    :revising => :revising(sequence)
  }
}

fn decode_dimensions(sector: [u8; sector_size]) -> Dimensions? {
  var shape: Dimensions = [0; 5]
  for at in 0..shape.size { shape[at] = try Size.of(sector.load_le64(24 + at * 8)) }
  shape
}

pub proof fn a_marker_has_a_kind(sector: [u8; sector_size]) {
  claim if sector[kind_at] == 0 { decode(sector) is none }
}

pub proof fn reads_back(marker: Marker) {
  claim decode(encode(marker)) == marker

  // A label with a geometry is encoded another way, and the proof is quicker if it's taken apart.
  if marker is :label(block_size, some(shape)) {
    prove decode_dimensions(encode_label(block_size, shape)) == shape
    prove decode(encode_label(block_size, shape)) == marker
  } else {
    prove decode(encode(marker)) == marker
  }
}
