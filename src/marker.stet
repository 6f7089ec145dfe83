// A marker is one sector that makes earlier writes count. It's written after whatever it describes,
// and has a checksum, so a step that was cut short has no marker at all.
//
// It begins with three little-endian 64-bit numbers: its kind, its subject and a sequence number.
// Zeros follow, and the last 8 bytes are the XXH64 of the rest.

import ../drive { sector_size }
import ./checksum { checksum, checksum_of_words }
import ./xxh64 { checksum_at }

// Updates are numbered from 1, in the order that they were made.
pub type Sequence = Size

pub type Marker =
  | label(block_size: Size)                  // The disk is formatted.
  | update(block: Size, sequence: Sequence)  // This slot holds a copy of the block.
  | saved(band: Size, through: Sequence)     // The spare holds the band, with its updates so far.
  | merged(band: Size, through: Sequence)    // The band itself holds them.

// A sector holds something that no power cut could have left there.
pub data Corrupt { sector: Size }

Corrupt is Shown {
  fn text(self) -> Text { "the store's records are corrupt at sector {@sector}" }
}

pub fn encode(marker: Marker) -> [u8; sector_size] {
  claim result.load_le64(checksum_at) == checksum(result)

  (kind, subject, sequence) = match marker {
    :label(block_size) => (1, block_size, Sequence(0))
    :update(block, number) => (2, block, number)
    :saved(band, through) => (3, band, through)
    :merged(band, through) => (4, band, through)
  }

  var sector = [u8(0); sector_size]
  sector.store_le64(0, u64(kind))
  sector.store_le64(8, u64(subject))
  sector.store_le64(16, u64(sequence))
  sector.store_le64(checksum_at, checksum_of_words(u64(kind), u64(subject), u64(sequence)))
  sector
}

// Returns none if the sector is blank or torn.
pub fn decode(sector: [u8; sector_size]) -> Marker? {
  if sector.load_le64(checksum_at) != checksum(sector) { return none }

  subject = try Size.of(sector.load_le64(8))
  sequence = try Sequence.of(sector.load_le64(16))
  match sector.load_le64(0) {
    1 => :label(subject)
    2 => :update(subject, sequence)
    3 => :saved(subject, sequence)
    4 => :merged(subject, sequence)
    else => none
  }
}

pub proof fn reads_back(marker: Marker) { claim decode(encode(marker)) == marker }
