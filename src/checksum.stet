// The XXH64 of a marker, without hashing the zeros that make up nearly all of it.

import xxh
import ../drive { sector_size }

// The bytes before this make 15 stripes of four words, with three words left over.
pub const checksum_at = sector_size - 8
const padding = [u8(0); checksum_at - 24]

// "shingle1" in ASCII. Another version of the format should use another seed.
const seed: u64 = 0x7368_696e_676c_6531

const prime1: u64 = 0x9e37_79b1_85eb_ca87
const prime2: u64 = 0xc2b2_ae3d_27d4_eb4f
const prime3: u64 = 0x1656_67b1_9e37_79f9
const prime4: u64 = 0x85eb_ca77_c2b2_ae63

fn plain_checksum(sector: [u8; sector_size]) -> u64 { xxh.xxh64(sector[..checksum_at], seed) }

pub fn checksum(sector: [u8; sector_size]) -> u64 {
  tested claim same as plain_checksum

  if sector[24..checksum_at] != padding { return plain_checksum(sector) }
  checksum_of_words(sector.load_le64(0), sector.load_le64(8), sector.load_le64(16))
}

// The checksum of a sector that has these words, and then zeros.
pub fn checksum_of_words(first: u64, second: u64, third: u64) -> u64 {
  // In an array, the lanes would be multiplied as a vector, which is slower.
  var a = round(seed +% prime1 +% prime2, first)
  var b = round(seed +% prime2, second)
  var c = round(seed, third)
  var d = round(seed -% prime1, 0)
  for _ in 1..15 {
    (a, b, c, d) = (round(a, 0), round(b, 0), round(c, 0), round(d, 0))
  }

  var hash = a.rotate_left(1) +% b.rotate_left(7) +% c.rotate_left(12) +% d.rotate_left(18)
  hash = merge(merge(merge(merge(hash, a), b), c), d) +% checksum_at
  for _ in 0..3 { hash = hash.rotate_left(27) *% prime1 +% prime4 }

  hash = (hash ^ (hash >> 33)) *% prime2
  hash = (hash ^ (hash >> 29)) *% prime3
  hash ^ (hash >> 32)
}

fn round(lane: u64, word: u64) -> u64 { (lane +% word *% prime2).rotate_left(31) *% prime1 }

fn merge(hash: u64, lane: u64) -> u64 { (hash ^ round(0, lane)) *% prime1 +% prime4 }
