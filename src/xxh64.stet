// A marker's checksum, which is the XXH64 of all but its last 8 bytes, worked out step by step as
// the standard gives it. It shares no arithmetic with the shortcut that's proved equal to it.

import xxh
import ../drive { sector_size }

// The bytes before this make 15 stripes of four words, with three words left over.
pub const checksum_at = sector_size - 8
const stripe_size = 32
const stripes = checksum_at / stripe_size

// "shingle1" in ASCII. Another version of the format should use another seed.
pub const seed: u64 = 0x7368_696e_676c_6531

const prime1: u64 = 0x9e37_79b1_85eb_ca87
const prime2: u64 = 0xc2b2_ae3d_27d4_eb4f
const prime3: u64 = 0x1656_67b1_9e37_79f9
const prime4: u64 = 0x85eb_ca77_c2b2_ae63

fn library_checksum(sector: [u8; sector_size]) -> u64 { xxh.xxh64(sector[..checksum_at], seed) }

pub fn plain_checksum(sector: [u8; sector_size]) -> u64 {
  // A proof can't name the lanes in the library's loop, or the parts of its spec.
  tested claim same as library_checksum

  digest(
    sector,
    lane(sector, 0, seed +% prime1 +% prime2),
    lane(sector, 1, seed +% prime2),
    lane(sector, 2, seed),
    lane(sector, 3, seed -% prime1),
  )
}

// Joins the lanes, takes in the words that are left over, and mixes the bits.
pub fn digest(sector: [u8; sector_size], a: u64, b: u64, c: u64, d: u64) -> u64 {
  var hash = a.rotate_left(1) +% b.rotate_left(7) +% c.rotate_left(12) +% d.rotate_left(18)
  hash = merge(merge(merge(merge(hash, a), b), c), d) +% checksum_at
  hash = add_word(hash, sector.load_le64(checksum_at - 24))
  hash = add_word(hash, sector.load_le64(checksum_at - 16))
  hash = add_word(hash, sector.load_le64(checksum_at - 8))

  hash = (hash ^ (hash >> 33)) *% prime2
  hash = (hash ^ (hash >> 29)) *% prime3
  hash ^ (hash >> 32)
}

// Each of the four lanes takes its own word of every stripe.
pub fn lane(sector: [u8; sector_size], index: Int, start: u64) -> u64 {
  require 0 <= index < 4

  var value = start
  for stripe in 0..stripes {
    value = round(value, sector.load_le64(stripe * stripe_size + index * 8))
  }

  value
}

fn round(value: u64, word: u64) -> u64 { (value +% word *% prime2).rotate_left(31) *% prime1 }

fn merge(hash: u64, value: u64) -> u64 { (hash ^ round(0, value)) *% prime1 +% prime4 }

fn add_word(hash: u64, word: u64) -> u64 {
  (hash ^ round(0, word)).rotate_left(27) *% prime1 +% prime4
}
