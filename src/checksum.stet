// The XXH64 of a marker, without hashing the zeros that make up nearly all of it.

import ../drive { sector_size }
import ./xxh64 { checksum_at, plain_checksum, seed }

part proofs/checksum

const padding = [u8(0); checksum_at - 24]

const prime1: u64 = 0x9e37_79b1_85eb_ca87
const prime2: u64 = 0xc2b2_ae3d_27d4_eb4f
const prime3: u64 = 0x1656_67b1_9e37_79f9
const prime4: u64 = 0x85eb_ca77_c2b2_ae63

pub fn checksum(sector: [u8; sector_size]) -> u64 {
  claim same as plain_checksum

  if sector[24..checksum_at] != padding { return plain_checksum(sector) }
  proof the_shortcut_is_right(sector)
  checksum_of_words(sector.load_le64(0), sector.load_le64(8), sector.load_le64(16))
}

// The checksum of a sector that has these words, and then zeros.
pub fn checksum_of_words(first: u64, second: u64, third: u64) -> u64 {
  claim result == finish(
    lane_after(seed +% prime1 +% prime2, first, 15),
    lane_after(seed +% prime2, second, 15),
    lane_after(seed, third, 15),
    lane_after(seed -% prime1, 0, 15),
  )

  // In an array, the lanes would be multiplied as a vector, which is slower.
  var a = round(seed +% prime1 +% prime2, first)
  var b = round(seed +% prime2, second)
  var c = round(seed, third)
  var d = round(seed -% prime1, 0)
  for stripes in 1..15 {
    invariant a == lane_after(seed +% prime1 +% prime2, first, stripes)
    invariant b == lane_after(seed +% prime2, second, stripes)
    invariant c == lane_after(seed, third, stripes)
    invariant d == lane_after(seed -% prime1, 0, stripes)

    (a, b, c, d) = (round(a, 0), round(b, 0), round(c, 0), round(d, 0))
  }

  finish(a, b, c, d)
}

// A lane after this many stripes, where the first gives it `word` and the others give it zeros.
spec fn lane_after(start: u64, word: u64, stripes: Int) -> u64 {
  if stripes <= 1 { round(start, word) } else { round(lane_after(start, word, stripes - 1), 0) }
}

// Joins the lanes, and takes in the three words of zeros that follow the last stripe.
inline fn finish(a: u64, b: u64, c: u64, d: u64) -> u64 {
  var hash = a.rotate_left(1) +% b.rotate_left(7) +% c.rotate_left(12) +% d.rotate_left(18)
  hash = merge(merge(merge(merge(hash, a), b), c), d) +% checksum_at
  for _ in 0..3 { hash = hash.rotate_left(27) *% prime1 +% prime4 }

  hash = (hash ^ (hash >> 33)) *% prime2
  hash = (hash ^ (hash >> 29)) *% prime3
  hash ^ (hash >> 32)
}

fn round(lane: u64, word: u64) -> u64 { (lane +% word *% prime2).rotate_left(31) *% prime1 }

fn merge(hash: u64, lane: u64) -> u64 { (hash ^ round(0, lane)) *% prime1 +% prime4 }
