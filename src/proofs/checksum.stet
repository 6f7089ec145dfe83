// Why skipping a marker's zeros gives the checksum that hashing them would.

part of checksum

proof fn padding_is_zeros(sector: [u8; sector_size], at: Int) {
  require sector[24..checksum_at] == padding, 24 <= at <= checksum_at - 8
  claim sector.load_le64(at) == 0
}

proof fn a_lane_takes_one_word(sector: [u8; sector_size], index: Int, start: u64) {
  require sector[24..checksum_at] == padding, 0 <= index < 4
  claim xxh64.lane(sector, index, start) == lane_after(start, sector.load_le64(index * 8), 15)

  prove every stripe in 1..15 { sector.load_le64(stripe * 32 + index * 8) == 0 } by {
    padding_is_zeros(sector, stripe * 32 + index * 8)
  }

  prove every stripes in 1..16 {
    xxh64.lane.given(sector, index, start).after(stripes).value
      == lane_after(start, sector.load_le64(index * 8), stripes)
  }
}

proof fn the_last_words_add_nothing(sector: [u8; sector_size], a: u64, b: u64, c: u64, d: u64) {
  require sector[24..checksum_at] == padding
  claim xxh64.digest(sector, a, b, c, d) == finish(a, b, c, d)

  // All three words that follow the last stripe are padding.
  prove every word in 1..=3 { sector.load_le64(checksum_at - word * 8) == 0 }
}

proof fn the_shortcut_is_right(sector: [u8; sector_size]) {
  require sector[24..checksum_at] == padding
  claim plain_checksum(sector)
    == checksum_of_words(sector.load_le64(0), sector.load_le64(8), sector.load_le64(16))

  (a, b, c, d) = (seed +% prime1 +% prime2, seed +% prime2, seed, seed -% prime1)
  a_lane_takes_one_word(sector, 0, a)
  a_lane_takes_one_word(sector, 1, b)
  a_lane_takes_one_word(sector, 2, c)
  a_lane_takes_one_word(sector, 3, d)
  padding_is_zeros(sector, 24)
  the_last_words_add_nothing(
    sector,
    xxh64.lane(sector, 0, a),
    xxh64.lane(sector, 1, b),
    xxh64.lane(sector, 2, c),
    xxh64.lane(sector, 3, d),
  )
}

// So a sector's checksum can be stored in it.
pub proof fn the_last_word_is_left_out(one: [u8; sector_size], other: [u8; sector_size]) {
  require one[..checksum_at] == other[..checksum_at]
  claim plain_checksum(one) == plain_checksum(other)

  a_lane_leaves_out_the_last_word(one, other, 0, seed +% prime1 +% prime2)
  a_lane_leaves_out_the_last_word(one, other, 1, seed +% prime2)
  a_lane_leaves_out_the_last_word(one, other, 2, seed)
  a_lane_leaves_out_the_last_word(one, other, 3, seed -% prime1)
  prove every word in 1..=3 {
    one.load_le64(checksum_at - word * 8) == other.load_le64(checksum_at - word * 8)
  }
}

proof fn a_lane_leaves_out_the_last_word(
  one: [u8; sector_size],
  other: [u8; sector_size],
  index: Int,
  start: u64,
) {
  require one[..checksum_at] == other[..checksum_at], 0 <= index < 4
  claim xxh64.lane(one, index, start) == xxh64.lane(other, index, start)
}
