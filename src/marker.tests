import random

test "a marker reads back as it was written" (marker: Marker) {
  expect decode(encode(marker)) == marker
}

test "a blank sector isn't a marker" { expect decode([u8(each(0, 255)); sector_size]) is none }

test "a sector of an unknown kind isn't a marker, even with the right checksum" {
  var sector = encode(:update(7, 9))
  sector.store_le64(0, each(0, 8, 258))
  sector.store_le64(checksum_at, checksum(sector))
  expect decode(sector) is none
}

test "a change to any byte is noticed" {
  for at in 0..sector_size {
    var sector = encode(:update(7, 9))
    sector[at] ^= 1
    expect decode(sector) is none
  }
}

test "a torn marker is the old one, the new one or nothing" (before: Marker, after: Marker) {
  var sector = encode(before)
  for at, byte in encode(after) {
    if sector[at] == byte { continue }
    sector[at] = byte
    found = decode(sector)
    expect found is none or found == before or found == after
  }
}

test "a mixture of two whole sectors is no third marker" (one: Marker?, other: Marker?, seed: u64) {
  var rng = random.new(seed)
  sectors = [one, other].map(whole => whole.map(marker => encode(marker)) else [u8(0); sector_size])
  var sector = copy sectors[0]
  changes = List.filled_by(sector_size, at => at).filter(at => sector[at] != sectors[1][at])
  for _ in 0..100 {
    for at in changes { sector[at] = sectors[rng.below(2)][at] }
    found = decode(sector)
    expect found is none or found == one or found == other
  }
}

test "the format is the one that's on existing disks" {
  sector = encode(:update(7, 9))
  expect sector[..32].load_le64s(word => word) == [2, 7, 9, 0]
  expect sector.load_le64(504) == 4_101_794_694_591_485_004
  expect [Marker.label(1, none), :saved(1, 1), :merged(1, 1), :owner(1), :revising(1)].map(
    marker => encode(marker)[0]
  ) == [1, 3, 4, 6, 7]

  label = encode(:label(4096, dimensions_of(drive.quarter_gigabyte)))
  expect label[..72].load_le64s(word => word) == [5, 4096, 0, 32_768, 240, 16, 128, 2, 0]
}

test "a torn erasure leaves no marker, whatever the sector held" (before: Marker, after: Marker) {
  var sector = encode(before)
  sector[..16].copy_from(encode(after)[..16])
  for at in 0..sector_size {
    sector[at] = 0
    expect decode(sector) is none
  }
}
