test "skipping the zeros gives the same checksum" (words: [u64; 3]) {
  var sector = [u8(0); sector_size]
  for at, word in words { sector.store_le64(at * 8, word) }
  expect checksum(sector) == plain_checksum(sector)
}

test "a byte that isn't zero is never skipped" {
  for at in 0..sector_size {
    var sector = [u8(0); sector_size]
    sector[at] = 1
    expect checksum(sector) == plain_checksum(sector)
  }
}
