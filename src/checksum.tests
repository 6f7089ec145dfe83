import random
import xxh

fn standard(sector: [u8; sector_size]) -> u64 { xxh.xxh64(sector[..504], 0x7368_696e_676c_6531) }

test "skipping the zeros gives the same checksum" (words: [u64; 3]) {
  var sector = [u8(0); sector_size]
  for at, word in words { sector.store_le64(at * 8, word) }
  expect checksum(sector) == standard(sector)
}

test "a byte that isn't zero is never skipped" {
  for at in 0..sector_size {
    var sector = [u8(0); sector_size]
    sector[at] = 1
    expect checksum(sector) == standard(sector)
  }
}

test "a sector of noise has the standard checksum" (noise_seed: u64) {
  var rng = random.new(noise_seed), sector = [u8(0); sector_size]
  sector.copy_from(rng.bytes(sector_size))
  expect checksum(sector) == standard(sector)
}
