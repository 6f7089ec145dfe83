// The tiles that the full-size scripts write and check. This file has no main, so it's no script.

import ../shingle { Store }

// Version 0 is zeros, and any two versions differ in every word.
pub fn draw(edit bytes: [u8], version: Int) {
  for at in 0..bytes.size by 8 { bytes.store_le64(at, u64(version * (at + 1))) }
}

pub fn tile(version: Int) -> List<u8> {
  var bytes = List.filled(4096, u8(0))
  draw(edit bytes, version)
  bytes
}

pub fn check_every_block(store: Store, versions: [Int]) {
  var expected = tile(0)
  for block, version in versions {
    draw(edit expected, version)
    if store.read(block) != expected { panic("block {block} isn't at version {version}") }
  }
}
