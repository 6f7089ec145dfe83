// Helpers for tests in which each tile is a block filled with one byte.

import ../drive { Drive }
import ../shingle { Store, Update }

pub fn first_blocks(count: Size) -> List<Int> { List.filled_by(count, block => block) }

pub fn revision_of(blocks: [Int], byte: u8, size: Size = 4096) -> List<Update> {
  blocks.map(block => Update { block, contents: List.filled(size, byte) })
}

// Both forms of read give this tile for each block, and write nothing.
pub fn holds(store: Store, blocks: [Int], byte: u8) -> Bool {
  expected = List.filled(store.block_size(), byte)
  var buffer = List.filled(store.block_size(), ~byte)
  with Drive = Unwritable {} {
    for block in blocks {
      store.read_into(block, edit buffer)
      if buffer != expected or store.read(block) != expected { return false }
      buffer.fill(~byte)
    }
  }

  true
}

type Unwritable {}

Unwritable is Drive {
  forward geometry, read

  fn write(self, first: Size, _bytes: [u8]) { panic("a read wrote to sector {first}") }
}
