// Power cuts on a disk that may leave any of a sector's bytes new, and the rest old.

import ../drive { Drive, Geometry, PowerLost, quarter_gigabyte }
import ../shingle { Store }
import ../simulator { SimulatedDisk }
import ../src/fixtures { filled, tile }

// Which bytes of the torn sector are new.
type Mixture = between(start: Size, end: Size)

// Passes this many more sectors on to the disk, and tears the next.
type Cut { sectors: Size, mixture: Mixture }

Cut is Drive {
  forward geometry, read

  fn write(edit self, first: Size, bytes: [u8]) {
    if bytes.size / 512 <= @sectors {
      @sectors -= bytes.size / 512
      return Drive.write(first, bytes)
    }

    var torn = tile(0, 512)
    Drive.read(first + @sectors, edit torn)
    @mixture.apply(edit torn, bytes.chunk(@sectors, 512))
    Drive.write(first, bytes[..@sectors * 512] + torn)
    fail PowerLost {}
  }
}

fn Mixture.apply(self, edit sector: [u8], written: [u8]) {
  :between(start, end) = self
  sector[start..end].copy_from(written[start..end])
}

with Drive = SimulatedDisk(quarter_gigabyte)

// A block has eight sectors, and its marker comes last.
fn cut_last_sector(edit store: Store, block: Int, byte: u8, mixture: Mixture) {
  with Drive = Cut { sectors: 8, mixture } {
    expect store.write(block, filled(byte)) fails PowerLost {}
  }
}

fn opening_is_cut(sectors: Size, mixture: Mixture) -> Bool {
  with Drive = Cut { sectors, mixture } {
    _ = Store.open() catch PowerLost(_) { return true }
  }

  false
}

test "a tear from each end doesn't put one block's tile in another" {
  var store = Store.format()
  store.write(7, filled(1))
  cut_last_sector(edit store, 7, 2, :between(16, 512))
  store = Store.open()
  expect store.read(7) == filled(1)

  cut_last_sector(edit store, 263, 3, :between(0, 9))
  store = Store.open()
  expect store.read(7) == filled(1) and store.read(263) == filled(0)
}

// Returns what the interrupted Store reads in this block.
fn leave_a_marker_one_byte_short(block: Int) -> List<u8> {
  var store = Store.open()
  for _ in 0..2 { store.write(0, filled(1)) }
  cut_last_sector(edit store, block, 2, :between(0, 511))
  found = store.read(block)
  expect found == filled(0) or found == filled(2)
  found
}

fn expect_a_cut_write_to_leave(block: Int, found: [u8]) {
  var store = Store.open()
  expect store.read(block) == found
  cut_last_sector(edit store, 0, 3, :between(511, 512))
  store = Store.open()
  expect store.read(block) == found
  expect store.read(0) == filled(1) or store.read(0) == filled(3)
}

// `expect_no_completion` writes only to these, so putting them back is as good as a copy.
fn first_sectors() -> List<u8> {
  var bytes = tile(0, 300 * 512)
  Drive.read(0, edit bytes)
  bytes
}

// The first opening after the cut is cut too, in each of its sectors and then in none.
fn expect_no_completion(blocks: [Int]) {
  _ = Store.format()
  fresh = first_sectors()
  for block in blocks {
    Drive.write(0, fresh)
    found = leave_a_marker_one_byte_short(block)
    crashed = first_sectors()
    expect_a_cut_write_to_leave(block, found)
    var cut = 0
    loop {
      Drive.write(0, crashed)
      if not opening_is_cut(cut, :between(511, 512)) { break }
      expect_a_cut_write_to_leave(block, found)
      cut += 1
    }
  }
}

// The markers for blocks 208 and 536 end in a zero, which an erasure would supply.
test "no tear of a write or an opening completes the marker that a write left" {
  expect_no_completion([208, 263, 536])
}

// This disk gets the same markers as the standard one, and is quicker to open.
test "no tear completes the marker that a write left, whichever block it names" {
  set_time_limit(120s)
  with Drive = SimulatedDisk(Geometry { ..quarter_gigabyte, unshingled_sectors: 300, bands: 4 }) {
    expect_no_completion(List.filled_by(600, block => block + 1))
  }
}
