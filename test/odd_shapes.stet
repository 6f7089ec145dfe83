// Times disks whose shapes are far from the standard one's, and checks their blocks.

import ../drive { Drive, Geometry, PowerLost, quarter_gigabyte }
import ../shingle { Store }
import ../simulator { SimulatedDisk }

fn tile(byte: Int) -> List<u8> { List.filled(4096, u8(byte)) }

fn expect_tile(store: Store, block: Int, byte: Int) {
  if store.read(block) != tile(byte) { panic("block {block} doesn't read tile {byte}") }
}

// Fills the log, and cuts the next write once it has saved its band and begun to rewrite it.
fn open_after_a_cut(shape: Geometry) {
  var disk = SimulatedDisk(shape)
  var store = with Drive = edit disk { Store.format() }
  with Drive = edit disk {
    for block in 0..3640 { store.write(block, tile(1)) }
  }

  disk.cut_power_after(shape.band_sectors() + 100)
  with Drive = edit disk { store.write(3640, tile(2)) } catch PowerLost(_) {}
  if disk.has_power() { panic("the cut never came") }

  disk.restore_power()
  with Drive = edit disk {
    start = Clock.monotonic()
    store = Store.open()
    elapsed = Clock.monotonic() - start
    Console.print("opening with an overlap of {shape.overlap}: {elapsed.ms()} ms")
    if elapsed > 2s { panic("the opening was too slow") }
    for block in 0..=3640 { expect_tile(store, block, Int(block < 3640)) }
  }
}

// Makes 300,000 updates, in bursts of 500 within 400 blocks, and returns how long they took.
fn update_in_clusters(shape: Geometry, most_rewrites: Int) -> Duration {
  with Drive = SimulatedDisk(shape) {
    var store = Store.format(), bytes = List.filled(store.blocks(), 0)
    start = Clock.monotonic()
    for burst in 0..600 {
      contents = tile(1 + burst % 255)
      for update in 0..500 {
        block = 7919 * burst % (store.blocks() - 400) + 37 * update % 400
        store.write(block, contents)
        bytes[block] = contents[0]
      }
    }

    elapsed = Clock.monotonic() - start
    Console.print("clusters in {shape.bands} bands: {elapsed.ms()} ms, {store.rewrites} rewrites")
    if store.rewrites > most_rewrites { panic("too many rewrites") }
    for block, byte in bytes { expect_tile(store, block, byte) }
    elapsed
  }
}

fn shape_of(numbers: [Int; 5]) -> Geometry {
  [unshingled_sectors, bands, tracks_per_band, sectors_per_track, overlap] = numbers
  Geometry { unshingled_sectors, bands, tracks_per_band, sectors_per_track, overlap }
}

fn main() {
  open_after_a_cut(shape_of([32_768, 2, 120, 2048, 119]))
  open_after_a_cut(shape_of([32_768, 4, 128, 4096, 127]))

  // As a script this is a development build, so where that's slow the standard disk sets the limit.
  limit = max(10s, update_in_clusters(quarter_gigabyte, most_rewrites: 1238) * 4)

  // Each is about 256 MiB. Their logs have 5,005 slots, 1 slot, 21,221 slots and 3,213 slots.
  for (shape, most_rewrites) in [
    (shape_of([98_304, 53_248, 1, 8, 1]), 245_000),
    (shape_of([58_012, 58_000, 1, 8, 1]), 300_000),
    (shape_of([200_000, 9000, 2, 16, 1]), 7650),
    (shape_of([32_768, 3840, 4, 32, 2]), 15_300),
  ] {
    if update_in_clusters(shape, most_rewrites) > limit { panic("the updates were too slow") }
  }
}
