// Times disks whose shapes are far from the standard one's, and checks their blocks.

import ../drive { Drive, Geometry, PowerLost }
import ../shingle { Store }
import ../simulator { SimulatedDisk }

fn tile(byte: Int) -> List<u8> { List.filled(4096, u8(byte)) }

fn expect_tile(store: Store, block: Int, byte: Int) {
  if store.read(block) != tile(byte) { panic("block {block} doesn't read tile {byte}") }
}

// Fills the log, and cuts the next write once it has saved its band and begun to rewrite it.
fn open_after_a_cut(shape: Geometry) {
  var disk = SimulatedDisk(shape)
  var store = with Drive = edit disk { Store.format() }
  with Drive = edit disk {
    for block in 0..3640 { store.write(block, tile(1)) }
  }

  disk.cut_power_after(shape.band_sectors() + 100)
  with Drive = edit disk { store.write(3640, tile(2)) } catch PowerLost(_) {}
  if disk.has_power() { panic("the cut never came") }

  disk.restore_power()
  with Drive = edit disk {
    start = Clock.monotonic()
    store = Store.open()
    elapsed = Clock.monotonic() - start
    Console.print("opening with an overlap of {shape.overlap}: {elapsed.ms()} ms")
    if elapsed > 2s { panic("the opening was too slow") }
    for block in 0..=3640 { expect_tile(store, block, Int(block < 3640)) }
  }
}

fn shape_of(numbers: [Int; 5]) -> Geometry {
  [unshingled_sectors, bands, tracks_per_band, sectors_per_track, overlap] = numbers
  Geometry { unshingled_sectors, bands, tracks_per_band, sectors_per_track, overlap }
}

fn main() {
  open_after_a_cut(shape_of([32_768, 2, 120, 2048, 119]))
  open_after_a_cut(shape_of([32_768, 4, 128, 4096, 127]))
}
