// A mapmaker writes a survey tile by tile until the power fails, and then sees what survived.

import shingle { Store }
import shingle/drive { Drive, PowerLost, quarter_gigabyte }
import shingle/simulator { SimulatedDisk }

const tiles = 10_000

// A tile is a block of 64 by 64 heights, here all at one level.
fn tile(height: u8) -> List<u8> { List.filled(64 * 64, height) }

fn survey(edit store: Store, height: u8) {
  for number in 0..tiles {
    store.write(number, tile(height)) catch PowerLost(_) {
      Console.print("The power failed after {number} tiles were set to {height} m.")
      return
    }
  }

  Console.print("Set {tiles} tiles to {height} m, with {store.rewrites} band rewrites.")
}

fn print_heights(store: Store) {
  var counts = Map<List<u8>, Int>()
  for number in 0..tiles { counts.increment(store.read(number)) }
  for heights, count in counts { Console.print("{count} tiles are at {heights[0]} m.") }
}

fn main() {
  var disk = SimulatedDisk(quarter_gigabyte)
  with Drive = edit disk {
    var store = Store.format(block_size: 64 * 64)
    survey(edit store, 10)
  }

  disk.cut_power_after(54_000)  // This falls in the middle of rewriting a band.
  with Drive = edit disk {
    var store = Store.open()
    survey(edit store, 20)
  }

  disk.restore_power()
  with Drive = edit disk { print_heights(Store.open()) }
}
