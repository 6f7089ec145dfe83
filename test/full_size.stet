// Runs 300,000 updates of each kind on the 256 MiB disk, and prints what they cost. After each run
// it cuts the power during a rewrite and again during recovery, and then checks every block.

import random
import ../drive { Drive, PowerLost, quarter_gigabyte }
import ../shingle { Store }
import ../simulator { SimulatedDisk }
import ./tiles { check_every_block, draw }

const updates = 300_000

// A workload makes `burst` updates within `span` neighbouring blocks, and then moves elsewhere. It
// must average at least `per_rewrite` updates for each band that's rewritten.
table Workload   | burst: Int | span: Int | per_rewrite: Int {
  clustered      | 500        | 400       | 280
  small_clusters | 50         | 100       | 75
  hot_spot       | 300_000    | 5000      | 750
  scattered      | 1          | 1         | 30
}

fn Workload.targets(self, blocks: Size) -> List<Int> {
  var rng = random.new(1), targets = List<Int>()
  while targets.size < updates {
    start = rng.between(0, blocks - @span)
    for _ in 0..@burst { targets.push(start + rng.below(@span)) }
  }

  targets
}

// Writes blocks with what they already hold, until the power fails in the middle of a band.
fn interrupt_a_rewrite(edit disk: SimulatedDisk) {
  for cut in 3000..100_000 by 1000 {
    disk.cut_power_after(cut)
    with Drive = edit disk {
      var store = Store.open()
      for block in 0..store.blocks() {
        store.write(block, store.read(block)) catch PowerLost(_) { break }
      }
    }

    // Recovery only writes enough to meet this cut if a rewrite was unfinished.
    disk.restore_power()
    disk.cut_power_after(700)
    with Drive = edit disk {
      _ = Store.open() catch PowerLost(_) { return }
    }
  }

  panic("no cut fell in a rewrite")
}

// Returns the version that each block should now have.
fn Workload.run(self) -> List<Int> {
  var store = Store.format()
  var versions = List.filled(store.blocks(), 0), tile = List.filled(store.block_size(), u8(0))
  targets = @targets(store.blocks())

  start = Clock.monotonic()
  for done, block in targets {
    versions[block] = done + 1
    draw(edit tile, versions[block])
    store.write(block, tile)
  }

  elapsed = Clock.monotonic() - start
  average = (F64(updates) / F64(store.rewrites)).to_fixed(1)
  Console.print("{@name}: {elapsed.ms()} ms, {store.rewrites} rewrites, {average} updates for each")
  if store.rewrites * @per_rewrite > updates { panic("too many rewrites") }
  versions
}

fn main() {
  for workload in Workload.all {
    var disk = SimulatedDisk(quarter_gigabyte)
    versions = with Drive = edit disk { workload.run() }
    interrupt_a_rewrite(edit disk)
    disk.restore_power()
    with Drive = edit disk { check_every_block(Store.open(), versions) }
  }
}
