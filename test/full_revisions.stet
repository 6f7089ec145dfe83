// Runs revisions on the 256 MiB disk: many patches, whose cost it prints, and large revisions that
// are cut all along their length. It checks every block after each, and after a cut it does so
// with the interrupted Store too.

import random
import ../drive { Drive, PowerLost, quarter_gigabyte }
import ../shingle { Store, Update }
import ../simulator { SimulatedDisk }
import ./tiles { check_every_block, tile }

const map_width = 247
const patches = 750

// Writes patches of 20 by 20 tiles at random places.
fn run_patches(as_revisions: Bool) {
  var store = Store.format(), rng = random.new(1), elapsed = 0s
  var versions = List.filled(store.blocks(), 0)
  for done in 0..patches {
    corner = rng.between(0, map_width - 20) * map_width + rng.between(0, map_width - 20)
    var patch = List<Update>()
    for at in 0..400 {
      block = corner + at / 20 * map_width + at % 20
      versions[block] = done * 400 + at + 1
      patch.push(Update { block, contents: tile(versions[block]) })
    }

    start = Clock.monotonic()
    if as_revisions {
      store.revise(patch)
    } else {
      for update in patch { store.write(update.block, update.contents) }
    }

    elapsed += Clock.monotonic() - start
  }

  name = if as_revisions { "revisions" } else { "tile by tile" }
  average = (F64(patches * 400) / F64(store.rewrites)).to_fixed(1)
  Console.print("{name}: {elapsed.ms()} ms, {store.rewrites} rewrites, {average} updates for each")
  if store.rewrites * 40 > patches * 400 { panic("too many rewrites") }
  check_every_block(Store.open(), versions)
}

// Gives tile 2 to every `stride`th block of a disk that's full of tile 1, with and without cuts.
fn run_cuts(full: SimulatedDisk, count: Size, stride: Size) {
  revision = List.filled_by(count, at => Update { block: at * stride, contents: tile(2) })
  all_old = List.filled(61_184, 1)
  var all_new = copy all_old
  for update in revision { all_new[update.block] = 2 }

  var uncut = copy full
  with Drive = edit uncut { Store.open().revise(revision) }
  sectors = uncut.sectors_written - full.sectors_written
  with Drive = edit uncut { check_every_block(Store.open(), all_new) }

  // The rewrites come first, then nine sectors for each block, and then the one that lands them.
  logging = sectors - 1 - count * 9
  in_rewrites = List.filled_by(8, at => 1 + at * logging / 8 + at * 500)
  for cut in in_rewrites + [logging - 1, logging, logging + count * 4, sectors - 2, sectors - 1] {
    var disk = copy full
    disk.cut_power_after(cut)
    var store = with Drive = edit disk { Store.open() }
    with Drive = edit disk { store.revise(revision) } catch PowerLost(_) {}
    if disk.has_power() { panic("the cut after {cut} sectors never came") }

    disk.restore_power()
    versions = if cut == sectors - 1 { all_new } else { all_old }
    with Drive = edit disk {
      check_every_block(store, versions)
      check_every_block(Store.open(), versions)
    }
  }
}

fn main() {
  for as_revisions in [false, true] {
    with Drive = SimulatedDisk(quarter_gigabyte) { run_patches(as_revisions) }
  }

  var full = SimulatedDisk(quarter_gigabyte)
  limit = with Drive = edit full {
    var store = Store.format()
    for block in 0..store.blocks() { store.write(block, tile(1)) }
    store.revision_limit()
  }

  run_cuts(full, 3000, 20)
  run_cuts(full, limit, 16)
}
