// The harness for tests of power cuts. It compares a store with a plain list of each block's
// version, using only what a user sees.

import ../drive { Drive, Geometry, PowerLost }
import ../shingle { Store, Update }
import ../simulator { SimulatedDisk, Tear }
import ../src/fixtures { format_the_old_way, tile }

pub type Call = write(Int) | revise(List<Int>)

// What should be on the disk that `Drive` leads to.
pub data Ledger {
  block_size: Size,
  revision_limit: Size,
  versions: List<Int>,
  last_version: Int = 0,

  // What an interrupted call would have left, until a Store shows whether it did.
  if_landed: List<Int>? = none,
}

// Formats the disk.
pub fn Ledger.new(block_size: Size, is_old: Bool) -> Ledger {
  if is_old { format_the_old_way(block_size) }
  store = if is_old { Store.open() } else { Store.format(block_size) }
  shape = Drive.geometry()
  blocks = (shape.bands - 1) * (shape.band_sectors() / (block_size / 512))
  Ledger { block_size, revision_limit: store.revision_limit(), versions: List.filled(blocks, 0) }
}

// Makes the call, and gives each of its entries a version that no tile has had.
pub fn Ledger.call(edit self, edit store: Store, call: Call) {
  var landed = copy @versions, revision = List<Update>()
  for block in match call {
    :write(block) => [block]
    :revise(blocks) => blocks
  } {
    @last_version += 1
    landed[block] = @last_version
    revision.push(Update { block, contents: tile(@last_version, @block_size) })
  }

  @if_landed = landed
  if call is :write(block) {
    store.write(block, revision[0].contents)
  } else {
    store.revise(revision)
  }

  (@versions, @if_landed) = (landed, none)
}

fn Ledger.tiles(self, versions: [Int]) -> List<List<u8>> {
  versions.map(version => tile(version, @block_size))
}

// Reads every block. An interrupted call may have left its blocks all old or all new, but whichever
// it is, the disk is held to that from now on.
pub fn Ledger.check(edit self, store: Store) {
  found = List.filled_by(store.blocks(), block => store.read(block))
  if @if_landed.take() is some(landed) and found == @tiles(landed) { @versions = landed }
  expect found == @tiles(@versions)
  expect store.revision_limit() == @revision_limit
}

// A simulated disk and its ledger. Copying one lets a test try several futures.
pub data Survey { disk: SimulatedDisk, ledger: Ledger }

pub fn Survey.new(shape: Geometry, block_size: Size, is_old: Bool = false) -> Survey {
  var disk = SimulatedDisk(shape)
  ledger = with Drive = edit disk { Ledger(block_size, is_old) }
  Survey { disk, ledger }
}

pub fn Survey.check(edit self, store: Store) {
  with Drive = edit @disk { @ledger.check(store) }
}

pub fn Survey.open(edit self) -> Store {
  store = with Drive = edit @disk { Store.open() }
  @check(store)
  store
}

// Opens the store and makes these calls. It checks every block before and after them.
pub fn Survey.run(edit self, calls: [Call]) {
  var store = @open()
  for call in calls {
    with Drive = edit @disk { @ledger.call(edit store, call) }
  }

  @check(store)
}

// The same with a power cut on its way. Returns whether the cut came first, with the power back.
pub fn Survey.is_cut(edit self, calls: [Call], cut: Size, tear: Tear = :noise) -> Bool {
  @disk.cut_power_after(cut, tear)
  @run(calls) catch PowerLost(_) {
    expect not @disk.has_power()
    @disk.restore_power()
    return true
  }

  expect @disk.has_power()
  @disk.restore_power()
  false
}
