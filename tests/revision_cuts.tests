// Revisions and single writes on small disks, among power cuts. The store is compared with a plain
// list of each block's version, using only what a user sees.

import random
import ../drive { Drive, Geometry, PowerLost }
import ../shingle { Refusal, Store, Update }
import ../simulator { SimulatedDisk, Tear }
import ../src/fixtures {
  format_the_old_way, random_small_disk, random_tear, tears, tile, tiny, tiny_block_size,
}

type Call = write(Int) | revise(List<Int>)

// A disk, and what should be on it. Copying one lets a test try several futures.
type Chart {
  disk: SimulatedDisk,
  block_size: Size,
  limit: Size,
  versions: List<Int>,
  last_version: Int = 0,

  // What an interrupted call would have left, until an opening shows whether it did.
  if_landed: List<Int>? = none,
}

fn Chart.new(shape: Geometry, block_size: Size, is_old: Bool = false) -> Chart {
  var disk = SimulatedDisk(shape)
  store = with Drive = edit disk {
    if is_old { format_the_old_way(block_size) } else { _ = Store.format(block_size) }
    Store.open()
  }

  versions = List.filled(store.blocks(), 0)
  Chart { disk, block_size, limit: store.revision_limit(), versions }
}

fn Chart.shows(edit self, store: Store, versions: [Int]) -> Bool {
  found = with Drive = edit @disk { List.filled_by(store.blocks(), block => store.read(block)) }
  found == versions.map(version => tile(version, @block_size))
}

// Whichever way an interrupted call went, the disk is held to that from now on.
fn Chart.open(edit self) -> Store {
  store = with Drive = edit @disk { Store.open() }
  if @if_landed.take() is some(landed) and @shows(store, landed) { @versions = landed }
  expect @shows(store, @versions)
  expect store.revision_limit() == @limit
  store
}

fn Chart.call(edit self, edit store: Store, call: Call) {
  var landed = copy @versions, revision = List<Update>()
  for block in match call {
    :write(block) => [block]
    :revise(blocks) => blocks
  } {
    @last_version += 1
    landed[block] = @last_version
    revision.push(Update { block, contents: tile(@last_version, @block_size) })
  }

  @if_landed = landed
  with Drive = edit @disk {
    if call is :write(block) {
      store.write(block, revision[0].contents)
    } else {
      store.revise(revision)
    }
  }

  (@versions, @if_landed) = (landed, none)
}

// Opens the store and makes these calls.
fn Chart.run(edit self, calls: [Call]) {
  var store = @open()
  for call in calls { @call(edit store, call) }
  expect @shows(store, @versions)
}

// The same with a power cut on its way. Returns whether the cut came first.
fn Chart.is_cut(edit self, calls: [Call], cut: Size, tear: Tear) -> Bool {
  @disk.cut_power_after(cut, tear)
  @run(calls) catch PowerLost(_) {}
  was_cut = not @disk.has_power()
  @disk.restore_power()
  was_cut
}

// Its revisions replace blocks in the log and in bands, repeat blocks, fill the whole log, and
// rewrite none, one and several bands.
const workload: List<Call> = [
  :revise([9, 0]),
  :write(0),
  :revise([0, 9, 0]),
  :write(4),
  :revise([8, 5, 1, 8, 4]),
  :write(1),
  :revise([11]),
]

const aftermath: List<Call> = [:write(7), :revise([3, 8]), :write(2), :write(10), :write(6)]

test "the power can fail at any sector of a revision, and again at any sector of its recovery" {
  set_time_limit(120s)
  (tear, second_tear) = (each(tears), each(tears))
  fresh = Chart(tiny, tiny_block_size, is_old: each(false, true))
  var cut = 0
  loop {
    var crashed = copy fresh
    if not crashed.is_cut(workload, cut, tear) { break }
    for second_cut in 0..tiny.sectors() {
      var chart = copy crashed
      was_cut = chart.is_cut([], second_cut, second_tear)

      // Damage that recovery hid would come to light as slots and the spare are reused.
      chart.run(aftermath)
      chart.run([])
      if not was_cut { break }
    }

    cut += 1
  }

  expect cut > 120
}

// Each tear changes only the start of a marker, so a later one can change it back.
test "no tear brings back a marker that an earlier one spoiled" {
  set_time_limit(120s)
  tear = Tear.prefix(each(1, 16))
  next: Call = each(Call.revise([0, 9]), :write(9))
  fresh = Chart(tiny, tiny_block_size)
  for cut in 1..10 {
    var crashed = copy fresh
    expect crashed.is_cut([:revise([0, 9])], cut, tear)
    for second_cut in 0..5 {
      var reopened = copy crashed
      _ = reopened.is_cut([], second_cut, tear)
      reopened.run([])
      for third_cut in 1..10 {
        var chart = copy reopened
        _ = chart.is_cut([next], third_cut, tear)
        chart.run([])
      }
    }
  }
}

// Makes these calls, and cuts the power this many sectors into the last. Returns the interrupted
// Store with the power back, or none if that call finished first.
fn Chart.interrupt(edit self, calls: [Call], cut: Size, tear: Tear) -> Store? {
  var store = @open()
  for at, call in calls {
    if at == calls.size - 1 { @disk.cut_power_after(cut, tear) }
    @call(edit store, call) catch PowerLost(_) {
      for block in 0..store.blocks() {
        with Drive = edit @disk { expect store.read(block) fails PowerLost {} }
      }

      @disk.restore_power()
      return store
    }
  }

  @disk.restore_power()
  none
}

// The interrupted Store shows these versions for as long as it reads, and so does the next one,
// however its opening is cut. An old disk's Store is never out of date, so it reads throughout.
fn Chart.expect_to_stay(take self, interrupted: Store, versions: [Int], tear: Tear) {
  (@versions, @if_landed) = (versions, none)
  written = @disk.sectors_written
  expect @shows(interrupted, versions) and @disk.sectors_written == written
  for cut in 0..@disk.shape.sectors() {
    var chart = copy self
    was_cut = chart.is_cut([], cut, tear)
    is_right = chart.shows(interrupted, versions) catch Refusal(reason) { reason == :out_of_date }
    expect is_right
    chart.run([])
    if not was_cut { break }
  }
}

test "an interrupted Store reads the old tiles, unless its call landed in its last sector" {
  set_time_limit(120s)
  (tear, second_tear) = (each(tears), each(tears))
  fresh = Chart(tiny, tiny_block_size, is_old: each(false, true))
  all_calls = workload + aftermath
  for at, call in all_calls {
    calls = all_calls[..at + 1]
    lands = if call is :write(_) { tear == :prefix(512) } else { tear != :prefix(0) }
    for cut in 0..tiny.sectors() * 3 {
      var chart = copy fresh, later = copy fresh
      store = chart.interrupt(calls, cut, tear) else break
      is_last_sector = later.interrupt(calls, cut + 1, tear) is none
      versions = if is_last_sector and lands { later.versions } else { chart.versions }
      chart.expect_to_stay(store, versions, second_tear)
    }
  }
}

fn Chart.random_call(self, edit rng: random.Rng) -> Call {
  if rng.chance(0.4) { return :write(rng.below(@versions.size)) }
  blocks = List.filled_by(rng.between(0, @limit), _ => rng.below(@versions.size))
  :revise(blocks + blocks.filter(_ => rng.chance(0.3)))
}

test "revisions land wholly or not at all on a disk of any shape" (seed: u64, is_old: Bool) {
  var rng = random.new(seed)
  (shape, block_size) = random_small_disk(edit rng, is_old)
  var chart = Chart(shape, block_size, is_old)
  expect 1 <= chart.limit <= chart.versions.size
  for _ in 0..30 {
    calls = List.filled_by(rng.below(6), _ => chart.random_call(edit rng))
    cut = rng.below(if rng.chance(0.5) { 8 } else { 120 })
    tear = if rng.chance(0.4) { Tear.prefix(rng.between(1, 17)) } else { random_tear(edit rng) }
    _ = chart.is_cut(calls, cut, tear)
  }

  chart.run([:revise(List.filled_by(chart.limit, block => block))])
  chart.run([])
}

test "an interrupted Store reads what the next opening finds, on a disk of any shape" (
  seed: u64,
  is_old: Bool,
) {
  var rng = random.new(seed)
  (shape, block_size) = random_small_disk(edit rng, is_old)
  var chart = Chart(shape, block_size, is_old)
  for _ in 0..20 {
    calls = List.filled_by(rng.between(1, 5), _ => chart.random_call(edit rng))
    cut = rng.below(if rng.chance(0.5) { 8 } else { 60 })
    store = chart.interrupt(calls, cut, random_tear(edit rng)) else continue
    if chart.if_landed.take() is some(landed) and chart.shows(store, landed) {
      chart.versions = landed
    }

    expect chart.shows(store, chart.versions)
    chart.run([])
  }
}
