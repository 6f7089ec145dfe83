// Revisions and single writes on small disks, among power cuts.

import random
import ../drive { Drive, Geometry, PowerLost }
import ../shingle { Refusal, Store }
import ../simulator { Tear }
import ../src/fixtures { random_small_disk, random_tear, tears, tiny, tiny_block_size }
import ./survey { Call, Survey }

// A first opening fills the second owner marker, so the tears here fall on a whole one.
fn opened_once(shape: Geometry, block_size: Size, is_old: Bool = false) -> Survey {
  var survey = Survey(shape, block_size, is_old)
  survey.run([])
  survey
}

// Its revisions replace blocks in the log and in bands, repeat blocks, fill the whole log, and
// rewrite none, one and several bands.
const workload: List<Call> = [
  :revise([9, 0]),
  :write(0),
  :revise([0, 9, 0]),
  :write(4),
  :revise([8, 5, 1, 8, 4]),
  :write(1),
  :revise([11]),
]

const aftermath: List<Call> = [:write(7), :revise([3, 8]), :write(2), :write(10), :write(6)]

test "the power can fail at any sector of a revision, and again at any sector of its recovery" {
  set_time_limit(120s)
  (tear, second_tear) = (each(tears), each(tears))
  fresh = opened_once(tiny, tiny_block_size, is_old: each(false, true))
  var cut = 0
  loop {
    var crashed = copy fresh
    if not crashed.is_cut(workload, cut, tear) { break }
    for second_cut in 0..tiny.sectors() {
      var survey = copy crashed
      was_cut = survey.is_cut([], second_cut, second_tear)

      // Damage that recovery hid would come to light as slots and the spare are reused.
      survey.run(aftermath)
      survey.run([])
      if not was_cut { break }
    }

    cut += 1
  }

  expect cut > 120
}

// Each tear changes only the start of a marker, so a later one can change it back.
test "no tear brings back a marker that an earlier one spoiled" {
  set_time_limit(120s)
  tear = Tear.prefix(each(1, 16))
  next: Call = each(Call.revise([0, 9]), :write(9))
  fresh = opened_once(tiny, tiny_block_size)
  for cut in 1..10 {
    var crashed = copy fresh
    expect crashed.is_cut([:revise([0, 9])], cut, tear)
    for second_cut in 0..5 {
      var reopened = copy crashed
      _ = reopened.is_cut([], second_cut, tear)
      reopened.run([])
      for third_cut in 1..10 {
        var survey = copy reopened
        _ = survey.is_cut([next], third_cut, tear)
        survey.run([])
      }
    }
  }
}

// Makes these calls, and cuts the power this many sectors into the last. Returns the interrupted
// Store with the power back, or none if that call finished first.
fn Survey.interrupt(edit self, calls: [Call], cut: Size, tear: Tear) -> Store? {
  var store = @open()
  for at, call in calls {
    if at == calls.size - 1 { @disk.cut_power_after(cut, tear) }
    with Drive = edit @disk { @ledger.call(edit store, call) } catch PowerLost(_) {
      for block in 0..store.blocks() {
        with Drive = edit @disk { expect store.read(block) fails PowerLost {} }
      }

      @disk.restore_power()
      return store
    }
  }

  @disk.restore_power()
  none
}

// The interrupted Store shows these versions for as long as it reads, and so does the next one,
// however its opening is cut. An old disk's Store is never out of date, so it reads throughout.
fn Survey.expect_to_stay(take self, interrupted: Store, versions: [Int], tear: Tear) {
  (@ledger.versions, @ledger.if_landed) = (versions, none)
  written = @disk.sectors_written
  @check(interrupted)
  expect @disk.sectors_written == written
  for cut in 0..@disk.shape.sectors() {
    var survey = copy self
    was_cut = survey.is_cut([], cut, tear)
    survey.check(interrupted) catch Refusal(reason) { expect reason == :out_of_date }
    survey.run([])
    if not was_cut { break }
  }
}

test "an interrupted Store reads the old tiles, unless its call landed in its last sector" {
  set_time_limit(120s)
  (tear, second_tear) = (each(tears), each(tears))
  fresh = opened_once(tiny, tiny_block_size, is_old: each(false, true))
  all_calls = workload + aftermath
  for at, call in all_calls {
    calls = all_calls[..at + 1]
    lands = if call is :write(_) { tear == :prefix(512) } else { tear != :prefix(0) }
    for cut in 0..tiny.sectors() * 3 {
      var survey = copy fresh, later = copy fresh
      store = survey.interrupt(calls, cut, tear) else break
      is_last_sector = later.interrupt(calls, cut + 1, tear) is none
      versions = if is_last_sector and lands {
        later.ledger.versions
      } else {
        survey.ledger.versions
      }

      survey.expect_to_stay(store, versions, second_tear)
    }
  }
}

fn Survey.random_call(self, edit rng: random.Rng) -> Call {
  if rng.chance(0.4) { return :write(rng.below(@ledger.versions.size)) }
  blocks =
    List.filled_by(rng.between(0, @ledger.revision_limit), _ => rng.below(@ledger.versions.size))
  :revise(blocks + blocks.filter(_ => rng.chance(0.3)))
}

test "revisions land wholly or not at all on a disk of any shape" (seed: u64, is_old: Bool) {
  var rng = random.new(seed)
  (shape, block_size) = random_small_disk(edit rng, is_old)
  var survey = opened_once(shape, block_size, is_old)
  expect 1 <= survey.ledger.revision_limit <= survey.ledger.versions.size
  for _ in 0..30 {
    calls = List.filled_by(rng.below(6), _ => survey.random_call(edit rng))
    cut = rng.below(if rng.chance(0.5) { 8 } else { 120 })
    tear = if rng.chance(0.4) { Tear.prefix(rng.between(1, 17)) } else { random_tear(edit rng) }
    _ = survey.is_cut(calls, cut, tear)
  }

  survey.run([:revise(List.filled_by(survey.ledger.revision_limit, block => block))])
  survey.run([])
}

test "an interrupted Store reads what the next opening finds, on a disk of any shape" (
  seed: u64,
  is_old: Bool,
) {
  var rng = random.new(seed)
  (shape, block_size) = random_small_disk(edit rng, is_old)
  var survey = opened_once(shape, block_size, is_old)
  for _ in 0..20 {
    calls = List.filled_by(rng.between(1, 5), _ => survey.random_call(edit rng))
    cut = rng.below(if rng.chance(0.5) { 8 } else { 60 })
    store = survey.interrupt(calls, cut, random_tear(edit rng)) else continue
    survey.check(store)
    survey.run([])
  }
}
