// Revisions on the standard disk, using only what a user sees.

import ../drive { Drive, PowerLost, quarter_gigabyte }
import ../shingle { Refusal, Store, Update }
import ../simulator { SimulatedDisk }
import ../src/fixtures { filled, format_the_old_way, tears }
import ./tiles { first_blocks, holds, revision_of }

with Drive = SimulatedDisk(quarter_gigabyte)

fn update(block: Int, byte: u8) -> Update { Update { block, contents: filled(byte) } }

fn too_short(block: Int) -> Update { Update { block, contents: List.filled(100, u8(1)) } }

test "a revision's blocks come in any order, and a block's last contents win" {
  var store = Store.format()
  store.revise([update(61_183, 3), update(7, 1), update(300, 2), update(7, 4)])
  expect store.rewrites == 0
  for _ in 0..2 {
    expect holds(store, [7], 4) and holds(store, [300], 2) and holds(store, [61_183], 3)
    expect holds(store, [8], 0)
    store = Store.open()
  }

  written = Drive.sectors_written
  store.revise([])
  expect Drive.sectors_written == written
}

test "a revision is refused for its first bad entry, or else for having too many blocks" {
  var store = Store.format()
  written = Drive.sectors_written
  expect store.revise([update(7, 1), update(61_184, 2), too_short(9)]) fails :no_such_block(61_184)
  expect store.revise([update(7, 1), too_short(9), update(61_184, 2)]) fails :wrong_size(100)
  expect store.revise([too_short(7), update(7, 1)]) fails :wrong_size(100)
  expect store.revise([too_short(-1)]) fails :no_such_block(-1)

  expect store.revision_limit() == 3613
  var revision = revision_of(first_blocks(3614), 1)
  expect store.revise(revision) fails :too_many_blocks(3613)
  expect store.revise(revision + [too_short(9)]) fails :wrong_size(100)
  expect Drive.sectors_written == written and holds(store, [7], 0)

  revision[3613] = update(0, 2)
  store.revise(revision)
  expect holds(store, [0], 2) and holds(store, [1, 3612], 1) and holds(store, [3613], 0)
  expect store.rewrites == 0 and store.revision_limit() == 3613
}

expect "{Refusal.too_many_blocks(3613)}" == "the most blocks that a revision can hold is 3613"

test "a Store that's out of date is told so only if its revision is otherwise good" {
  var a = Store.format()
  _ = Store.open()
  written = Drive.sectors_written
  expect a.revise([update(7, 1)]) fails :out_of_date
  expect a.revise([]) fails :out_of_date
  expect a.revise([update(-1, 1)]) fails :no_such_block(-1)
  expect a.revise(revision_of(first_blocks(3614), 1)) fails :too_many_blocks(3613)
  expect Drive.sectors_written == written
}

test "a Store whose revision was interrupted refuses every revision as that" {
  var store = Store.format()
  Drive.cut_power_after(5)
  expect store.revise([update(7, 1)]) fails PowerLost {}
  Drive.restore_power()
  _ = Store.open()

  written = Drive.sectors_written
  expect store.revise([]) fails :needs_recovery
  expect store.revise([update(-1, 1)]) fails :needs_recovery
  expect store.revise(revision_of(first_blocks(3614), 1)) fails :needs_recovery
  expect Drive.sectors_written == written
}

test "a revision rewrites bands only until the log has room for it" {
  var store = Store.format()
  store.revise(revision_of(first_blocks(3584), 1))  // That's 14 whole bands, and leaves 29 slots.
  store.revise(revision_of(first_blocks(29), 2))
  expect store.rewrites == 0

  store.revise(revision_of(first_blocks(29 + 2 * 256), 3))
  expect store.rewrites == 2
  store.revise(revision_of(first_blocks(3613), 4))
  expect holds(Store.open(), first_blocks(3613), 4)
}

test "single writes replace some of a revision's blocks, and the rest stay" {
  set_time_limit(120s)
  var store = Store.format()
  store.revise(revision_of([5, 300, 600], 1))
  for block in [5, 600] { store.write(block, filled(2)) }
  for block in 1000..=21_000 {
    if block < 1005 or block % 500 == 0 {
      store = Store.open()
      expect holds(store, [5, 600], 2) and holds(store, [300], 1)
    }

    if block < 21_000 { store.write(block, filled(3)) }
  }
}

// Cuts a revision of three blocks at each of its sectors, and then two openings. What the
// interrupted Store reads has to outlast a write, a revision and many rewrites.
fn expect_a_final_outcome(take disk: SimulatedDisk) {
  patch: List<Int> = [5, 300, 600]
  with Drive = edit disk {
    var store = Store.open()
    for block in patch { store.write(block, filled(1)) }
  }

  for cut in 0..30 {
    with Drive = copy disk {
      var store = Store.open()
      Drive.cut_power_after(cut, tears[cut % 4])
      expect store.revise(revision_of(patch, 2)) fails PowerLost {}
      Drive.restore_power()
      found: u8 = if cut == 29 { 2 } else { 1 }  // Tearing its last sector lands it.
      expect holds(store, patch, found)
      expect store.write(5, filled(3)) fails :needs_recovery
      expect store.revise([]) fails :needs_recovery
      for sectors in [cut % 5, cut % 3] {
        Drive.cut_power_after(sectors, tears[(cut + sectors) % 4])
        _ = Store.open() catch PowerLost(_) {}
        Drive.restore_power()
      }

      store = Store.open()
      expect holds(store, patch, found)
      for step in 0..3 {
        match step {
          0 => store.write(9, filled(3))
          1 => store.revise(revision_of([6, 301], 3))
          else => for block in 1000..21_000 { store.write(block, filled(3)) }
        }

        store = Store.open()
        expect holds(store, patch, found)
      }
    }
  }
}

test "an interrupted revision is all old or all new, and stays that way" {
  set_time_limit(300s)
  var disk = SimulatedDisk(quarter_gigabyte)
  with Drive = edit disk { _ = Store.format() }
  expect_a_final_outcome(disk)
}

// Writes 20,000 blocks, and goes on until the power fails halfway through a band. Single writes
// leave the very bytes that they did before there were revisions.
fn left_in_a_rewrite(is_old: Bool) -> SimulatedDisk {
  var disk = SimulatedDisk(quarter_gigabyte), acknowledged = 0
  with Drive = edit disk {
    if is_old { format_the_old_way(4096) } else { _ = Store.format() }
    var store = Store.open()
    for block in 0..store.blocks() {
      if block >= 20_000 { Drive.cut_power_after(3000) }  // Only a rewrite writes that many.
      store.write(block, filled(4)) catch PowerLost(_) { break }
      acknowledged += 1
    }

    Drive.restore_power()
    expect 20_000 <= acknowledged < 20_256 and holds(Store.open(), first_blocks(acknowledged), 4)
  }

  disk
}

test "a disk from before revisions takes them, though it was left in a rewrite" {
  set_time_limit(300s)
  expect_a_final_outcome(left_in_a_rewrite(is_old: false))
}

test "an old disk takes revisions, though it was left in a rewrite" {
  set_time_limit(300s)
  expect_a_final_outcome(left_in_a_rewrite(is_old: true))
}
