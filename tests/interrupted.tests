// What an interrupted Store can still do on the standard disk, using only what a user sees.

import ../drive { Drive, PowerLost, quarter_gigabyte }
import ../shingle { Store }
import ../simulator { SimulatedDisk, Tear }
import ../src/fixtures { filled }
import ./tiles { first_blocks, holds, revision_of }

with Drive = SimulatedDisk(quarter_gigabyte)

fn with_two_tiles() -> Store {
  var store = Store.format()
  store.write(7, filled(1))
  store.write(300, filled(2))
  store
}

test "an interrupted Store reads its blocks as they were, once the power is back" {
  var a = with_two_tiles()
  Drive.cut_power_after(3)
  expect a.write(7, filled(3)) fails PowerLost {}
  expect a.read(300) fails PowerLost {}
  Drive.restore_power()
  expect holds(a, [7], 1) and holds(a, [300], 2) and holds(a, [8], 0)
}

test "an interrupted Store refuses writes and revisions as that, whatever else is wrong" {
  var a = with_two_tiles()
  Drive.cut_power_after(3)
  expect a.write(7, filled(3)) fails PowerLost {}
  Drive.restore_power()
  written = Drive.sectors_written
  expect a.write(9, filled(4)) fails :needs_recovery
  expect a.write(-1, filled(4)) fails :needs_recovery
  expect a.write(9, []) fails :needs_recovery
  expect a.revise(revision_of([9], 4)) fails :needs_recovery
  expect a.revise([]) fails :needs_recovery
  expect Drive.sectors_written == written
  expect holds(a, [7], 1) and holds(a, [9], 0)
}

test "an interrupted Store's read gets the usual refusals, in the usual order" {
  var a = with_two_tiles()
  Drive.cut_power_after(3)
  expect a.write(7, filled(3)) fails PowerLost {}
  var short = List.filled(100, u8(0))
  for step in 0..3 {
    if step == 1 { Drive.restore_power() }
    if step == 2 { _ = Store.open() }
    expect a.read(61_184) fails :no_such_block(61_184)
    expect a.read_into(61_184, edit short) fails :no_such_block(61_184)
    expect a.read_into(7, edit short) fails :wrong_size(100)
  }
}

test "an interrupted Store can't read once another has opened or formatted its disk" {
  var a = with_two_tiles()
  Drive.cut_power_after(3)
  expect a.write(7, filled(3)) fails PowerLost {}
  Drive.restore_power()
  is_format = each(false, true)
  var b = if is_format { Store.format() } else { Store.open() }
  expect a.read(300) fails :out_of_date
  expect a.write(9, filled(4)) fails :needs_recovery

  expect holds(b, [7], if is_format { 0 } else { 1 })
  b.write(7, filled(4))
  expect holds(b, [7], 4)
}

test "a Store whose revision was interrupted reads none of it" {
  var store = Store.format()
  for block in [5, 300, 600] { store.write(block, filled(1)) }
  Drive.cut_power_after(15)
  expect store.revise(revision_of([5, 300, 600], 2)) fails PowerLost {}
  Drive.restore_power()
  expect holds(store, [5, 300, 600], 1)
}

test "an interrupted Store reads blocks in the log and in bands, and rewrites none" {
  var store = Store.format()
  for block in 0..20_000 { store.write(block, filled(1)) }
  rewrites = store.rewrites
  Drive.cut_power_after(3)
  expect store.write(0, filled(2)) fails PowerLost {}
  Drive.restore_power()
  expect holds(store, first_blocks(20_000), 1) and holds(store, [20_000], 0)
  expect store.rewrites == rewrites
}

// The even blocks are in the log, and the odd ones are only in their bands.
test "an interrupted Store reads a band that it was halfway through rewriting" {
  var store = Store.format()
  for block in 0..3613 { store.write(block * 2, filled(1)) }

  // The spare takes 2,048 sectors, and its marker is written before and after them.
  Drive.cut_power_after(3000)
  expect store.write(20_000, filled(2)) fails PowerLost {}
  for block in 0..3613 { expect store.read(block * 2) fails PowerLost {} }

  Drive.restore_power()
  for block in 0..3613 {
    expect holds(store, [block * 2], 1) and holds(store, [block * 2 + 1], 0)
  }

  expect holds(store, [20_000], 0) and store.rewrites == 0

  _ = Store.open()
  for block in 0..3613 { expect store.read(block * 2) fails :out_of_date }
}

test "a write that's cut in its last sector reads as the next opening will find it" {
  (tear, byte) = each((Tear.noise, u8(1)), (Tear.prefix(511), u8(1)), (Tear.prefix(512), u8(3)))
  var a = with_two_tiles()
  Drive.cut_power_after(8, tear)
  expect a.write(7, filled(3)) fails PowerLost {}
  Drive.restore_power()
  expect holds(a, [7], byte) and holds(a, [300], 2)
  expect holds(Store.open(), [7], byte)
}

test "a revision that's cut in its last sector reads as the next opening will find it" {
  (tear, byte) = each((Tear.prefix(0), u8(1)), (Tear.prefix(1), u8(2)), (Tear.noise, u8(2)))
  var a = Store.format()
  for block in [5, 6, 300, 600] { a.write(block, filled(1)) }
  Drive.cut_power_after(29, tear)
  expect a.revise(revision_of([5, 300, 600], 2)) fails PowerLost {}
  Drive.restore_power()
  expect holds(a, [5, 300, 600], byte) and holds(a, [6], 1)
  expect holds(Store.open(), [5, 300, 600], byte)
}
