// Short stories that follow a Store through several failures, with the very messages and counts
// that a user sees. To turn the power off, they cut a direct write so that it changes nothing.

import ../drive { Drive, Geometry, PowerLost, quarter_gigabyte }
import ../shingle { Store, Update }
import ../simulator { SimulatedDisk }
import ../src/fixtures { every_sector, filled, format_the_old_way }
import ./tiles { first_blocks, holds, revision_of }

with Drive = SimulatedDisk(quarter_gigabyte)

fn with_one_tile() -> Store {
  var store = Store.format()
  store.write(7, filled(1))
  store
}

// Each of these returns the message that its call fails with, if it does.

fn complaint_of_write(edit store: Store, block: Int, contents: [u8]) -> Text? {
  store.write(block, contents) catch e { return "{e}" }
  none
}

fn complaint_of_revision(edit store: Store, revision: [Update]) -> Text? {
  store.revise(revision) catch e { return "{e}" }
  none
}

fn complaint_of_opening() -> Text? {
  _ = Store.open() catch e { return "{e}" }
  none
}

fn complaint_of_format(block_size: Int) -> Text? {
  _ = Store.format(block_size) catch e { return "{e}" }
  none
}

test "a refusal with the power off doesn't interrupt a Store" {
  var a = with_one_tile()
  Drive.cut_power_after(0, :prefix(0))
  expect Drive.write(0, filled(0)) fails PowerLost {}
  expect complaint_of_write(edit a, 61_184, filled(2)) == "there is no block 61184"
  expect complaint_of_write(edit a, 9, filled(2)[..100]) == "100 bytes isn't the size of a block"
  expect a.revise(revision_of(first_blocks(3614), 2)) fails :too_many_blocks(3613)

  Drive.restore_power()
  a.write(9, filled(2))
  expect a.read(9) == filled(2)
}

test "an empty revision with the power off interrupts a Store" {
  var a = with_one_tile()
  Drive.cut_power_after(0, :prefix(0))
  expect Drive.write(0, filled(0)) fails PowerLost {}
  expect complaint_of_revision(edit a, []) == "the disk has lost power"

  Drive.restore_power()
  expect complaint_of_write(edit a, 9, filled(2))
    == "a write was interrupted, so the store has to be opened again"
  expect a.read(7) == filled(1) and a.read(9) == filled(0)
}

test "being out of date doesn't interrupt a Store, but the power still can" {
  var a = with_one_tile()
  var b = Store.open()
  out_of_date = "this store is out of date, since another has opened or formatted its disk"
  expect complaint_of_write(edit a, 9, filled(2)) == out_of_date
  expect complaint_of_revision(edit a, revision_of([9], 2)) == out_of_date
  expect complaint_of_write(edit a, 9, filled(2)) == out_of_date

  Drive.cut_power_after(0, :prefix(0))
  expect Drive.write(0, filled(0)) fails PowerLost {}
  expect a.write(9, filled(2)) fails PowerLost {}
  Drive.restore_power()
  expect a.write(9, filled(2)) fails :needs_recovery
  expect a.read(7) fails :out_of_date

  b.write(9, filled(3))
  expect b.read(9) == filled(3)
}

test "a revision that's cut in its second rewrite counts the first, and changes no block" {
  var store = Store.format()
  store.revise(revision_of(first_blocks(3584), 1))
  Drive.cut_power_after(7000)
  expect store.revise(revision_of(first_blocks(541), 2)) fails PowerLost {}
  Drive.restore_power()

  blocks = first_blocks(store.blocks())
  for rewrites in [1, 0] {
    expect store.rewrites == rewrites
    expect holds(store, blocks[..3584], 1) and holds(store, blocks[3584..], 0)
    store = Store.open()
  }
}

test "a revision that lands by a tear costs the next opening a wipe" {
  var a = Store.format()
  Drive.cut_power_after(29, :noise)
  expect a.revise(revision_of([5, 300, 600], 2)) fails PowerLost {}
  Drive.restore_power()

  for sectors in [3, 1] {
    written = Drive.sectors_written
    store = Store.open()
    expect Drive.sectors_written == written + sectors
    expect holds(store, [5, 300, 600], 2)
  }
}

test "an opening that finds a corrupt marker has already put the earlier Store out of date" {
  a = with_one_tile()
  Drive.write(204, filled(0x55)[..512])
  expect complaint_of_opening() == "the store's records are corrupt at sector 204"
  expect a.read(7) fails :out_of_date
}

const smallest_old: Geometry = Geometry {
  unshingled_sectors: 5,
  bands: 2,
  tracks_per_band: 1,
  sectors_per_track: 1,
  overlap: 1,
}

test "the smallest old disk works, but can't be formatted again" {
  with Drive = SimulatedDisk(smallest_old) {
    format_the_old_way(512)
    var store = Store.open()
    expect store.blocks() == 1 and store.revision_limit() == 1
    store.write(0, filled(1)[..512])
    store.revise(revision_of([0], 2, size: 512))
    expect store.rewrites == 1

    before = every_sector()
    Drive.cut_power_after(0)  // So any write would fail with another message.
    expect complaint_of_format(512) == "the unshingled region has no room to log a block"
    expect every_sector() == before and store.read(0) == filled(2)[..512]
  }
}

test "blocks as large as a band leave room for a revision of fifteen" {
  size = 1_048_576
  var store = Store.format(size)
  expect store.blocks() == 239 and store.revision_limit() == 15
  expect store.revise(revision_of(first_blocks(16), 1, size)) fails :too_many_blocks(15)
  store.revise(revision_of(first_blocks(15), 1, size))
  expect store.rewrites == 0
  store.write(238, List.filled(size, u8(2)))
  expect store.rewrites == 1

  store = Store.open()
  expect holds(store, first_blocks(15), 1) and holds(store, [238], 2)
  expect holds(store, first_blocks(238)[15..], 0)
}
