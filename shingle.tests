import ./simulator { SimulatedDisk }
import ./src/fixtures { tile, tiny, tiny_block_size }

with Drive = SimulatedDisk(tiny)

test "a read returns the latest write, and other blocks stay zeros" {
  var store = Store.format(tiny_block_size)
  store.write(5, tile(1))
  store.write(5, tile(2))
  expect store.blocks() == 12
  for block in 0..12 {
    expect store.read(block) == tile(if block == 5 { 2 } else { 0 })
  }
}

test "a full log costs one rewrite, which clears all of that band's updates" {
  var store = Store.format(tiny_block_size)
  for block in [4, 5, 7, 0] { store.write(block, tile(block + 1)) }
  expect store.rewrites == 0

  for block in [8, 9, 1] { store.write(block, tile(block + 1)) }
  expect store.rewrites == 1 and store.log.backlogs[1].entries.is_empty()
  for block, version in [1, 2, 0, 0, 5, 6, 0, 8, 9, 10, 0, 0] {
    expect store.read(block) == tile(version)
  }
}

test "writing the same few blocks never rewrites a band" {
  var store = Store.format(tiny_block_size)
  for version in 1..100 { store.write(version % 3 * 4, tile(version)) }
  expect store.rewrites == 0
}

test "a bad block number or size is refused, and harms nothing" {
  var store = Store.format(tiny_block_size)
  written = Drive.sectors_written
  for block in [Int.min_value(), -1, 12, Int.max_value()] {
    expect store.read(block) fails :no_such_block(_)
    expect store.write(block, tile(1)) fails :no_such_block(_)
  }

  for size in [0, 512, 1025, 2048] {
    var contents = tile(1, size)
    expect store.write(0, contents) fails :wrong_size(_)
    expect store.read_into(0, edit contents) fails :wrong_size(_)
  }

  expect Store.format(100) fails :bad_block_size
  expect Drive.sectors_written == written
  expect store.write(0, tile(1)) succeeds
}

test "a store whose write was interrupted can read, but not write" {
  var store = Store.format(tiny_block_size)
  Drive.cut_power_after(1)
  expect store.write(0, tile(1)) fails PowerLost {}
  Drive.restore_power()
  expect store.read(0) == tile(0)
  expect store.write(1, tile(2)) fails :needs_recovery
}

test "a disk has to be formatted before it's opened" { expect Store.open() fails NotFormatted {} }

test "a disk whose first sector is damaged looks blank, and opening leaves it alone" {
  var store = Store.format(tiny_block_size)
  store.write(5, tile(1))
  Drive.write(0, tile(2, 512))
  written = Drive.sectors_written
  expect Store.open() fails NotFormatted {}
  expect Drive.sectors_written == written
}

test "opening finds the block size, and the updates in both the log and the bands" {
  var first = Store.format(tiny_block_size)
  for block in 0..12 { first.write(block, tile(block + 1)) }
  written = Drive.sectors_written

  second = Store.open()
  for block in 0..12 { expect second.read(block) == tile(block + 1) }
  expect Drive.sectors_written == written + 1  // That's its owner marker.
}

test "formatting erases what the disk held" {
  var first = Store.format(tiny_block_size)
  for block in 0..12 { first.write(block, tile(block + 1)) }

  block_size = each(512, tiny_block_size)
  _ = Store.format(block_size)
  second = Store.open()
  for block in 0..second.blocks() { expect second.read(block) == tile(0, block_size) }
}

test "a marker that no power cut could have left is reported" {
  (sector, wrong) = each(
    (0, marker.Marker.label(100, dimensions_of(tiny))),
    (3, marker.Marker.saved(3, 1)),
    (3, marker.Marker.merged(0, 1)),
    (4, marker.Marker.merged(1, 0)),
    (9, marker.Marker.update(12, 1)),
    (9, marker.Marker.saved(0, 1)),
    (9, marker.Marker.revising(0)),
  )

  _ = Store.format(tiny_block_size)
  Disk().write_marker(sector, wrong)
  reported = {
    _ = Store.open()
    -1
  } catch Corrupt(corrupt) {
    corrupt.sector
  }

  expect reported == sector
}

test "a band's lost marker is reported, since stale updates could come back without it" {
  _ = Store.format(tiny_block_size)
  Disk().write_marker(5, none)
  expect Store.open() fails Corrupt { sector: 5 }
}

test "a band whose marker is lost isn't replaced by a spare that's half written" {
  var store = Store.format(tiny_block_size)
  for block in 0..8 { store.write(block, tile(block + 1)) }
  expect store.rewrites == 1

  // Band 0 was the last to be rewritten, and this cut falls as band 1 is saved to the spare.
  Drive.cut_power_after(4)
  expect store.write(8, tile(9)) fails PowerLost {}
  Drive.restore_power()

  sector = store.layout.band_marker_sector(0)
  Disk().write_marker(sector, none)
  expect Store.open() fails Corrupt { sector }
}

test "a band whose marker is lost is restored, if the spare still holds it" {
  var first = Store.format(tiny_block_size)
  for block in 0..8 { first.write(block, tile(block + 1)) }
  Disk().write_marker(first.layout.band_marker_sector(0), none)

  second = Store.open()
  for block in 0..8 { expect second.read(block) == tile(block + 1) }
}

// A disk may have been written by a version that didn't wipe torn markers. The first tear changes
// only the marker's block, and the second changes it back.
test "a stale marker that two tears bring back doesn't count" {
  var first = Store.format(tiny_block_size)
  for version in 1..=2 { first.write(0, tile(version)) }
  sector = first.layout.slot_marker_sector(0)

  for (block, left) in [(5, none), (0, some(marker.Marker.update(0, 1)))] {
    Drive.write(first.layout.slot_start(0), tile(3))
    Drive.cut_power_after(0, :prefix(16))
    expect Disk().write_marker(sector, :update(block, 3)) fails PowerLost {}
    Drive.restore_power()
    expect Disk().read_marker(sector) == left
  }

  last = Store.open()
  expect last.read(0) == tile(2) and last.read(5) == tile(0)
}

// An earlier version may have left one anywhere, and gone on writing. Each of these is a marker but
// for one byte that should be zero, and would harm block 0.
test "opening wipes a torn marker, and no cut in that completes it" {
  var first = Store.format(tiny_block_size)
  first.write(0, tile(1))
  Drive.write(first.layout.spare_start, tile(2))
  (sector, latent) = each(
    (first.layout.spare_marker_sector(), marker.Marker.saved(0, 1)),
    (first.layout.slot_marker_sector(3), marker.Marker.update(0, 2)),
  )

  var torn = marker.encode(latent)
  torn[1] = 1
  Drive.write(sector, torn)

  // The opening writes its owner marker, and then this sector twice.
  Drive.cut_power_after(each(1, 2), :prefix(2))
  expect Store.open() fails PowerLost {}
  Drive.restore_power()
  expect Disk().read_marker(sector) is none

  for sectors in [3, 1] {
    written = Drive.sectors_written
    expect Store.open().read(0) == tile(1)
    expect Drive.sectors_written == written + sectors
  }
}

test "a read that finds the power off fails, and works once it's back" {
  var store = Store.format(tiny_block_size)
  store.write(5, tile(1))

  // This write changes nothing, and leaves the power off.
  Drive.cut_power_after(0, :prefix(0))
  expect Drive.write(0, tile(1)) fails PowerLost {}
  expect store.read(each(0, 5)) fails PowerLost {}
  expect Store.open() fails PowerLost {}

  Drive.restore_power()
  expect store.read(5) == tile(1)
}

// The power fails just after a call has read the header.
type OnlyHeader {}

OnlyHeader is Drive {
  fn geometry(self) -> drive.Geometry { Drive.geometry() }

  fn read(self, first: Size, edit bytes: [u8]) {
    if first != label_sector { fail PowerLost {} }
    Drive.read(first, edit bytes)
  }

  fn write(self, first: Size, bytes: [u8]) { Drive.write(first, bytes) }
}

test "a cleaning that can't read its band loses nothing" {
  var first = Store.format(tiny_block_size)
  for block in 0..4 { first.write(block, tile(block + 1)) }
  with Drive = OnlyHeader {} {
    expect first.read(each(0, 5)) fails PowerLost {}
    expect first.write(4, tile(5)) fails PowerLost {}
  }

  expect first.write(4, tile(5)) fails :needs_recovery
  for block, version in [1, 2, 3, 4, 0] { expect first.read(block) == tile(version) }
  second = Store.open()
  for block, version in [1, 2, 3, 4, 0] { expect second.read(block) == tile(version) }
}

test "a write that can't read the header is interrupted, and loses nothing" {
  var first = Store.format(tiny_block_size)
  for block in 0..4 { first.write(block, tile(block + 1)) }

  // This write changes nothing, and leaves the power off.
  Drive.cut_power_after(0, :prefix(0))
  expect Drive.write(0, tile(1)) fails PowerLost {}
  expect first.write(4, tile(5)) fails PowerLost {}

  Drive.restore_power()
  expect first.write(4, tile(5)) fails :needs_recovery
  for block, version in [1, 2, 3, 4, 0] { expect first.read(block) == tile(version) }
  second = Store.open()
  for block, version in [1, 2, 3, 4, 0] { expect second.read(block) == tile(version) }
}

test "a rewrite that recovery finishes frees its slots, and isn't counted" {
  var first = Store.format(tiny_block_size)
  for block in 0..4 { first.write(block, tile(block + 1)) }

  // The spare takes 8 sectors, and its marker is written before and after them.
  Drive.cut_power_after(11)
  expect first.write(4, tile(5)) fails PowerLost {}
  Drive.restore_power()

  var second = Store.open()
  for block in 4..8 { second.write(block, tile(block + 1)) }
  expect second.rewrites == 0
  for block in 0..8 { expect second.read(block) == tile(block + 1) }
}

// Leaves tile 1 in block 0, and two updates of a revision that hasn't landed.
fn leave_a_revision_unfinished() -> Layout {
  var store = Store.format(tiny_block_size)
  for block, version in [1, 2] { store.write(block * 4, tile(version)) }
  store.write(0, tile(3))
  Disk().write_marker(store.layout.spare_marker_sector(), :revising(1))
  store.layout
}

test "opening undoes an unfinished revision, and erases only its markers" {
  _ = leave_a_revision_unfinished()
  for sectors in [4, 1] {  // One is the owner marker.
    written = Drive.sectors_written
    store = Store.open()
    expect Drive.sectors_written == written + sectors
    expect store.read(0) == tile(1) and store.read(4) == tile(0)
  }
}

// The first tear erases only the marker's kind, and the second would write that again.
test "two tears can't bring back an update of a revision that was undone" {
  layout = leave_a_revision_unfinished()
  Drive.cut_power_after(1, :prefix(1))
  expect Store.open() fails PowerLost {}
  Drive.restore_power()
  expect Disk().read_marker(layout.slot_marker_sector(1)) is none

  var store = Store.open()
  Drive.cut_power_after(2, :prefix(1))
  expect store.write(9, tile(4)) fails PowerLost {}
  Drive.restore_power()

  last = Store.open()
  expect last.read(0) == tile(1) and last.read(4) == tile(0) and last.read(9) == tile(0)
}
