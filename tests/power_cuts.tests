// The store is compared with a plain list of each block's version, using only what a user sees.

import random
import xxh
import ../drive { Drive, Geometry, PowerLost }
import ../shingle { Corrupt, NotFormatted, Store }
import ../simulator { SimulatedDisk, Tear }
import ../src/fixtures {
  every_sector, format_the_old_way, random_small_disk, random_tear, tears, tile, tiny,
  tiny_block_size,
}
import ../src/layout { Layout }

// A disk, and what should be on it. Copying one lets a test try several futures.
type Survey { disk: SimulatedDisk, block_size: Size, versions: List<Int>, last_version: Int = 0 }

fn Survey.new(shape: Geometry, block_size: Size) -> Survey {
  var disk = SimulatedDisk(shape)
  blocks = with Drive = edit disk { Store.format(block_size).blocks() }
  Survey { disk, block_size, versions: List.filled(blocks, 0) }
}

fn Survey.on_an_old_disk(shape: Geometry, block_size: Size) -> Survey {
  var disk = SimulatedDisk(shape)
  with Drive = edit disk { format_the_old_way(block_size) }
  blocks = (shape.bands - 1) * (shape.band_sectors() / (block_size / 512))
  Survey { disk, block_size, versions: List.filled(blocks, 0) }
}

// Opens the store and writes these blocks. If the power fails in a write, returns its block.
fn Survey.revise(edit self, blocks: [Int]) -> Int? {
  var store = with Drive = edit @disk { Store.open() } catch PowerLost(_) { return none }
  for block in blocks {
    @last_version += 1
    contents = tile(@last_version, @block_size)
    with Drive = edit @disk {
      store.write(block, contents) catch PowerLost(_) { return block }
    }

    @versions[block] = @last_version
  }

  @expect_contents(store)
  none
}

// Opens the store with a power cut on its way, and returns whether it finished first.
fn Survey.try_recovery(edit self, cut: Size, tear: Tear) -> Bool {
  @disk.restore_power()
  @disk.cut_power_after(cut, tear)
  with Drive = edit @disk {
    _ = Store.open() catch PowerLost(_) { return false }
  }

  true
}

// The interrupted block may be old or new, but whichever it is, it's held to that from now on.
fn Survey.expect_recovery(edit self, interrupted: Int?) {
  @disk.restore_power()
  store = with Drive = edit @disk { Store.open() }
  if interrupted is some(block) {
    found = with Drive = edit @disk { store.read(block) }
    if found == tile(@last_version, @block_size) { @versions[block] = @last_version }
  }

  @expect_contents(store)
}

fn Survey.expect_contents(edit self, store: Store) {
  for block, version in @versions {
    found = with Drive = edit @disk { store.read(block) }
    expect found == tile(version, @block_size)
  }
}

// This replaces blocks that are in the log and in bands, and rewrites every band.
const workload: List<Int> = [0, 1, 0, 2, 3, 0, 1, 4, 8, 5, 6, 5, 9, 10, 11, 4, 0]

test "the power can fail at any sector of any write" {
  tear = each(tears)
  var uncut = Survey(tiny, tiny_block_size)
  fresh = copy uncut
  expect uncut.revise(workload) is none

  for cut in 0..uncut.disk.sectors_written - fresh.disk.sectors_written {
    var survey = copy fresh
    survey.disk.cut_power_after(cut, tear)
    interrupted = survey.revise(workload)
    expect not survey.disk.has_power()
    expect (interrupted is none) == (cut == 0)  // Opening writes the first sector.
    survey.expect_recovery(interrupted)

    // Damage that recovery hid would come to light as slots and the spare are reused.
    expect survey.revise([7, 3, 8, 7, 2]) is none
    survey.expect_recovery(none)
  }
}

test "the power can fail again at any sector of any recovery" {
  tear = each(tears)
  second_tear = each(tears)
  var uncut = Survey(tiny, tiny_block_size), recoveries_cut = 0
  fresh = copy uncut
  expect uncut.revise(workload) is none

  for cut in 0..uncut.disk.sectors_written - fresh.disk.sectors_written {
    var crashed = copy fresh
    crashed.disk.cut_power_after(cut, tear)
    interrupted = crashed.revise(workload)
    for second_cut in 0..tiny.sectors() {
      var survey = copy crashed
      if survey.try_recovery(second_cut, second_tear) { break }
      survey.expect_recovery(interrupted)
      recoveries_cut += 1
    }
  }

  expect recoveries_cut > 300
}

test "after any cut, a band's lost marker is either reported or costs no tile" {
  tear = each(tears)
  sector = Layout(tiny, tiny_block_size).band_marker_sector(each(0..3))
  var uncut = Survey(tiny, tiny_block_size)
  fresh = copy uncut
  expect uncut.revise(workload) is none

  for cut in 0..uncut.disk.sectors_written - fresh.disk.sectors_written {
    var survey = copy fresh
    survey.disk.cut_power_after(cut, tear)
    interrupted = survey.revise(workload)
    survey.disk.restore_power()
    with Drive = edit survey.disk { Drive.write(sector, tile(0, 512)) }
    survey.expect_recovery(interrupted) catch Corrupt(corrupt) { expect corrupt.sector == sector }
  }
}

test "an interrupted format leaves the old store, no store or an empty one" {
  tear = each(tears)
  var used = Survey(tiny, tiny_block_size)
  format_sectors = used.disk.sectors_written
  expect used.revise(workload) is none

  for cut in 0..format_sectors {
    var survey = copy used
    survey.disk.cut_power_after(cut, tear)
    with Drive = edit survey.disk { expect Store.format(tiny_block_size) fails PowerLost {} }
    survey.disk.restore_power()
    if cut == 0 and tear == :prefix(0) {
      survey.expect_recovery(none)
    } else if cut == format_sectors - 1 and tear == :prefix(512) {
      survey.versions.fill(0)
      survey.expect_recovery(none)
    } else {
      with Drive = edit survey.disk { expect Store.open() fails NotFormatted {} }
    }
  }
}

fn random_survey(edit rng: random.Rng, is_old: Bool) -> Survey {
  (shape, block_size) = random_small_disk(edit rng, is_old)
  if is_old { Survey.on_an_old_disk(shape, block_size) } else { Survey(shape, block_size) }
}

test "a disk of any shape survives one power cut after another" (seed: u64, is_old: Bool) {
  var rng = random.new(seed)
  var survey = random_survey(edit rng, is_old)
  for _ in 0..12 {
    spread = rng.between(1, survey.versions.size)
    blocks = List.filled_by(rng.below(20), _ => rng.below(spread))
    survey.disk.cut_power_after(rng.below(120), random_tear(edit rng))
    interrupted = survey.revise(blocks)
    for _ in 0..rng.below(4) {
      _ = survey.try_recovery(rng.below(14), random_tear(edit rng))
    }

    survey.expect_recovery(interrupted)
  }
}

// Only the band's marker then knows how far the sequence numbers had got.
test "updates still count after a cut that tears the log's only marker" {
  var survey = Survey(Geometry { ..tiny, unshingled_sectors: 10 }, tiny_block_size)
  expect survey.revise([0]) is none

  // Opening takes a sector, a rewrite takes 19, and the next update's contents take 2.
  survey.disk.cut_power_after(22)
  expect survey.revise([4]) == 4
  survey.expect_recovery(4)
  expect survey.revise([0]) is none
  survey.expect_recovery(none)
}

// The hash is of the disk that the program's first version left after the same format, writes and
// cut. Its log ends at the last unshingled sector.
test "an old disk that was cut halfway through a rewrite opens, and takes more writes" {
  var survey = Survey.on_an_old_disk(Geometry { ..tiny, unshingled_sectors: 17 }, tiny_block_size)
  survey.disk.cut_power_after(60)
  interrupted = survey.revise(workload)
  survey.disk.restore_power()
  bytes = with Drive = edit survey.disk { every_sector() }
  expect xxh.xxh64(bytes, 0) == 3_366_650_750_241_870_321

  // Recovery copies the band's 8 sectors and writes its marker.
  written = survey.disk.sectors_written
  survey.expect_recovery(interrupted)
  expect survey.disk.sectors_written == written + 9
  expect survey.revise(workload) is none
  survey.expect_recovery(none)
}
