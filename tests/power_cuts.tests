// Single writes and formats on small disks, among power cuts.

import random
import xxh
import ../drive { Drive, Geometry, PowerLost }
import ../shingle { Corrupt, NotFormatted, Store }
import ../src/fixtures {
  every_sector, random_small_disk, random_tear, tears, tile, tiny, tiny_block_size,
}
import ../src/layout { Layout }
import ./survey { Call, Survey }

fn writes(blocks: [Int]) -> List<Call> { blocks.map(block => Call.write(block)) }

// This replaces blocks that are in the log and in bands, and rewrites every band.
const workload: List<Call> = writes([0, 1, 0, 2, 3, 0, 1, 4, 8, 5, 6, 5, 9, 10, 11, 4, 0])

// How many sectors an opening and the workload write, if nothing cuts them.
fn sectors_of_workload(take survey: Survey) -> Int {
  written = survey.disk.sectors_written
  survey.run(workload)
  survey.disk.sectors_written - written
}

test "the power can fail at any sector of any write" {
  tear = each(tears)
  fresh = Survey(tiny, tiny_block_size)
  for cut in 0..sectors_of_workload(fresh) {
    var survey = copy fresh
    expect survey.is_cut(workload, cut, tear)
    expect (survey.ledger.if_landed is none) == (cut == 0)  // Opening writes the first sector.
    survey.run([])

    // Damage that recovery hid would come to light as slots and the spare are reused.
    survey.run(writes([7, 3, 8, 7, 2]))
    survey.run([])
  }
}

test "the power can fail again at any sector of any recovery" {
  tear = each(tears)
  second_tear = each(tears)
  fresh = Survey(tiny, tiny_block_size)
  var recoveries_cut = 0
  for cut in 0..sectors_of_workload(fresh) {
    var crashed = copy fresh
    expect crashed.is_cut(workload, cut, tear)
    for second_cut in 0..tiny.sectors() {
      var survey = copy crashed
      if not survey.is_cut([], second_cut, second_tear) { break }
      survey.run([])
      recoveries_cut += 1
    }
  }

  expect recoveries_cut > 300
}

test "after any cut, a band's lost marker is either reported or costs no tile" {
  tear = each(tears)
  sector = Layout(tiny, tiny_block_size).band_marker_sector(each(0..3))
  fresh = Survey(tiny, tiny_block_size)
  for cut in 0..sectors_of_workload(fresh) {
    var survey = copy fresh
    expect survey.is_cut(workload, cut, tear)
    with Drive = edit survey.disk { Drive.write(sector, tile(0, 512)) }
    survey.run([]) catch Corrupt(corrupt) { expect corrupt.sector == sector }
  }
}

test "an interrupted format leaves the old store, no store or an empty one" {
  tear = each(tears)
  var used = Survey(tiny, tiny_block_size)
  format_sectors = used.disk.sectors_written
  used.run(workload)

  for cut in 0..format_sectors {
    var survey = copy used
    survey.disk.cut_power_after(cut, tear)
    with Drive = edit survey.disk { expect Store.format(tiny_block_size) fails PowerLost {} }
    survey.disk.restore_power()
    if cut == 0 and tear == :prefix(0) {
      survey.run([])
    } else if cut == format_sectors - 1 and tear == :prefix(512) {
      survey.ledger.versions.fill(0)
      survey.run([])
    } else {
      with Drive = edit survey.disk { expect Store.open() fails NotFormatted {} }
    }
  }
}

test "a disk of any shape survives one power cut after another" (seed: u64, is_old: Bool) {
  var rng = random.new(seed)
  (shape, block_size) = random_small_disk(edit rng, is_old)
  var survey = Survey(shape, block_size, is_old)
  for _ in 0..12 {
    spread = rng.between(1, survey.ledger.versions.size)
    blocks = List.filled_by(rng.below(20), _ => rng.below(spread))
    _ = survey.is_cut(writes(blocks), rng.below(120), random_tear(edit rng))
    for _ in 0..rng.below(4) { _ = survey.is_cut([], rng.below(14), random_tear(edit rng)) }

    survey.run([])
  }
}

// Only the band's marker then knows how far the sequence numbers had got.
test "updates still count after a cut that tears the log's only marker" {
  var survey = Survey(Geometry { ..tiny, unshingled_sectors: 10 }, tiny_block_size)
  survey.run([:write(0)])

  // Opening takes a sector, a rewrite takes 19, and the next update's contents take 2.
  expect survey.is_cut([:write(4)], 22) and survey.ledger.if_landed is not none
  survey.run([])
  survey.run([:write(0)])
  survey.run([])
}

// The hash is of the disk that the program's first version left after the same format, writes and
// cut. Its log ends at the last unshingled sector.
test "an old disk that was cut halfway through a rewrite opens, and takes more writes" {
  var survey = Survey(Geometry { ..tiny, unshingled_sectors: 17 }, tiny_block_size, is_old: true)
  expect survey.is_cut(workload, 60)
  bytes = with Drive = edit survey.disk { every_sector() }
  expect xxh.xxh64(bytes, 0) == 3_366_650_750_241_870_321

  // Recovery copies the band's 8 sectors and writes its marker.
  written = survey.disk.sectors_written
  survey.run([])
  expect survey.disk.sectors_written == written + 9
  survey.run(workload)
  survey.run([])
}
