// Times a mapmaker's season of work, five times over on fresh disks, and checks every read.

import random
import shingle { Store }
import shingle/drive { Drive, PowerLost, quarter_gigabyte }
import shingle/simulator { SimulatedDisk }

const seasons = 5
const updates = 300_000
const updates_between_cuts = 30_000
const block_size = 4096
const map_width = 247

// A round of 20,000 updates has 12,000 in bursts, 6,000 in patches and 2,000 anywhere.
table Job | in_a_round: Int {
  burst   | 24
  patch   | 15
  stray   | 2000
}

fn Job.blocks(self, blocks: Size, edit rng: random.Rng) -> List<Int> {
  match self {
    :burst => {
      start = rng.between(0, blocks - 400)
      List.filled_by(500, _ => start + rng.below(400))
    }
    :patch => {
      corner = rng.between(0, blocks / map_width - 20) * map_width + rng.between(0, map_width - 20)
      var patch = List.filled_by(400, tile => corner + tile / 20 * map_width + tile % 20)
      rng.shuffle(edit patch)
      patch
    }
    :stray => [rng.below(blocks)]
  }
}

// A disk, and the version that each block should have.
type Season { disk: SimulatedDisk, store: Store, versions: List<u32>, tile: List<u8> }

fn Season.new() -> Season {
  var disk = SimulatedDisk(quarter_gigabyte), rng = random.new(0)
  store = with Drive = edit disk { Store.format(block_size) }
  Season { disk, versions: List.filled(store.blocks(), u32(0)), store, tile: rng.bytes(block_size) }
}

fn stamp(block: Int, version: u32) -> u64 { (u64(block) << 32) | u64(version) }

fn Season.check(edit self, block: Int) {
  contents = with Drive = edit @disk { @store.read(block) }
  for at in 0..block_size by 512 {
    if contents.load_le64(at) != stamp(block, @versions[block]) { panic("block {block} is wrong") }
  }
}

// Writes a block's next version. If the power fails, opens the store again and returns false.
fn Season.try_write(edit self, block: Int) -> Bool {
  for at in 0..block_size by 512 { @tile.store_le64(at, stamp(block, @versions[block] + 1)) }
  with Drive = edit @disk { @store.write(block, @tile) } catch PowerLost(_) {
    @disk.restore_power()
    @store = with Drive = edit @disk { Store.open() }
    return false
  }

  @versions[block] += 1
  true
}

fn Season.write(edit self, block: Int) {
  while not @try_write(block) {}
}

// Returns how many sectors were written.
fn run_season(seed: Int) -> Int {
  var season = Season(), rng = random.new(seed), done = 0
  blocks = season.versions.size
  for block in 0..blocks { season.write(block) }

  var jobs = Job.all.flat_map(job => List.filled(job.in_a_round, job))
  while done < updates {
    rng.shuffle(edit jobs)
    for job in jobs {
      for block in job.blocks(blocks, edit rng) {
        if done % updates_between_cuts == updates_between_cuts / 2 {
          season.disk.cut_power_after(rng.below(10_000))
        }

        season.check(block)
        season.write(block)
        done += 1
      }
    }
  }

  for block in 0..blocks { season.check(block) }
  season.disk.sectors_written
}

fn main() {
  for season in 1..=seasons {
    start = Clock.monotonic()
    sectors = run_season(season)
    Log.line("season {season}: {(Clock.monotonic() - start).ms()} ms, {sectors} sectors written")
  }

  Console.print("Every read returned the latest write.")
}
