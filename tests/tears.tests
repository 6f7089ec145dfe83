// Power cuts on a disk that may leave any of a sector's bytes new, and the rest old.

import random
import ../drive { Drive, Geometry, PowerLost, quarter_gigabyte }
import ../shingle { Store }
import ../simulator { SimulatedDisk }
import ../src/fixtures { filled, random_small_disk, tile }
import ./survey { Call, Ledger }

// Which bytes of the torn sector are new.
type Mixture = between(start: Size, end: Size) | drawn(Saboteur)

// Draws tears, and favors those that bring out what an earlier one had spoiled or left unfinished.
// It knows nothing of the store's format.
type Saboteur { rng: random.Rng, spoiled: List<List<u8>> = [] }

// Passes this many more sectors on to the disk, and tears the next.
type Cut { sectors: Size, mixture: Mixture }

Cut is Drive {
  forward geometry, read

  fn write(edit self, first: Size, bytes: [u8]) {
    if bytes.size / 512 <= @sectors {
      @sectors -= bytes.size / 512
      return Drive.write(first, bytes)
    }

    var torn = tile(0, 512)
    Drive.read(first + @sectors, edit torn)
    @mixture.apply(edit torn, bytes.chunk(@sectors, 512))
    Drive.write(first, bytes[..@sectors * 512] + torn)
    fail PowerLost {}
  }
}

fn Mixture.apply(edit self, edit sector: [u8], written: [u8]) {
  match edit self {
    :between(start, end) => sector[start..end].copy_from(written[start..end])
    :drawn(saboteur) => saboteur.tear(edit sector, written)
  }
}

fn Saboteur.tear(edit self, edit sector: [u8], written: [u8]) {
  within_reach = @spoiled.filter(
    other => other != sector and other != written and is_mixture(other, sector, written)
  )

  if @rng.chance(0.8) and @rng.choice(within_reach) is some(chosen) {
    return sector.copy_from(chosen)
  }

  for whole in [copy sector, copy written] { _ = @spoiled.push_unique(whole) }
  changes = List.filled_by(512, at => at).filter(at => sector[at] != written[at])
  odd_one = @rng.choice(changes) else return
  style = @rng.below(10)
  for at in changes {
    is_new = match style {
      0..=3 => at != odd_one
      4..=5 => at == odd_one
      6 => @rng.chance(0.5)
      else => style == 7
    }

    if is_new { sector[at] = written[at] }
  }

  if style == 9 { sector.copy_from(@rng.bytes(512)) }
}

fn is_mixture(bytes: [u8], one: [u8], other: [u8]) -> Bool {
  for at, byte in bytes {
    if byte != one[at] and byte != other[at] { return false }
  }

  true
}

with Drive = SimulatedDisk(quarter_gigabyte)

// A block has eight sectors, and its marker comes last.
fn cut_last_sector(edit store: Store, block: Int, byte: u8, mixture: Mixture) {
  with Drive = Cut { sectors: 8, mixture } {
    expect store.write(block, filled(byte)) fails PowerLost {}
  }
}

fn opening_is_cut(sectors: Size, mixture: Mixture) -> Bool {
  with Drive = Cut { sectors, mixture } {
    _ = Store.open() catch PowerLost(_) { return true }
  }

  false
}

test "a tear from each end doesn't put one block's tile in another" {
  var store = Store.format()
  store.write(7, filled(1))
  cut_last_sector(edit store, 7, 2, :between(16, 512))
  store = Store.open()
  expect store.read(7) == filled(1)

  cut_last_sector(edit store, 263, 3, :between(0, 9))
  store = Store.open()
  expect store.read(7) == filled(1) and store.read(263) == filled(0)
}

// Returns what the interrupted Store reads in this block.
fn leave_a_marker_one_byte_short(block: Int) -> List<u8> {
  var store = Store.open()
  for _ in 0..2 { store.write(0, filled(1)) }
  cut_last_sector(edit store, block, 2, :between(0, 511))
  found = store.read(block)
  expect found == filled(0) or found == filled(2)
  found
}

fn expect_a_cut_write_to_leave(block: Int, found: [u8]) {
  var store = Store.open()
  expect store.read(block) == found
  cut_last_sector(edit store, 0, 3, :between(511, 512))
  store = Store.open()
  expect store.read(block) == found
  expect store.read(0) == filled(1) or store.read(0) == filled(3)
}

// `expect_no_completion` writes only to these, so putting them back is as good as a copy.
fn first_sectors() -> List<u8> {
  var bytes = tile(0, 300 * 512)
  Drive.read(0, edit bytes)
  bytes
}

// The first opening after the cut is cut too, in each of its sectors and then in none.
fn expect_no_completion(blocks: [Int]) {
  _ = Store.format()
  fresh = first_sectors()
  for block in blocks {
    Drive.write(0, fresh)
    found = leave_a_marker_one_byte_short(block)
    crashed = first_sectors()
    expect_a_cut_write_to_leave(block, found)
    var cut = 0
    loop {
      Drive.write(0, crashed)
      if not opening_is_cut(cut, :between(511, 512)) { break }
      expect_a_cut_write_to_leave(block, found)
      cut += 1
    }
  }
}

// The markers for blocks 208 and 536 end in a zero, which an erasure would supply.
test "no tear of a write or an opening completes the marker that a write left" {
  expect_no_completion([208, 263, 536])
}

// This disk gets the same markers as the standard one, and is quicker to open.
test "no tear completes the marker that a write left, whichever block it names" {
  set_time_limit(120s)
  with Drive = SimulatedDisk(Geometry { ..quarter_gigabyte, unshingled_sectors: 300, bands: 4 }) {
    expect_no_completion(List.filled_by(600, block => block + 1))
  }
}

fn random_call(store: Store, edit rng: random.Rng) -> Call {
  if rng.chance(0.7) { return :write(rng.below(store.blocks())) }
  :revise(List.filled_by(rng.between(1, store.revision_limit()), _ => rng.below(store.blocks())))
}

// Opens the disk, and makes writes and revisions until the power fails. What the interrupted Store
// then reads is all old or all new, and the disk is held to it from then on.
fn run_until_cut(edit ledger: Ledger, edit cut: Cut, edit rng: random.Rng) {
  cut.sectors = rng.below(if rng.chance(0.7) { 8 } else { 40 })
  var store = with Drive = edit cut { Store.open() } catch PowerLost(_) { return }
  ledger.check(store)
  loop {
    call = random_call(store, edit rng)
    with Drive = edit cut { ledger.call(edit store, call) } catch PowerLost(_) { break }
  }

  ledger.check(store)
}

test "however sectors are torn, each block reads its own latest tile" (seed: u64, is_old: Bool) {
  set_time_limit(120s)
  var rng = random.new(seed)
  (shape, block_size) = random_small_disk(edit rng, is_old)
  with Drive = SimulatedDisk(shape) {
    var ledger = Ledger(block_size, is_old)
    var cut = Cut { sectors: 0, mixture: :drawn(Saboteur { rng: random.new(rng.next()) }) }
    ledger.check(Store.open())
    for _ in 0..200 { run_until_cut(edit ledger, edit cut, edit rng) }
    ledger.check(Store.open())
  }
}
