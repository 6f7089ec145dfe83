// A shingled disk in memory, whose power can be cut at any sector of any write.

pub module

import random
import ./drive { Drive, Geometry, PowerLost, sector_size }
import ./src/transfer { transfer, transfer_changes }

pub type SectorBytes = Int where 0 <= it <= sector_size

// What a power cut leaves in the sector that was being written. With `prefix`, that many bytes are
// new and the rest are old, so 0 leaves the sector as it was, and 512 completes it.
pub type Tear = prefix(SectorBytes) | noise

type Power = on | failing_after(Size, Tear) | off

pub type SimulatedDisk {
  pub readonly shape: Geometry,
  pub readonly sectors_written: Int = 0,
  surface: List<u8>,
  power: Power = :on,
  noise: random.Rng,
}
  claim @surface.size == @shape.size()

// Returns a disk that's full of zeros.
pub fn SimulatedDisk.new(shape: Geometry) -> SimulatedDisk {
  surface = List.filled(shape.sectors() * sector_size, u8(0))
  SimulatedDisk { shape, surface, noise: random.new(0) }
}

// Lets this many more sectors be written, and cuts the power during the next. From then on, reads
// and writes fail until `restore_power`. It does nothing if the power is already off.
pub fn SimulatedDisk.cut_power_after(edit self, sectors: Size, tear: Tear = :noise) {
  if @has_power() { @power = :failing_after(sectors, tear) }
}

// Turns the power on, and calls off a cut that hasn't happened yet.
pub fn SimulatedDisk.restore_power(edit self) { @power = :on }

pub fn SimulatedDisk.has_power(self) -> Bool { @power is not :off }

pub SimulatedDisk is Drive {
  fn geometry(self) -> Geometry { @shape }

  fn read(self, first: Size, edit bytes: [u8]) {
    claim fails == (@power is :off)
    claim if succeeds { appears_at(@surface, bytes, first * sector_size) }

    start = @offset_of_transfer(first, bytes.size)
    if not @has_power() { fail PowerLost {} }
    transfer(edit bytes, @surface[start..start + bytes.size])
  }

  fn write(edit self, first: Size, bytes: [u8]) {
    claim @shape.spares_the_rest(old @surface, @surface, first, bytes.size)
    claim if succeeds { appears_at(@surface, bytes, first * sector_size) }
    claim if old @power is :on { succeeds }

    start = @offset_of_transfer(first, bytes.size)
    sectors = bytes.size / sector_size
    match @power {
      :on => {}
      :off => fail PowerLost {}
      :failing_after(left, tear) if sectors <= left => @power = :failing_after(left - sectors, tear)
      :failing_after(left, tear) => {
        @write_torn(first, bytes[..(left + 1) * sector_size], tear)
        @power = :off
        fail PowerLost {}
      }
    }

    @ruin_ahead(first, first + sectors, first + sectors)
    @lay(start, bytes)
    @sectors_written += sectors
  }
}

fn SimulatedDisk.offset_of_transfer(self, first: Size, size: Size) -> Size {
  require @shape.holds(first, size)

  first * sector_size
}

// Writes all of these sectors but the last, and tears that one.
fn SimulatedDisk.write_torn(edit self, first: Size, bytes: [u8], tear: Tear) {
  proved require bytes.size >= sector_size and bytes.size % sector_size == 0
  claim @shape.spares_the_rest(old @surface, @surface, first, bytes.size)

  whole = bytes.size / sector_size - 1
  torn = first + whole
  @ruin_ahead(first, torn + 1, torn)
  match tear {
    :prefix(landed) => @lay(first * sector_size, bytes[..whole * sector_size + landed])
    :noise => {
      @lay(first * sector_size, bytes)
      @scramble(torn, torn + 1)
    }
  }

  @sectors_written += whole
}

// Does the damage of a head that wrote the sectors `first..end` in order. It replaced those before
// `replaced_end` after any harm that it did them, so time isn't spent on ruining those.
fn SimulatedDisk.ruin_ahead(edit self, first: Size, end: Size, replaced_end: Size) {
  proved require first <= replaced_end <= end
  claim @shape.spares_the_rest(old @surface, @surface, first, (end - first) * sector_size)

  last_shingled = end - 1 - @shape.unshingled_sectors
  if end == first or last_shingled < 0 { return }

  band_start = end - 1 - last_shingled % @shape.band_sectors()
  track_start = end - 1 - last_shingled % @shape.sectors_per_track
  track_end = track_start + @shape.sectors_per_track
  tracks_left = (band_start + @shape.band_sectors() - track_end) / @shape.sectors_per_track
  ruin_end = track_end + min(@shape.overlap, tracks_left) * @shape.sectors_per_track

  // The rest of the last track is lost too, if the head came from the track that overlaps it.
  came_from_track_before = max(first, band_start) < track_start
  @scramble(if came_from_track_before { replaced_end } else { track_end }, ruin_end)
}

fn SimulatedDisk.lay(edit self, offset: Size, bytes: [u8]) {
  transfer_changes(edit @surface[offset..offset + bytes.size], bytes)
}

fn SimulatedDisk.scramble(edit self, first: Size, end: Size) {
  claim every at, byte in old @surface {
    first * sector_size <= at < end * sector_size or @surface[at] == byte
  }

  for offset in first * sector_size..end * sector_size by 8 {
    @surface.store_le64(offset, @noise.next())
  }
}
