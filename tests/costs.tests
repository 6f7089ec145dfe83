// What a call costs on disks of any shape, counted in sectors and not in time.

import random
import ../drive { Drive, Geometry, PowerLost }
import ../shingle { Store }
import ../simulator { SimulatedDisk }
import ../src/fixtures { tile }

// Counts the sectors that are read or written, and those of the tracks that each write ruins.
type Meter { sectors: Int = 0 }

Meter is Drive {
  forward geometry

  fn read(edit self, first: Size, edit bytes: [u8]) {
    @sectors += bytes.size / 512
    Drive.read(first, edit bytes)
  }

  fn write(edit self, first: Size, bytes: [u8]) {
    shape = Drive.geometry()
    @sectors += bytes.size / 512
    last = first + bytes.size / 512 - 1 - shape.unshingled_sectors
    if last >= 0 {
      tracks_left =
        shape.tracks_per_band - 1 - last % shape.band_sectors() / shape.sectors_per_track
      @sectors += min(shape.overlap, tracks_left) * shape.sectors_per_track
    }

    Drive.write(first, bytes)
  }
}

// The log has one slot, so the second write rewrites a band.
fn with_a_full_log(shape: Geometry) -> (SimulatedDisk, Store) {
  var disk = SimulatedDisk(shape)
  var store = with Drive = edit disk { Store.format(512) }
  with Drive = edit disk { store.write(0, tile(1, 512)) }
  (disk, store)
}

test "an opening costs at most twice the write that it finishes" (seed: u64) {
  set_time_limit(120s)
  var rng = random.new(seed)
  shape = Geometry {
    unshingled_sectors: 7,
    bands: 2,
    tracks_per_band: rng.between(1, 24),
    sectors_per_track: rng.between(8, 200),
    overlap: if rng.chance(0.1) { 1 << 56 } else { rng.between(1, 30) },
  }

  var write = Meter {}, opening = Meter {}
  var (disk, store) = with_a_full_log(shape)
  with Drive = edit disk {
    with Drive = edit write { store.write(1, tile(2, 512)) }
  }

  (disk, store) = with_a_full_log(shape)
  disk.cut_power_after(shape.band_sectors() + 2 + rng.below(shape.band_sectors()))
  with Drive = edit disk { expect store.write(1, tile(2, 512)) fails PowerLost {} }
  disk.restore_power()
  with Drive = edit disk {
    store = with Drive = edit opening { Store.open() }
    expect opening.sectors <= 2 * write.sectors
    for block in 0..store.blocks() { expect store.read(block) == tile(Int(block == 0), 512) }
  }
}
