// A disk is copied, sector by sector, to one that may report another geometry.

import random
import ../drive { Drive, Geometry, PowerLost, quarter_gigabyte }
import ../shingle { Misfit, Store, WrongGeometry }
import ../simulator { SimulatedDisk }
import ../src/fixtures { every_sector, tile, tiny }

// Returns a disk of this shape that starts with as many of these bytes as it has room for.
fn disk_with(bytes: [u8], shape: Geometry) -> SimulatedDisk {
  var disk = SimulatedDisk(shape)
  with Drive = edit disk { Drive.write(0, bytes.first_items(shape.sectors() * 512)) }
  disk
}

test "a copy of the standard disk opens only in the standard shape" {
  set_time_limit(120s)
  bytes = with Drive = SimulatedDisk(quarter_gigabyte) {
    var store = Store.format()
    for block in 0..20_000 { store.write(block, tile(block + 1, 4096)) }
    every_sector()
  }

  for shape in [
    Geometry { ..quarter_gigabyte, unshingled_sectors: 32_776 },
    Geometry { ..quarter_gigabyte, bands: 241 },
    Geometry { ..quarter_gigabyte, tracks_per_band: 32 },
    Geometry { ..quarter_gigabyte, overlap: 3 },
  ] {
    var disk = disk_with(bytes, shape)
    written = disk.sectors_written
    with Drive = edit disk { expect Store.open() fails WrongGeometry {} }
    expect disk.sectors_written == written
  }

  with Drive = disk_with(bytes, quarter_gigabyte) {
    store = Store.open()
    for block in 0..store.blocks() {
      expect store.read(block) == tile(if block < 20_000 { block + 1 } else { 0 }, 4096)
    }
  }
}

// Each number is often the same as in `like`. The disk may be too small for any store.
fn random_shape(edit rng: random.Rng, like: Geometry) -> Geometry {
  Geometry {
    unshingled_sectors: if rng.chance(0.7) { like.unshingled_sectors } else { rng.below(30) },
    bands: if rng.chance(0.7) { like.bands } else { rng.between(1, 6) },
    tracks_per_band: if rng.chance(0.7) { like.tracks_per_band } else { rng.between(1, 4) },
    sectors_per_track: if rng.chance(0.7) { like.sectors_per_track } else { rng.between(1, 4) },
    overlap: if rng.chance(0.7) { like.overlap } else { rng.between(1, 4) },
  }
}

// The cut may leave a rewrite unfinished, which mustn't be finished in the wrong place.
test "a disk opens in the shape that it was formatted in, and in no other" (seed: u64) {
  var rng = random.new(seed)
  formatted = random_shape(edit rng, tiny)
  var original = SimulatedDisk(formatted)
  var store = with Drive = edit original { Store.format(512) } catch Misfit(_) { return }
  original.cut_power_after(rng.below(100))
  with Drive = edit original {
    loop {
      store.write(rng.below(store.blocks()), tile(1, 512)) catch PowerLost(_) { break }
    }
  }

  original.restore_power()
  bytes = with Drive = edit original { every_sector() }
  for _ in 0..10 {
    shape = random_shape(edit rng, formatted)
    var disk = disk_with(bytes, shape)
    written = disk.sectors_written
    if shape == formatted {
      with Drive = edit disk { expect Store.open() succeeds }
    } else {
      with Drive = edit disk { expect Store.open() fails WrongGeometry {} }
      expect disk.sectors_written == written
    }

    // Formatting it gives it its new shape.
    with Drive = edit disk {
      _ = Store.format(512) catch Misfit(_) { continue }
      expect Store.open().read(0) == tile(0, 512)
    }
  }
}
