// A disk is copied, sector by sector, to one that may report another geometry.

import ../drive { Drive, Geometry, quarter_gigabyte }
import ../shingle { Store }
import ../simulator { SimulatedDisk }
import ../src/fixtures { every_sector, tile }

// Returns a disk of this shape that starts with as many of these bytes as it has room for.
fn disk_with(bytes: [u8], shape: Geometry) -> SimulatedDisk {
  var disk = SimulatedDisk(shape)
  with Drive = edit disk { Drive.write(0, bytes.first_items(shape.sectors() * 512)) }
  disk
}

test "a copy of the standard disk opens only in the standard shape" {
  set_time_limit(120s)
  bytes = with Drive = SimulatedDisk(quarter_gigabyte) {
    var store = Store.format()
    for block in 0..20_000 { store.write(block, tile(block + 1, 4096)) }
    every_sector()
  }

  for shape in [
    Geometry { ..quarter_gigabyte, unshingled_sectors: 32_776 },
    Geometry { ..quarter_gigabyte, bands: 241 },
    Geometry { ..quarter_gigabyte, tracks_per_band: 32 },
    Geometry { ..quarter_gigabyte, overlap: 3 },
  ] {
    var disk = disk_with(bytes, shape)
    written = disk.sectors_written
    with Drive = edit disk { expect Store.open() fails _ }
    expect disk.sectors_written == written
  }

  with Drive = disk_with(bytes, quarter_gigabyte) {
    store = Store.open()
    for block in 0..store.blocks() {
      expect store.read(block) == tile(if block < 20_000 { block + 1 } else { 0 }, 4096)
    }
  }
}
