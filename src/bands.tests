import ../drive { Geometry, PowerLost }
import ../simulator { SimulatedDisk }
import ./fixtures { tears, tile, tiny, tiny_block_size }

const tiny_layout: Layout = Layout(tiny, tiny_block_size) catch _ { panic("the tiny disk fits") }

fn band_of(byte: u8) -> List<u8> { List.filled(tiny_layout.band_size(), byte) }

fn run_recovery(edit device: SimulatedDisk) {
  var disk = Disk()
  with Drive = edit device { recover(edit disk, tiny_layout) }
}

fn holds(band: Size, through: Sequence, byte: u8) -> Bool {
  var contents = band_of(0), disk = Disk()
  Drive.read(tiny_layout.band_start(band), edit contents)
  contents == band_of(byte) and merged_through(edit disk, tiny_layout, band) == through
}

test "a rewrite happens in full if the spare's marker landed, and otherwise not at all" {
  cut = each(0..=19)
  tear = each(tears)
  var device = SimulatedDisk(tiny), disk = Disk()
  with Drive = edit device {
    format(edit disk, tiny_layout)
    rewrite(edit disk, tiny_layout, 1, 5, band_of('a'))
    rewrite(edit disk, tiny_layout, 2, 6, band_of('b'))
  }

  device.cut_power_after(cut, tear)
  with Drive = edit device {
    rewrite(edit disk, tiny_layout, 1, 7, band_of('c')) catch _ {}
  }

  // Recovery is cut too, a sector later each time, until it has room to finish.
  for recovery_cut in 0..=9 {
    device.restore_power()
    device.cut_power_after(recovery_cut, tear)
    run_recovery(edit device) catch PowerLost(_) {}
  }

  was_saved = cut > 9 or (cut == 9 and tear == :prefix(512))
  with Drive = edit device {
    expect if was_saved { holds(1, 7, 'c') } else { holds(1, 5, 'a') }
    expect holds(0, 0, 0) and holds(2, 6, 'b')
  }
}

test "recovery writes nothing after a rewrite that finished" {
  var device = SimulatedDisk(tiny), disk = Disk()
  with Drive = edit device {
    format(edit disk, tiny_layout)
    rewrite(edit disk, tiny_layout, 1, 5, band_of('a'))
  }

  device.cut_power_after(0)
  expect run_recovery(edit device) succeeds
}

test "recovery copies a band of several pieces, which needn't end where its tracks do" {
  shape = Geometry { ..tiny, bands: 2, sectors_per_track: 90 }
  layout = Layout(shape, sector_size)
  contents = tile(1, layout.band_size())
  var device = SimulatedDisk(shape), disk = Disk()
  with Drive = edit device { format(edit disk, layout) }

  device.cut_power_after(300)
  with Drive = edit device {
    expect rewrite(edit disk, layout, 0, 1, contents) fails PowerLost {}
  }

  device.restore_power()
  device.cut_power_after(each(127, 128, 256, 270))
  with Drive = edit device { expect recover(edit disk, layout) fails PowerLost {} }

  device.restore_power()
  var found = tile(0, layout.band_size())
  with Drive = edit device {
    recover(edit disk, layout)
    Drive.read(layout.band_start(0), edit found)
    expect found == contents and merged_through(edit disk, layout, 0) == 1
  }
}

// A disk may have been written by a version that didn't erase the spare's marker first. The first
// tear changes only the marker's band, and the second changes it back.
test "a finished rewrite's marker that two tears bring back doesn't start it again" {
  var device = SimulatedDisk(tiny), disk = Disk()
  with Drive = edit device {
    format(edit disk, tiny_layout)
    rewrite(edit disk, tiny_layout, 1, 5, band_of('a'))
  }

  for (band, left) in [(2, none), (1, some(marker.Marker.saved(1, 5)))] {
    device.cut_power_after(8, :prefix(16))
    with Drive = edit device {
      disk.write(tiny_layout.spare_start, band_of('b'))
      expect disk.write_marker(
        tiny_layout.spare_marker_sector(),
        :saved(band, 7),
      ) fails PowerLost {}
    }

    device.restore_power()
    run_recovery(edit device)
    with Drive = edit device {
      expect disk.read_marker(tiny_layout.spare_marker_sector()) == left
    }
  }

  with Drive = edit device { expect holds(1, 5, 'a') and holds(2, 0, 0) }
}
