// Sectors 0 to 2 are unshingled, and the bands are 3 to 10 and 11 to 18.
const small = Geometry {
  unshingled_sectors: 3,
  bands: 2,
  tracks_per_band: 4,
  sectors_per_track: 2,
  overlap: 2,
}

// Writes a sector that's full of each letter.
fn write_letters(edit disk: SimulatedDisk, first: Size, letters: [u8]) {
  require first + letters.size <= 19

  bytes = letters.flat_map(letter => List.filled(sector_size, letter))
  with Drive = edit disk { Drive.write(first, bytes) }
}

// Shows each sector as the letter that fills it, as . if it's zeros, or else as #.
fn picture(edit disk: SimulatedDisk) -> Text {
  var bytes = List.filled(small.sectors() * sector_size, u8(0))
  with Drive = edit disk { Drive.read(0, edit bytes) }
  bytes.chunks(sector_size)
    .map(sector => {
      if sector[1..] != sector[..sector_size - 1] { return u8('#') }
      if sector[0] == 0 { '.' } else { sector[0] }
    })
    .utf8_lossy()
}

fn after_writing(first: Size, letters: Str) -> Text {
  var disk = SimulatedDisk(small)
  write_letters(edit disk, first, letters)
  picture(edit disk)
}

test after_writing {
  1, "a"        => ".a................."
  3, ""         => "..................."
  3, "a"        => "...a.####.........."
  4, "ab"       => "....ab#####........"
  7, "a"        => ".......a.##........"
  9, "a"        => ".........a........."
  10, "ab"      => "..........ab.####.."
  3, "abcdefgh" => "...abcdefgh........"
}

test "a cut tears one sector, and nothing works until the power is back" {
  (tear, torn) =
    each((Tear.prefix(0), "."), (Tear.prefix(9), "#"), (Tear.prefix(512), "b"), (Tear.noise, "#"))
  var disk = SimulatedDisk(small)
  disk.cut_power_after(1, tear)
  expect write_letters(edit disk, 0, "abc") fails PowerLost {}
  disk.cut_power_after(5)
  expect write_letters(edit disk, 0, "z") fails PowerLost {}
  expect picture(edit disk) fails PowerLost {}

  disk.restore_power()
  expect picture(edit disk) == "a{torn}................."
  expect disk.sectors_written == 1
}

// The plain version: what writing one sector does to a picture.
fn write_plainly(edit sectors: [u8], at: Int, letter: u8) {
  sectors[at] = letter
  if at < 3 { return }
  for other in 3..sectors.size {
    tracks_on = (other - 3) / 2 - (at - 3) / 2
    if (other - 3) / 8 == (at - 3) / 8 and 1 <= tracks_on <= 2 { sectors[other] = '#' }
  }
}

test "every write, cut anywhere, does what writing a sector at a time does" {
  first = each(0..19)
  tear = each(Tear.prefix(0), Tear.prefix(512), Tear.noise)
  for count in 0..=19 - first {
    for cut in 0..=count {
      var expected = List.filled(19, u8('.'))
      for at in first..first + cut { write_plainly(edit expected, at, 'a') }
      if cut < count {
        torn: u8 = match tear {
          :prefix(0) => expected[first + cut]
          :prefix(_) => 'a'
          :noise => '#'
        }

        write_plainly(edit expected, first + cut, torn)
      }

      var disk = SimulatedDisk(small)
      disk.cut_power_after(cut, tear)
      write_letters(edit disk, first, "a".repeat(count)) catch _ {}
      expect disk.has_power() == (cut == count)
      disk.restore_power()
      expect picture(edit disk) == expected.utf8_lossy()
    }
  }
}
