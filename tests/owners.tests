// A disk belongs to the Store that last opened or formatted it.

import ../drive { Drive, PowerLost, quarter_gigabyte }
import ../shingle { Refusal, Store }
import ../simulator { SimulatedDisk }
import ../src/fixtures {
  every_sector, filled, format_the_old_way, tears, tile, tiny, tiny_block_size,
}

with Drive = SimulatedDisk(quarter_gigabyte)

test "a Store can't write once another has opened its disk" {
  var a = Store.format()
  var b = Store.open()
  written = Drive.sectors_written
  expect a.write(7, filled(1)) fails :out_of_date
  expect Drive.sectors_written == written

  b.write(9, filled(2))
  c = Store.open()
  expect c.read(7) == filled(0) and c.read(9) == filled(2)
}

test "a Store can't read once another has opened its disk, however many follow" {
  var a = Store.format(), buffer = filled(3)
  a.write(7, filled(1))
  b = Store.open()
  expect a.read(7) fails :out_of_date
  expect a.read_into(7, edit buffer) fails :out_of_date
  expect buffer == filled(3)
  expect a.read(-1) fails :no_such_block(-1)
  expect a.write(7, []) fails :wrong_size(0)
  expect b.read(7) == filled(1)

  for _ in 0..300 {
    _ = Store.open()
    expect a.read(7) fails :out_of_date
    expect b.read(7) fails :out_of_date
  }
}

test "a Store can't read or write once another has formatted its disk" {
  var a = Store.format()
  a.write(7, filled(1))
  b = Store.format()
  expect a.read(7) fails :out_of_date
  expect a.write(7, filled(2)) fails :out_of_date
  expect b.read(7) == filled(0)
}

test "a copy that's put back opens with the tiles that it had" {
  var a = Store.format()
  a.write(7, filled(1))
  backup = every_sector()
  a.write(7, filled(2))
  a.write(9, filled(3))
  Drive.write(0, backup)

  b = Store.open()
  expect b.read(7) == filled(1) and b.read(9) == filled(0)
}

test "a misfit leaves the earlier Store working" {
  var a = Store.format()
  a.write(7, filled(1))
  expect Store.format(513) fails :bad_block_size
  expect a.read(7) == filled(1)
  expect a.write(9, filled(2)) succeeds
}

test "after two openings that are cut, the earlier Store's write is either kept or refused" {
  set_time_limit(120s)
  var a = Store.format()
  a.write(7, filled(1))
  for tear in [each(tears), each(tears)] {
    Drive.cut_power_after(0, tear)  // This opening writes only one sector.
    expect Store.open() fails PowerLost {}
    Drive.restore_power()
  }

  expected = {
    a.write(9, filled(2))
    filled(2)
  } catch Refusal(reason) {
    expect reason == :out_of_date
    filled(0)
  }

  b = Store.open()
  expect b.read(7) == filled(1) and b.read(9) == expected
  for block in [7, 9] { expect a.read(block) fails :out_of_date }
}

// If it carried on once the label was gone, its writes would be on a disk that can't be opened.
test "a format that's cut after it has changed anything puts the earlier Store out of date" {
  var disk = SimulatedDisk(tiny)
  is_old = each(false, true)
  var earlier = with Drive = edit disk {
    if is_old { format_the_old_way(tiny_block_size) } else { _ = Store.format(tiny_block_size) }
    Store.open()
  }

  before = with Drive = edit disk { every_sector() }
  disk.cut_power_after(each(0..40), each(tears))
  with Drive = edit disk {
    _ = Store.format(tiny_block_size) catch PowerLost(_) {}
  }

  disk.restore_power()
  with Drive = edit disk {
    if every_sector() == before {
      earlier.write(5, tile(1))
      expect Store.open().read(5) == tile(1)
    } else {
      expect earlier.write(5, tile(1)) fails :out_of_date
    }

    _ = Store.format(tiny_block_size)
    expect earlier.read(5) fails :out_of_date
  }
}
