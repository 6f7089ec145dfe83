// A disk belongs to the Store that last opened or formatted it.

import ../drive { Drive, PowerLost, quarter_gigabyte }
import ../shingle { Store }
import ../simulator { SimulatedDisk }

with Drive = SimulatedDisk(quarter_gigabyte)

fn filled(byte: u8) -> List<u8> { List.filled(4096, byte) }

test "a Store can't write once another has opened its disk" {
  var a = Store.format()
  var b = Store.open()
  written = Drive.sectors_written
  expect a.write(7, filled(1)) fails _
  expect Drive.sectors_written == written

  b.write(9, filled(2))
  c = Store.open()
  expect c.read(7) == filled(0) and c.read(9) == filled(2)
}

test "a Store can't read once another has opened its disk, however many follow" {
  var a = Store.format(), buffer = filled(3)
  a.write(7, filled(1))
  b = Store.open()
  expect a.read(7) fails _
  expect a.read_into(7, edit buffer) fails _
  expect buffer == filled(3)
  expect a.read(-1) fails :no_such_block(-1)
  expect a.write(7, []) fails :wrong_size(0)
  expect b.read(7) == filled(1)

  for _ in 0..300 {
    _ = Store.open()
    expect a.read(7) fails _
    expect b.read(7) fails _
  }
}

test "a Store can't read or write once another has formatted its disk" {
  var a = Store.format()
  a.write(7, filled(1))
  b = Store.format()
  expect a.read(7) fails _
  expect a.write(7, filled(2)) fails _
  expect b.read(7) == filled(0)
}

test "a misfit leaves the earlier Store working" {
  var a = Store.format()
  a.write(7, filled(1))
  expect Store.format(513) fails :bad_block_size
  expect a.read(7) == filled(1)
  expect a.write(9, filled(2)) succeeds
}
