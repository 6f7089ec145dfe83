expect quarter_gigabyte.sectors() * sector_size == 256 << 20

test "a transfer is whole sectors, and ends on the disk" {
  last = quarter_gigabyte.sectors() - 1
  expect quarter_gigabyte.holds(last, 512)
  expect not quarter_gigabyte.holds(last, 1024)
  expect not quarter_gigabyte.holds(0, 511)
}

test "any geometry's bytes can be counted" (shape: Geometry) {
  expect Size.of(shape.sectors() * sector_size) is not none
}
