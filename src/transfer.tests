import random

test "a transfer of any size is a plain copy" {
  size = each(0, 511, 512, page_size + 24, long_transfer - 1, long_transfer, long_transfer + 4609)
  var rng = random.new(size)
  from = rng.bytes(size)
  var to = List.filled(size, u8(9))
  transfer(edit to, from)
  expect to == from
}
