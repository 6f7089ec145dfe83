import random

test "a transfer of any size is a plain copy" {
  size = each(0, 512, page_size + 512, long_transfer - 1, long_transfer, long_transfer + 9 * 512)
  var rng = random.new(size)
  from = rng.bytes(size)
  var fetched = List.filled(size, u8(9)), stored = List.filled(size, u8(9))
  fetch(edit fetched, from)
  store(edit stored, from)
  expect fetched == from and stored == from
}
