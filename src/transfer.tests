import random

test "a transfer of any size is a plain copy" {
  size = each(0, 511, 512, page_size + 24, long_transfer - 1, long_transfer, long_transfer + 4609)
  var rng = random.new(size)
  from = rng.bytes(size)
  var to = List.filled(size, u8(9))
  if each(false, true) { transfer_changes(edit to, from) } else { transfer(edit to, from) }
  expect to == from
}

test "a change to any one byte is copied" {
  var to = List.filled(2 * stride + 24, u8(9)), from = copy to
  for at in 0..from.size {
    from[at] ^= u8(1) << (at % 8)
    copy_changes(edit to, from)
    expect to == from
  }
}
