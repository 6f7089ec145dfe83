// Copies bytes from and to a simulated disk, which is where nearly all of its time goes.
//
// One core can only have so many fetches from memory under way, so a long transfer is shared among
// the cores. Each tends to get the same part every time, which is then still in its own cache.

const line_size = 64
const stride = 8 * line_size
const page_size = 8 * stride

// Waking the other cores isn't worth it for less than this.
const long_transfer = 256 << 10
const part_size = 128 << 10

// Does what `copy_from` does, and is quicker when the bytes aren't in a cache.
pub fn transfer(edit to: [u8], from: [u8]) {
  require to.size == from.size
  claim to == from

  if to.size < long_transfer {
    copy_in_order(edit to, from)
  } else {
    to.parallel_chunks(
      part_size,
      (start, edit part) => copy_reading_ahead(edit part, from[start..]),
    )
  }
}

// The same as `transfer`, for when much of a long `to` may already be right, as in a band that's
// rewritten. Long runs of zeros that are written over a fresh disk then take no memory.
pub fn transfer_changes(edit to: [u8], from: [u8]) {
  require to.size == from.size
  claim to == from

  if to.size < long_transfer {
    copy_in_order(edit to, from)
  } else {
    to.parallel_chunks(part_size, (start, edit part) => copy_changes(edit part, from[start..]))
  }
}

// With AVX-512, a block comes from memory a quarter sooner this way than by `copy_from`. Stores
// wait for their lines in turn, so it also pays to ask for each line just before it's stored.
simd fn copy_in_order(edit to: [u8], from: [u8]) {
  require to.size == from.size

  var at: Size = 0
  while at + stride <= to.size {
    for line in 0..8 {
      to.prefetch(at + line * line_size)
      copy_line(edit to, from, at + line * line_size)
    }

    at += stride
  }

  if at < to.size { to[at..].copy_from(from[at..]) }
}

// With each page that it copies, it fetches an eighth of each of the next eight. The processor
// follows each page as a stream of its own, so that's a third quicker than a page at a time.
simd fn copy_reading_ahead(edit to: [u8], from: [u8]) {
  require to.size <= from.size

  var page: Size = 0
  while page + page_size <= to.size {
    for step in 0..8 {
      for eighth in 0..8 {
        from.prefetch(page + (eighth + 1) * page_size + (7 - eighth) * stride + step * line_size)
        copy_line(edit to, from, page + step * stride + eighth * line_size)
      }
    }

    page += page_size
  }

  to[page..].copy_from(from[page..to.size])
}

simd fn copy_changes(edit to: [u8], from: [u8]) {
  require to.size <= from.size
  claim to == from[..to.size]

  var at: Size = 0
  while at + stride <= to.size {
    if stride_differs(to, from, at) {
      for line in 0..8 { copy_line(edit to, from, at + line * line_size) }
    }

    at += stride
  }

  to[at..].copy_from(from[at..to.size])
}

inline fn stride_differs(to: [u8], from: [u8], at: Size) -> Bool {
  require at + stride <= to.size <= from.size
  claim result or every k in at..at + stride { to[k] == from[k] }

  var changes = [u64(0); 8], any_change: u64 = 0
  for line in 0..8 {
    invariant every word in 0..line * 8 {
      changes[word % 8] != 0 or to.load_le64(at + word * 8) == from.load_le64(at + word * 8)
    }

    for k in 0..8 {
      start = at + (line * 8 + k) * 8
      changes[k] |= to.load_le64(start) ^ from.load_le64(start)
    }
  }

  for k in 0..8 {
    invariant any_change != 0 or every done in 0..k { changes[done] == 0 }

    any_change |= changes[k]
  }

  prove every k in at..at + stride { any_change != 0 or to[k] == from[k] } by {
    word = (k - at) / 8
    loads_same(to, at + word * 8, from, at + word * 8)
  }

  any_change != 0
}

// A line is eight words and not 64 bytes, since a development build copies its lanes one by one.
inline fn copy_line(edit to: [u8], from: [u8], at: Size) {
  require at + line_size <= to.size <= from.size

  var line = [u64(0); 8]
  for k in 0..8 { line[k] = from.load_le64(at + k * 8) }
  for k in 0..8 { to.store_le64(at + k * 8, line[k]) }
}
