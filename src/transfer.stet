// Copies bytes from and to a simulated disk, which is where nearly all of its time goes.
//
// One core can only have so many fetches from memory under way, so a long transfer is shared among
// the cores. Each tends to get the same part every time, which is then still in its own cache.

const line_size = 64
const page_size = 4096

// Waking the other cores isn't worth it for less than this.
const long_transfer = 256 << 10
const part_size = 64 << 10

// The same as `copy_from`, for bytes that are unlikely to be in a cache.
pub fn fetch(edit to: [u8], from: [u8]) {
  require to.size == from.size
  tested claim to == from

  if to.size < long_transfer {
    for at in 0..min(from.size, page_size) by line_size {
      from.prefetch(at)
      to.prefetch(at)
    }

    to.copy_from(from)
  } else {
    to.parallel_chunks(
      part_size,
      (start, edit part) => copy_reading_ahead(edit part, from[start..]),
    )
  }
}

// The same as `copy_from`, for bytes that were used a moment ago.
pub fn store(edit to: [u8], from: [u8]) {
  require to.size == from.size
  tested claim to == from

  if to.size < long_transfer {
    to.copy_from(from)
  } else {
    to.parallel_chunks(part_size, (start, edit part) => part.copy_from(from[start..][..part.size]))
  }
}

// With each page that it copies, it fetches an eighth of each of the next eight. The processor
// follows each page as a stream of its own, so that's a third quicker than a page at a time.
simd fn copy_reading_ahead(edit to: [u8], from: [u8]) {
  require to.size <= from.size

  var page: Size = 0
  while page + page_size <= to.size {
    for step in 0..8 {
      for eighth in 0..8 {
        from.prefetch(page + (eighth + 1) * page_size + ((7 - eighth) * 8 + step) * line_size)
        at = page + (step * 8 + eighth) * line_size
        var line = [u8(0); line_size]
        for k in 0..line_size { line[k] = from[at + k] }
        for k in 0..line_size { to[at + k] = line[k] }
      }
    }

    page += page_size
  }

  to[page..].copy_from(from[page..to.size])
}
