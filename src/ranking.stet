// Keeps the bands in order of how many updates each has pending, so that the fullest are found
// without a search. Each update costs one swap as it comes, and one as it's cleared.

pub type Ranking {
  pub readonly sizes: List<Size>,  // Each band's number of updates.
  pub readonly total: Size = 0,
  order: List<Size>,             // The bands, fullest first.
  places: List<Size>,            // Where each band is in that order.
  fuller_than: List<Size> = [],  // For each size, how many bands have more updates than that.
}
  claim @total == @sizes.sum()
  claim @order.size == @sizes.size and @places.size == @sizes.size
  claim every band, place in @places { place < @order.size and @order[place] == band }
  claim every place, band in @order { band < @places.size and @places[band] == place }
  claim every size in @sizes { size <= @fuller_than.size }
  claim every count in @fuller_than { count <= @order.size }
  claim every size, count in @fuller_than {
    every band, place in @places { (place < count) == (@sizes[band] > size) }
  }

pub fn Ranking.new(bands: Size) -> Ranking {
  claim result.sizes.size == bands and every size in result.sizes { size == 0 }

  in_order = List.filled_by(bands, band => Size(band))
  Ranking { sizes: List.filled(bands, Size(0)), order: in_order, places: in_order }
}

// The bands that have at least this many updates.
pub fn Ranking.with_at_least(self, size: Size) -> [Size] {
  claim every band in result { band < @sizes.size and @sizes[band] >= size }
  claim every band, its_size in @sizes { its_size < size or result.has(band) }

  if size == 0 { return @order }
  if size > @fuller_than.size { return @order[..0] }
  @order[..@fuller_than[size - 1]]
}

pub fn Ranking.add_one(edit self, band: Size) {
  claim @sizes.size == (old @sizes).size
  claim every other, size in @sizes { size == (old @sizes)[other] + Int(other == band) }

  size = @sizes[band]
  if size == @fuller_than.size { @fuller_than.push(0) }
  move_to(edit @order, edit @places, band, @fuller_than[size])
  @fuller_than[size] += 1
  @sizes[band] += 1
  @total += 1
}

pub fn Ranking.clear(edit self, band: Size) {
  claim @sizes.size == (old @sizes).size
  claim every other, size in @sizes {
    size == if other == band { 0 } else { (old @sizes)[other] }
  }

  while @sizes[band] > 0 { @remove_one(band) }
}

fn Ranking.remove_one(edit self, band: Size) {
  claim @sizes.size == (old @sizes).size
  claim every other, size in @sizes { size == (old @sizes)[other] - Int(other == band) }

  size = @sizes[band] - 1
  @fuller_than[size] -= 1
  move_to(edit @order, edit @places, band, @fuller_than[size])
  @sizes[band] = size
  @total -= 1
}

// The band trades places with the one that's there.
fn move_to(edit order: [Size], edit places: [Size], band: Size, place: Size) {
  other = order[place]
  order.swap(place, places[band])
  places.swap(band, other)
}
