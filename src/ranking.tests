type Band = Size where it < 4
type Step = add(Band) | clear(Band)

test "a ranking agrees with a plain list of sizes" (steps: List<Step>) {
  var ranking = Ranking(4), sizes = List.filled(4, 0)
  for step in steps {
    match step {
      :add(band) => {
        ranking.add_one(band)
        sizes[band] += 1
      }
      :clear(band) => {
        ranking.clear(band)
        sizes[band] = 0
      }
    }

    expect ranking.total == sizes.sum()
    for size in 0..=ranking.total + 1 {
      expect ranking.with_at_least(size).sorted()
        == List.filled_by(4, band => Size(band)).filter(band => sizes[band] >= size)
    }
  }
}
