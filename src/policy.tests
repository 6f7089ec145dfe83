import ./log_map { Entry, LogMap }

// Takes the sequence numbers of each band's pending updates, and chooses at update 100.
fn choice(bands: List<List<Sequence>>) -> Int {
  var map = LogMap(bands.size)
  for band, sequences in bands {
    for sequence in sequences {
      map.record(band, sequence, Entry { slot: sequence, sequence })
    }
  }

  band_to_clean(map, 100, turn: 0)
}

test "of two backlogs of the same age, the larger is cleaned" {
  expect choice([[49, 51], [48, 50, 52], []]) == 1
}

test "a finished cluster is cleaned before a larger one that's still growing" {
  expect choice([[97, 98, 99, 100], [10, 11], []]) == 1
}

test "a straggler isn't worth a rewrite, however old it is" {
  expect choice([[1], [97, 98, 99]]) == 1
}

test "a band with nothing pending is never cleaned, even if no update has waited" {
  expect choice([[], [100], []]) == 1
}

test "a hot spot waits longer than a band that's seldom cleaned" {
  var map = LogMap(2)
  map.record(0, 0, Entry { slot: 0, sequence: 1 })
  map.clear_band(0)
  map.record(0, 0, Entry { slot: 0, sequence: 2 })
  map.record(1, 1, Entry { slot: 1, sequence: 3 })
  expect band_to_clean(map, 100, turn: 0) == 1
}

test "of two backlogs that are worth the same, the first band's is cleaned" {
  var map = LogMap(2)
  for band in each([0, 1], [1, 0]) { map.record(band, band, Entry { slot: band, sequence: 100 }) }
  expect band_to_clean(map, 100, turn: 0) == 0
}

test "among very many backlogs, the best is found within a few turns" {
  oldest = each(0, 255, 256, 998, 999)
  var map = LogMap(2000)
  for band in 0..1000 {
    map.record(band, band, Entry { slot: band, sequence: if band == oldest { 1 } else { 50 } })
  }

  chosen = List.filled_by(4, turn => band_to_clean(map, 100, turn))
  expect chosen.has(oldest) and chosen.all(band => band < 1000)
}
