test "the newer copy of a block wins, in whichever order they're found" {
  older = Entry { slot: 4, sequence: 1 }
  newer = Entry { slot: 2, sequence: 7 }
  var map = LogMap(1)
  for entry in each([older, newer], [newer, older]) { map.record(0, 9, entry) }
  expect map.find(0, 9) == newer
  expect map.backlogs[0].newest == 7
  expect map.take_slot() == 4
  expect map.take_slot() is none
}

test "clearing a band frees all of its slots, and no others" {
  var map = LogMap(2)
  map.record(0, 0, Entry { slot: 0, sequence: 1 })
  map.record(1, 8, Entry { slot: 1, sequence: 2 })
  map.record(0, 3, Entry { slot: 2, sequence: 3 })
  map.clear_band(0)
  expect map.free == [0, 2]
  expect map.find(0, 0) is none and map.find(0, 3) is none
  expect map.find(1, 8)?.slot == 1
  expect map.backlogs.map(backlog => backlog.cleared_lately) == [2, 0]
  map.fade_history()
  expect map.backlogs[0].cleared_lately == 1
}
