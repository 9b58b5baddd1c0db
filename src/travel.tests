import ./layout { BayId }

fn ms_from_station(bay: layout.BayNumber, level: layout.LevelNumber) -> Int {
  slot = Slot { bay: BayId { side: :left, number: bay }, level, depth: :front }
  ms_between(station, position_of(layout.standard, slot))
}

test "a trip takes as long as the slower of driving and lifting" {
  expect ms_between(station, station) == 0
  expect ms_from_station(15, 1) == 2_000 + 7_000
  expect ms_from_station(15, 3) == 2_000 + 7_000
  expect ms_from_station(1, 3) == 2_000 + 5_250
}
