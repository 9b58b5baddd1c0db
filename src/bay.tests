fn pallet_of(weight: pallet.Weight, height: pallet.Height) -> Pallet {
  Pallet { label: 1, weight, height, demand: :fast }
}

fn two_levels() -> Bay {
  Bay(Layout {
    bays_per_side: 1,
    levels: [
      Level { max_height: 1800, max_weight: 1000 },
      Level { max_height: 1200, max_weight: 600 },
    ],
    bay_limit: 2_500,
  })
}

test "the forks reach a rear slot only while the front one is empty" {
  var bay = two_levels()
  bay.set_down(1, :front, pallet_of(100, 100))
  expect bay.set_down(1, :rear, pallet_of(200, 100)) fails :front_occupied

  bay.plant(1, :rear, pallet_of(200, 100))
  expect bay.pick_up(1, :rear) fails :front_occupied
  expect bay.pick_up(1, :front).weight == 100
  expect bay.pick_up(1, :rear).weight == 200
  expect bay.pick_up(1, :rear) fails :empty
}

test "each limit can be reached, and not passed" {
  var bay = two_levels()
  expect bay.set_down(2, :rear, pallet_of(600, 1201)) fails :too_tall
  expect bay.set_down(2, :rear, pallet_of(601, 1200)) fails :too_heavy
  bay.set_down(2, :rear, pallet_of(600, 1200))
  expect bay.set_down(2, :rear, pallet_of(1, 1)) fails :occupied

  bay.set_down(1, :rear, pallet_of(1000, 1800))
  expect bay.set_down(1, :front, pallet_of(901, 1800)) fails :overload
  bay.set_down(1, :front, pallet_of(900, 1800))
}
