import ./layout { BayId, Depth, Place }
import ./pallet { Pallet }

fn in_lane(level: layout.LevelNumber, depth: Depth) -> Place {
  :slot(Slot { bay: BayId { side: :left, number: 1 }, level, depth })
}

// Each pallet has a place, an article and a lot. They get the labels 1, 2 and so on.
fn free_pallets_of(pallets: [(Place, Int, Int)]) -> FreePallets {
  var record = Record()
  for i, (place, article, lot) in pallets {
    pallet = Pallet { label: i + 1, weight: 500, height: 1000, demand: :fast }
    record.add(pallet, place, Goods { article, lot })
  }

  FreePallets(record, Set.of<Article>([41, 42]))
}

test "pallets go by lot, then by being unblocked, then by not being in front, then by label" {
  var free = free_pallets_of([
    (in_lane(1, :rear), 41, 2),
    (in_lane(2, :rear), 41, 1),
    (in_lane(3, :front), 41, 1),
    (in_lane(4, :front), 41, 1),
    (in_lane(3, :rear), 41, 1),
    (:stand, 41, 1),
    (in_lane(5, :rear), 41, 1),
    (in_lane(2, :front), 43, 0),
  ])

  for label in [6, 7, 3, 5, 4, 2, 1] { expect free.take_best(41) == label }
  expect free.take_best(41) is none
}

test "a pallet that's reserved no longer blocks one of another article" {
  var free = free_pallets_of([
    (in_lane(1, :front), 41, 1),
    (in_lane(2, :rear), 41, 1),
    (in_lane(2, :front), 42, 1),
  ])
  expect free.take_best(42) == 3
  expect free.take_best(42) is none
  expect free.take_best(41) == 2
}
