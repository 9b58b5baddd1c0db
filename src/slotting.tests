import ./record { Order }

fn shape_of(bays: BayNumber, levels: [Str], bay_limit: layout.BayLimit = 99_999) -> Layout {
  Layout {
    bays_per_side: bays,
    levels: levels.map(level => Level.read(level) else panic("a bad level")),
    bay_limit,
  }
}

fn left(number: BayNumber, level: layout.LevelNumber, depth: layout.Depth) -> Slot {
  Slot { bay: BayId { side: :left, number }, level, depth }
}

fn right(number: BayNumber, level: layout.LevelNumber, depth: layout.Depth) -> Slot {
  Slot { bay: BayId { side: :right, number }, level, depth }
}

const plain = Pallet { label: 99, weight: 500, height: 1000, demand: :fast }

// The pallets get the labels 1, 2 and so on.
fn record_of(pallets: [(Slot, Demand)]) -> Record {
  var record = Record()
  for i, (slot, demand) in pallets {
    record.add(Pallet { ..plain, label: i + 1, demand }, :slot(slot))
  }

  record
}

fn slot_for(shape: Layout, record: Record, pallet: Pallet, next: Slot? = none) -> Slot? {
  choose(openings(shape, record, travel.station, next), pallet, none)?.slot
}

test "a pallet gets the lowest ceiling and the weakest level that will do" {
  shape = shape_of(1, ["2000:1500", "1200:1000", "1200:0600"])
  expect slot_for(shape, Record(), Pallet { ..plain, weight: 600, height: 1200 })
    == left(1, 3, :rear)
  expect slot_for(shape, Record(), Pallet { ..plain, weight: 601 }) == left(1, 2, :rear)
  expect slot_for(shape, Record(), Pallet { ..plain, height: 1201 }) == left(1, 1, :rear)
  expect slot_for(shape, Record(), Pallet { ..plain, weight: 1501 }) is none
}

test "the faster the goods, the nearer to the station" {
  shape = shape_of(9, ["2000:1500"])
  expect Demand.all.map(demand => slot_for(shape, Record(), Pallet { ..plain, demand })?.bay.number)
    == [some(1), some(4), some(7)]
}

test "a bay isn't loaded past its limit" {
  shape = shape_of(1, ["2000:1500", "2000:1500"], bay_limit: 1_200)
  record =
    record_of([(left(1, 1, :rear), :fast), (left(1, 2, :rear), :fast), (right(1, 1, :rear), :fast)])
  expect slot_for(shape, record, Pallet { ..plain, weight: 700 }) == right(1, 2, :rear)
  expect slot_for(shape, record, Pallet { ..plain, weight: 701 }) is none
}

test "a pallet fits only if one opening has both the level and the spare weight for it" {
  shape = shape_of(1, ["2000:1500", "1200:1500"], bay_limit: 1_400)
  record = record_of([
    (left(1, 1, :front), :fast),
    (right(1, 1, :rear), :fast),
    (right(1, 2, :rear), :fast),
  ])
  room = room_in(openings(shape, record, travel.station, none))
  expect room.fits(Pallet { ..plain, weight: 900, height: 1200 })
  expect room.fits(Pallet { ..plain, weight: 400, height: 2000 })
  expect not room.fits(Pallet { ..plain, weight: 901, height: 1200 })
  expect not room.fits(Pallet { ..plain, weight: 401, height: 1201 })
  expect not room.fits(Pallet { ..plain, weight: 400, height: 2001 })
}

test "an empty slot behind a full one isn't offered" {
  record = record_of([(left(1, 1, :front), :fast), (right(1, 1, :front), :fast)])
  expect slot_for(shape_of(1, ["2000:1500"]), record, plain) is none
}

test "a pallet blocks nothing, or else slower goods, and last of all goods that are ordered" {
  shape = shape_of(1, ["2000:1500"])
  medium = Pallet { ..plain, demand: :medium }
  expect slot_for(shape, record_of([(left(1, 1, :rear), :slow)]), medium) == right(1, 1, :rear)

  var record = record_of([(left(1, 1, :rear), :fast), (right(1, 1, :rear), :slow)])
  expect slot_for(shape, record, medium) == right(1, 1, :front)
  record.add_order(2, :fetch, 1)
  expect slot_for(shape, record, medium) == left(1, 1, :front)
}

test "the next pallet to be fetched is never blocked" {
  record = record_of([(left(1, 1, :rear), :fast), (right(1, 1, :front), :fast)])
  expect slot_for(shape_of(1, ["2000:1500"]), record, plain, next: left(1, 1, :rear)) is none
}

test "of equal slots, a pallet gets one on the way to the next fetch" {
  shape = shape_of(30, ["2000:1500", "2000:1500", "2000:1500"])
  next = right(6, 3, :rear)
  expect slot_for(shape, record_of([(next, :fast)]), plain) == left(1, 1, :rear)
  expect slot_for(shape, record_of([(next, :fast)]), plain, next) == left(6, 3, :rear)
}

const bolts = Goods { article: 41, lot: 1 }

// An opening that's the better or the worse one in each respect, in the order that NOTES.md gives.
fn opening_with(is_worse: [Bool]) -> Opening {
  [blocks_order, is_taller, is_mixed, is_out_of_zone, blocks_faster, is_stronger, is_farther] =
    is_worse else panic("there are seven respects")
  Opening {
    slot: left(1, 1, :front),
    level: Level {
      max_height: if is_taller { 2000 } else { 1999 },
      max_weight: if is_stronger { 1000 } else { 999 },
    },
    spare_weight: 1000,
    behind: Entry {
      pallet: Pallet { ..plain, label: 1, demand: if blocks_faster { :fast } else { :medium } },
      place: :slot(left(1, 1, :rear)),
      order: if blocks_order { Order { direction: :fetch, number: 1, turn: 1 } } else { none },
      goods: Goods { ..bolts, lot: if is_mixed { 2 } else { 1 } },
    },
    zone: if is_out_of_zone { :fast } else { :medium },
    trip_ms: if is_farther { 5_001 } else { 5_000 },
  }
}

test "each respect in which a slot is ranked outweighs all of those after it" {
  deciding = each(0..7)
  winner = opening_with(List.filled_by(7, i => i > deciding))
  loser = opening_with(List.filled_by(7, i => i == deciding))
  medium = Pallet { ..plain, demand: :medium }
  expect choose([winner, loser], medium, bolts) == winner
  expect choose([loser, winner], medium, bolts) == winner
}

test "a pallet joins only its own article and lot, and one with no goods joins nothing" {
  all_goods: List<Goods?> = [none, bolts, Goods { ..bolts, lot: 2 }, Goods { ..bolts, article: 42 }]
  (behind, goods) = (each(all_goods), each(all_goods))
  var record = Record()
  record.add(Pallet { ..plain, label: 1 }, :slot(left(1, 1, :rear)), behind)
  offered = openings(shape_of(1, ["2000:1500"]), record, travel.station, none)
  expect choose(offered, plain, goods)?.slot
    == if goods is not none and goods == behind { left(1, 1, :front) } else { right(1, 1, :rear) }
}
