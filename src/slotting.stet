// Chooses a slot for a pallet, going by the record.
part proofs/slotting

import ./bugs { impossible }
import ./layout { BayId, BayNumber, Layout, Level, Side, Slot, front_of, rear_of }
import ./pallet { Demand, Goods, Pallet }
import ./record { Entry, Record, entries_cover_bay_weight }
import ./travel { Position }

// An empty slot that the forks can reach.
pub data Opening {
  slot: Slot,
  level: Level,
  spare_weight: Int,  // How many more kilograms its bay can carry.
  behind: Entry?,     // The pallet that it would block.
  zone: Demand,
  trip_ms: Int,  // From the crane to the slot, and on to where the crane goes next.
}

// Whether the record bears out what the opening says of its slot.
pub spec fn Opening.is_true_of(self, shape: Layout, record: Record) -> Bool {
  shape.has_slot(@slot)
    and @level == shape.levels[@slot.level - 1]
    and not record.is_locked(@slot.bay)
    and record.contents(@slot) is none
    and record.contents(front_of(@slot)) is none
    and @spare_weight <= shape.bay_limit - record.bay_weight(@slot.bay, shape.levels.size)
}

// The crane is at `from`, and the next pallet that it will fetch is at `next`, if that's a slot.
pub fn openings(shape: Layout, record: Record, from: Position, next: Slot?) -> List<Opening> {
  claim every opening in result { opening.is_true_of(shape, record) }

  // Just the open lanes are offered, each with all the weight that its bay can spare.
  claim offers_lanes_before(result, shape, record, next, shape.bays_per_side + 1, 0, 0)
  claim every opening in result {
    is_in_open_lane(shape, record, opening.slot, next)
      and opening.spare_weight == spare_weight_of(shape, record, opening.slot.bay)
  }

  // They have room for a pallet exactly when it has a slot.
  claim every pallet: Pallet {
    (any opening in result { has_room(opening, pallet) })
      == has_slot_for(shape, record, pallet, next)
  } by {
    room_means_a_slot(result, shape, record, next)
  }

  claim before impossible(_) { next is some(slot) and not shape.has_slot(slot) }

  onward = if next is some(slot) { travel.position_of(shape, slot) } else { travel.station }
  var found = List<Opening>()
  for number in 1..=shape.bays_per_side {
    for side_index, side in Side.all {
      invariant offers_lanes_before(found, shape, record, next, number, side_index, 0)

      bay = BayId { side, number }
      if record.is_locked(bay) { continue }
      entries = record.in_bay(bay)
      spare_weight = shape.bay_limit - entries.sum(entry => entry.pallet.weight)
      proof entries_cover_bay_weight(record, bay, entries, shape.levels.size)
      for index, level in shape.levels {
        invariant offers_lanes_before(found, shape, record, next, number, side_index, index)

        rear = Slot { bay, level: index + 1, depth: :rear }
        front = rear.front()

        // Blocking the next fetch would undo the work of clearing the way to it.
        if next == rear or entries.any(entry => entry.place == :slot(front)) { continue }
        behind = entries.first_where(entry => entry.place == :slot(rear))
        position = travel.position_of(shape, rear)
        found.push(Opening {
          slot: if behind is none { rear } else { front },
          level,
          spare_weight,
          behind,
          zone: zone_of(shape, number),
          trip_ms: travel.ms_between(from, position) + travel.ms_between(position, onward),
        })
      }
    }
  }

  found
}

// The third of the aisle that's nearest to the station is for the fastest goods.
fn zone_of(shape: Layout, bay: BayNumber) -> Demand {
  require bay <= shape.bays_per_side
  claim never panics

  Demand.all[(bay - 1) * Demand.all.size / shape.bays_per_side]
}

pub fn choose(offered: [Opening], pallet: Pallet, goods: Goods?) -> Opening? {
  // A pallet gets a slot exactly when one of these has room for it, and then it gets such a one.
  claim (result is not none) == any opening in offered { has_room(opening, pallet) }
  claim if result is some(chosen) { offered.has(chosen) and has_room(chosen, pallet) }

  offered
    .filter(opening => opening.level.holds(pallet) and pallet.weight <= opening.spare_weight)
    .min_by(opening => cost(opening, pallet, goods))
}

spec fn has_room(opening: Opening, pallet: Pallet) -> Bool {
  pallet.height <= opening.level.max_height
    and pallet.weight <= opening.level.max_weight
    and pallet.weight <= opening.spare_weight
}

// The openings, summed up as the most spare weight that one has on each kind of level. The largest
// aisle has thousands of openings, and thousands of pallets may have to be tried against them.
pub type Room { spare_weights: Map<Level, Int> }

pub fn room_in(offered: [Opening]) -> Room {
  claim every pallet: Pallet {
    result.fits(pallet) == any opening in offered { has_room(opening, pallet) }
  }

  var spare_weights = Map<Level, Int>()
  for opening in offered {
    edit most = spare_weights.get_or_insert(opening.level, opening.spare_weight)
    most = max(most, opening.spare_weight)
  }

  Room { spare_weights }
}

// Whether `choose` would find the pallet a slot.
pub fn Room.fits(self, pallet: Pallet) -> Bool {
  @spare_weights.any((level, spare_weight) => level.holds(pallet) and pallet.weight <= spare_weight)
}

// Each part only breaks the ties of those before it.
fn cost(opening: Opening, pallet: Pallet, goods: Goods?) -> (Bool, Int, Bool, Int, Int, Int, Int) {
  blocks_order = opening.behind?.order is not none
  joins_its_lot = goods is not none and opening.behind?.goods == goods
  zones_away = (Int(opening.zone) - Int(pallet.demand)).abs()
  (
    blocks_order,
    opening.level.max_height,  // Tall slots are kept for tall pallets,
    not joins_its_lot,
    zones_away,
    blocking_cost(opening, pallet),
    opening.level.max_weight,  // and strong ones for heavy pallets.
    opening.trip_ms,
  )
}

// Blocking goods that are in more demand is the likeliest to cost a move later.
fn blocking_cost(opening: Opening, pallet: Pallet) -> Int {
  behind = opening.behind else return 0
  if Int(behind.pallet.demand) < Int(pallet.demand) { 2 } else { 1 }
}

// ## For claims

// Whether, by the record, some open lane has the height and the weight to spare for the pallet.
pub spec fn has_slot_for(shape: Layout, record: Record, pallet: Pallet, next: Slot?) -> Bool {
  any slot: Slot {
    is_in_open_lane(shape, record, slot, next)
      and shape.has_room_for(slot, pallet)
      and pallet.weight <= spare_weight_of(shape, record, slot.bay)
  }
}

// Whether the forks may take a pallet into this slot's lane, when the next fetch is at `next`.
spec fn is_in_open_lane(shape: Layout, record: Record, slot: Slot, next: Slot?) -> Bool {
  shape.has_slot(slot)
    and not record.is_locked(slot.bay)
    and record.contents(front_of(slot)) is none
    and next != rear_of(slot)
}

// How many more kilograms the bay can carry. A proof can't tell that the store's index lists each
// pallet just once, so it only knows that this is no more than `Record.bay_weight` leaves.
spec fn spare_weight_of(shape: Layout, record: Record, bay: BayId) -> Int {
  shape.bay_limit - record.in_bay(bay).sum(entry => entry.pallet.weight)
}
