// Chooses a slot for a pallet, going by the record.
import ./bugs { impossible }
import ./layout { BayId, BayNumber, Layout, Level, Side, Slot }
import ./pallet { Demand, Pallet }
import ./record { Entry, Record }
import ./travel { Position }

// An empty slot that the forks can reach.
pub data Opening {
  slot: Slot,
  level: Level,
  spare_load: Int,  // How many more kilograms its bay can carry.
  behind: Entry?,   // The pallet that it would block.
  zone: Demand,
  trip_ms: Int,  // From the crane to the slot, and on to where the crane goes next.
}

// Whether the record bears out what the opening says of its slot.
pub spec fn Opening.is_true_of(self, shape: Layout, stock: Record) -> Bool {
  shape.has_slot(@slot)
    and @level == shape.levels[@slot.level - 1]
    and not stock.is_locked(@slot.bay)
    and stock.contents(@slot) is none
    and stock.contents(Slot { ..@slot, depth: :front }) is none
    and @spare_load <= shape.bay_limit - stock.load(@slot.bay, shape.levels.size)
}

// The crane is at `from`, and the next pallet that it will fetch is at `next`, if that's a slot.
pub fn openings(shape: Layout, stock: Record, from: Position, next: Slot?) -> List<Opening> {
  claim every opening in result { opening.is_true_of(shape, stock) }
  claim before impossible(_) { next is some(slot) and not shape.has_slot(slot) }

  onward = if next is some(slot) { travel.position_of(shape, slot) } else { travel.station }
  var found = List<Opening>()
  for number in 1..=shape.bays_per_side {
    for side in Side.all {
      bay = BayId { side, number }
      if stock.is_locked(bay) { continue }
      entries = stock.in_bay(bay)
      spare_load = shape.bay_limit - entries.sum(entry => entry.pallet.weight)
      proof record.entries_cover_load(stock, bay, entries, shape.levels.size)
      for index, level in shape.levels {
        rear = Slot { bay, level: index + 1, depth: :rear }
        front = Slot { ..rear, depth: :front }

        // Blocking the next fetch would undo the work of clearing the way to it.
        if next == rear or entries.any(entry => entry.place == :slot(front)) { continue }
        behind = entries.first_where(entry => entry.place == :slot(rear))
        position = travel.position_of(shape, rear)
        found.push(Opening {
          slot: if behind is none { rear } else { front },
          level,
          spare_load,
          behind,
          zone: zone_of(shape, number),
          trip_ms: travel.ms_between(from, position) + travel.ms_between(position, onward),
        })
      }
    }
  }

  found
}

// The third of the aisle that's nearest to the station is for the fastest goods.
fn zone_of(shape: Layout, bay: BayNumber) -> Demand {
  require bay <= shape.bays_per_side
  claim never panics

  Demand.all[(bay - 1) * Demand.all.size / shape.bays_per_side]
}

pub fn choose(offered: [Opening], pallet: Pallet) -> Opening? {
  // A pallet gets a slot exactly when one of these has room for it, and then it gets such a one.
  claim (result is not none) == any opening in offered { has_room(opening, pallet) }
  claim if result is some(chosen) { offered.has(chosen) and has_room(chosen, pallet) }

  offered
    .filter(opening => opening.level.holds(pallet) and pallet.weight <= opening.spare_load)
    .min_by(opening => cost(opening, pallet))
}

spec fn has_room(opening: Opening, pallet: Pallet) -> Bool {
  pallet.height <= opening.level.max_height
    and pallet.weight <= opening.level.max_weight
    and pallet.weight <= opening.spare_load
}

// The openings, summed up as the most spare load that one has on each kind of level. The largest
// aisle has thousands of openings, and thousands of pallets may have to be tried against them.
pub type Room { spare_loads: Map<Level, Int> }

pub fn room_in(offered: [Opening]) -> Room {
  claim every pallet: Pallet {
    result.fits(pallet) == any opening in offered { has_room(opening, pallet) }
  }

  var spare_loads = Map<Level, Int>()
  for opening in offered {
    edit most = spare_loads.get_or_insert(opening.level, opening.spare_load)
    most = max(most, opening.spare_load)
  }

  Room { spare_loads }
}

// Whether `choose` would find the pallet a slot.
pub fn Room.fits(self, pallet: Pallet) -> Bool {
  @spare_loads.any((level, spare_load) => level.holds(pallet) and pallet.weight <= spare_load)
}

// Each part only breaks the ties of those before it.
fn cost(opening: Opening, pallet: Pallet) -> (Bool, Int, Int, Int, Int, Int) {
  blocks_order = opening.behind?.order is not none
  zones_away = (Int(opening.zone) - Int(pallet.demand)).abs()
  (
    blocks_order,
    opening.level.max_height,  // Tall slots are kept for tall pallets,
    zones_away,
    blocking_cost(opening, pallet),
    opening.level.max_weight,  // and strong ones for heavy pallets.
    opening.trip_ms,
  )
}

// Blocking goods that are in more demand is the likeliest to cost a move later.
fn blocking_cost(opening: Opening, pallet: Pallet) -> Int {
  behind = opening.behind else return 0
  if Int(behind.pallet.demand) < Int(pallet.demand) { 2 } else { 1 }
}
