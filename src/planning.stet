// Decides the crane's next move, going by the record. Only one move is planned at a time, so there
// is no plan to mend when an order arrives or the record is corrected.
import ./bugs { impossible }
import ./layout { Layout, Slot, front_of }
import ./pallet { Label, Pallet }
import ./record { Entry, Record }
import ./slotting { Opening }
import ./travel { Position }

// A move is a trip, and one cycle of the forks at its end.
pub type Move =
  | collect(label: Label)  // Takes a pallet from the inbound conveyor or the stand.
  | pick_up(slot: Slot)
  | set_down(slot: Slot)
  | deliver                  // Puts the load on the outbound conveyor.
  | set_aside                // Leaves the load at the station, since it has no slot.
  | turn_away(label: Label)  // Passes a pallet that has no slot straight to the outbound conveyor.

// Returns none for a move at the station.
pub fn Move.slot(self) -> Slot? {
  match self {
    :pick_up(slot) | :set_down(slot) => slot
    :collect(_) | :deliver | :set_aside | :turn_away(_) => none
  }
}

// Whether the move can be made, if the racks are as recorded.
pub spec fn Move.is_possible(self, shape: Layout, record: Record) -> Bool {
  load = record.entry_in(:forks)
  match self {
    :collect(label) => load is none and record.entry(label)?.place is some(:inbound | :stand)
    :pick_up(slot) => load is none
      and record.contents(slot) is not none
      and (slot.depth is :front or record.contents(front_of(slot)) is none)
    :set_down(slot) => load is some(Entry { pallet, .. })
      and shape.has_slot(slot)
      and record.contents(slot) is none
      and record.contents(front_of(slot)) is none
      and shape.has_room_for(slot, pallet)
      and record.bay_weight(slot.bay, shape.levels.size) + pallet.weight <= shape.bay_limit
    :deliver => load?.order?.direction == :fetch
    :set_aside => load is not none
    :turn_away(label) => record.entry(label)?.place == :inbound
  }
}

// Whether the record has a slot with room for the pallet, leaving out the way to the next fetch.
spec fn can_store(shape: Layout, record: Record, pallet: Pallet) -> Bool {
  slotting.has_slot_for(shape, record, pallet, next_fetch(record))
}

// Whether choosing this move treats the new pallets as rules 7 and 8 say.
pub spec fn Move.is_fair(self, shape: Layout, record: Record, position: Position) -> Bool {
  opaque

  every label: Label {
    if record.entry(label) is some(waiting) and waiting.place is :inbound {
      @is_fair_to(waiting, shape, record, position)
    }
  }
}

spec fn Move.is_fair_to(
  self,
  waiting: Entry,
  shape: Layout,
  record: Record,
  position: Position,
) -> Bool {
  can_be_stored = can_store(shape, record, waiting.pallet)
  is_inbound_turn = position == travel.station and record.entry_in(:forks) is none

  // With no fetch waiting, nothing passes it. Otherwise that's only if it has no slot.
  keeps_turn = if self is :collect(label) | :turn_away(label)
      and record.entry(label) is some(chosen)
      and waiting.is_ahead_of(chosen) {
    not can_be_stored and not record.has_no_fetches()
  }

  // If it has a slot, the crane doesn't leave the station without a pallet that has one.
  is_not_held_up = if can_be_stored and is_inbound_turn and not record.has_no_fetches() {
    self is :collect(label)
      and record.entry(label) is some(chosen)
      and can_store(shape, record, chosen.pallet)
  }

  keeps_turn and is_not_held_up
}

pub fn next_move(shape: Layout, record: Record, position: Position) -> Move? {
  // There's a move as long as an order is open or a pallet is on the forks, and it can be made.
  claim if result is none { record.has_no_work() }
  claim if record.is_valid(shape) and result is some(move) { move.is_possible(shape, record) }
  claim before impossible(_) { not record.is_valid(shape) }

  // Rule 9: no pallet is turned away while a fetch may yet make room for it.
  claim if result is some(:turn_away(_)) { record.has_no_fetches() }

  // Rule 7, Rule 8: a pallet with a slot is neither held up nor passed.
  claim if record.is_valid(shape) and result is some(move) { move.is_fair(shape, record, position) }

  if record.on_forks() is some(load) { return unload(shape, record, position, load) }

  // The crane takes a pallet along if it's leaving the station, and brings one if it's going back.
  // That pairs the trips, and neither direction can hold the other up.
  if position == travel.station {
    inbound_move(shape, record) else outbound_move(record)
  } else {
    outbound_move(record) else inbound_move(shape, record)
  }
}

fn unload(shape: Layout, record: Record, position: Position, load: Entry) -> Move {
  // That includes a blocker which has been ordered too, out of its turn.
  if load.order?.direction == :fetch { return :deliver }
  offered = openings(shape, record, position)
  opening = slotting.choose(offered, load.pallet, load.goods) else return :set_aside
  :set_down(opening.slot)
}

// Goes for the oldest fetch, or for the pallet that's in front of it.
fn outbound_move(record: Record) -> Move? {
  wanted = try record.first_order(:fetch)
  :slot(slot) = wanted.place else return :collect(wanted.pallet.label)
  front = slot.front()
  :pick_up(if record.at(front) is none { slot } else { front })
}

// A pallet on the stand has been stored already, so it comes before a new one.
fn inbound_move(shape: Layout, record: Record) -> Move? {
  claim if record.is_valid(shape) and result is some(move) {
    move.is_fair(shape, record, travel.station)
  }

  claim if record.is_valid(shape) and result is none {
    every label: Label {
      if record.entry(label) is some(waiting) and waiting.place is :inbound {
        not can_store(shape, record, waiting.pallet)
      }
    }
  }

  (parked, arrival) = (record.on_stand(), record.first_order(:store))
  if parked.is_empty() and arrival is none { return none }

  room = slotting.room_in(openings(shape, record, travel.station))
  prove every pallet: Pallet { room.fits(pallet) == can_store(shape, record, pallet) }
  for entry in parked {
    if room.fits(entry.pallet) { return :collect(entry.pallet.label) }
  }

  pallet = (try arrival).pallet
  if room.fits(pallet) { return :collect(pallet.label) }
  if record.first_order(:fetch) is none { return :turn_away(pallet.label) }

  // A fetch may yet make room for it, so it keeps its turn, and later pallets pass it meanwhile.
  passing = try record.orders(:store).first_where(entry => room.fits(entry.pallet))
  :collect(passing.pallet.label)
}

fn openings(shape: Layout, record: Record, from: Position) -> List<Opening> {
  claim every opening in result { opening.is_true_of(shape, record) }
  claim before impossible(_) { not record.is_valid(shape) }

  slotting.openings(shape, record, from, next_fetch(record))
}

// Where the oldest fetch is, if that's a slot.
fn next_fetch(record: Record) -> Slot? {
  claim if result is some(slot) {
    any label: Label {
      record.entry(label) is some(wanted)
        and wanted.place == :slot(slot)
        and wanted.order?.direction == :fetch
        and record.has_none_ahead_of(wanted)
    }
  }

  if record.first_order(:fetch)?.place is some(:slot(slot)) { slot } else { none }
}
