// Decides the crane's next move, going by the record. Only one move is planned at a time, so there
// is no plan to mend when an order arrives or the record is corrected.
import ./bugs { impossible }
import ./layout { Layout, Slot }
import ./pallet { Label }
import ./record { Entry, Record }
import ./slotting { Opening }
import ./travel { Position }

// A move is a trip, and one cycle of the forks at its end.
pub type Move =
  | collect(label: Label)  // Takes a pallet from the inbound conveyor or the stand.
  | pick_up(slot: Slot)
  | set_down(slot: Slot)
  | deliver                  // Puts the load on the outbound conveyor.
  | set_aside                // Leaves the load at the station, since it has no slot.
  | turn_away(label: Label)  // Passes a pallet that has no slot straight to the outbound conveyor.

// Returns none for a move at the station.
pub fn Move.slot(self) -> Slot? {
  match self {
    :pick_up(slot) | :set_down(slot) => slot
    :collect(_) | :deliver | :set_aside | :turn_away(_) => none
  }
}

// Whether the move can be made, if the racks are as recorded.
pub spec fn Move.is_possible(self, shape: Layout, stock: Record) -> Bool {
  load = stock.entry_in(:forks)
  match self {
    :collect(label) => load is none and stock.entry(label)?.place is some(:inbound | :stand)
    :pick_up(slot) => load is none
      and stock.contents(slot) is not none
      and (slot.depth is :front or stock.contents(Slot { ..slot, depth: :front }) is none)
    :set_down(slot) => load is some(Entry { pallet, .. })
      and shape.has_slot(slot)
      and stock.contents(slot) is none
      and stock.contents(Slot { ..slot, depth: :front }) is none
      and shape.has_room_for(slot, pallet)
      and stock.load(slot.bay, shape.levels.size) + pallet.weight <= shape.bay_limit
    :deliver => load?.order?.direction == :fetch
    :set_aside => load is not none
    :turn_away(label) => stock.entry(label)?.place == :inbound
  }
}

pub fn next_move(shape: Layout, stock: Record, position: Position) -> Move? {
  // There's a move as long as an order is open or a pallet is on the forks, and it can be made.
  claim if result is none { stock.has_no_work() }
  claim if stock.is_valid(shape) and result is some(move) { move.is_possible(shape, stock) }
  claim before impossible(_) { not stock.is_valid(shape) }

  // No pallet is turned away while a fetch may yet make room for it.
  claim if result is some(:turn_away(_)) { stock.has_no_fetches() }

  if stock.on_forks() is some(load) { return unload(shape, stock, position, load) }

  // The crane takes a pallet along if it's leaving the station, and brings one if it's going back.
  // That pairs the trips, and neither direction can hold the other up.
  if position == travel.station {
    inbound_move(shape, stock) else outbound_move(stock)
  } else {
    outbound_move(stock) else inbound_move(shape, stock)
  }
}

fn unload(shape: Layout, stock: Record, position: Position, load: Entry) -> Move {
  // That includes a blocker which has been ordered too, out of its turn.
  if load.order?.direction == :fetch { return :deliver }
  opening = slotting.choose(openings(shape, stock, position), load.pallet) else return :set_aside
  :set_down(opening.slot)
}

// Goes for the oldest fetch, or for the pallet that's in front of it.
fn outbound_move(stock: Record) -> Move? {
  wanted = try stock.first_order(:fetch)
  :slot(slot) = wanted.place else return :collect(wanted.pallet.label)
  front = Slot { ..slot, depth: :front }
  :pick_up(if stock.at(front) is none { slot } else { front })
}

// A pallet on the stand is stock already, so it comes before a new one.
fn inbound_move(shape: Layout, stock: Record) -> Move? {
  (parked, arrival) = (stock.on_stand(), stock.first_order(:store))
  if parked.is_empty() and arrival is none { return none }

  room = slotting.room_in(openings(shape, stock, travel.station))
  for entry in parked {
    if room.fits(entry.pallet) { return :collect(entry.pallet.label) }
  }

  pallet = (try arrival).pallet
  if room.fits(pallet) { return :collect(pallet.label) }
  if stock.first_order(:fetch) is none { return :turn_away(pallet.label) }

  // A fetch may yet make room for it, so it keeps its turn, and later pallets pass it meanwhile.
  passing = try stock.orders(:store).first_where(entry => room.fits(entry.pallet))
  :collect(passing.pallet.label)
}

fn openings(shape: Layout, stock: Record, from: Position) -> List<Opening> {
  claim every opening in result { opening.is_true_of(shape, stock) }
  claim before impossible(_) { not stock.is_valid(shape) }

  next: Slot? = if stock.first_order(:fetch)?.place is some(:slot(slot)) { slot } else { none }
  slotting.openings(shape, stock, from, next)
}
