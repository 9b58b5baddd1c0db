// Decides the crane's next move, going by the record. Only one move is planned at a time, so there
// is no plan to mend when an order arrives or the record is corrected.
import ./layout { Layout, Slot }
import ./pallet { Label }
import ./record { Entry, Record }
import ./slotting
import ./travel { Position }

// A move is a trip, and one cycle of the forks at its end.
pub type Move =
  | collect(label: Label)  // Takes a pallet from the station.
  | set_down(slot: Slot)
  | set_aside  // Leaves the load at the station, since it has no slot.
  // Passes a pallet that has no slot from the inbound to the outbound conveyor.
  | turn_away(label: Label)

// Returns none for a move at the station.
pub fn Move.slot(self) -> Slot? {
  match self {
    :set_down(slot) => slot
    :collect(_) | :set_aside | :turn_away(_) => none
  }
}

pub fn next_move(shape: Layout, stock: Record, position: Position) -> Move? {
  if stock.on_forks() is some(load) { return unload(shape, stock, position, load) }
  inbound_move(shape, stock)
}

fn unload(shape: Layout, stock: Record, position: Position, load: Entry) -> Move {
  offered = slotting.openings(shape, stock, position, none)
  opening = slotting.choose(offered, load.pallet) else return :set_aside
  :set_down(opening.slot)
}

fn inbound_move(shape: Layout, stock: Record) -> Move? {
  pallet = (try stock.first_order(:store)).pallet
  offered = slotting.openings(shape, stock, travel.station, none)
  if slotting.choose(offered, pallet) is none {
    :turn_away(pallet.label)
  } else {
    :collect(pallet.label)
  }
}
