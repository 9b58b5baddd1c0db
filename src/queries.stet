// The requests that only read. They tell what the record says, which may not be so.
import ./aisle { Aisle }
import ./messages { Query, Reply }

pub fn answer(aisle: Aisle, query: Query) -> Reply {
  match query {
    :find(label) => {
      entry = aisle.record.find(label) else return :refused(:unknown)
      :pallet(entry.place, entry.pallet)
    }
    :slot(slot) => {
      if not aisle.racks.layout.has_slot(slot) { return :refused(:nowhere) }
      entry = aisle.record.at(slot) else return :refused(:empty)
      :pallet(entry.place, entry.pallet)
    }
  }
}
