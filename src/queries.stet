// The requests that only read. They tell what the record says, which may not be so.
import ./aisle { Aisle }
import ./messages { Query, Reply, Status }
import ./record { Entry }

pub fn answer(aisle: Aisle, query: Query) -> Reply {
  match query {
    :find(label) => describe(aisle.record.find(label) else return :refused(:unknown))
    :slot(slot) => {
      if not aisle.racks.layout.has_slot(slot) { return :refused(:nowhere) }
      describe(aisle.record.at(slot) else return :refused(:empty))
    }
    :status => :status(status_of(aisle))
    :stock(article) => :stock(article, aisle.record.count_stock(article))
  }
}

fn describe(entry: Entry) -> Reply { :pallet(entry.place, entry.pallet, entry.goods) }

fn status_of(aisle: Aisle) -> Status {
  Status {
    mode: match aisle.activity {
      :idle => :idle
      :moving(_) => :moving
      :stopped(_) => :stopped
    },
    load: aisle.record.on_forks()?.pallet.label,
    question: if aisle.activity is :stopped(question) { question.number } else { 0 },
    last_event: aisle.events.last,
    waiting_stores: aisle.record.order_count(:store),
    waiting_fetches: aisle.record.order_count(:fetch),
  }
}
