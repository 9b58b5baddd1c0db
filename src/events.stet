// All that the crane has reported, in order. It's kept, so that a caller who was away misses
// nothing.
import server/store
import ./messages { Event, EventNumber, MessageNumber }
import ./pallet { Label }

pub type EventLog {
  events: store.Table<EventNumber, Event, store.OnDisk> = store.Table(),
  pub readonly last: EventNumber = 0,
}

pub EventLog is store.Tables

pub fn EventLog.new() -> EventLog { EventLog {} }

pub fn EventLog.add(edit self, event: Event) {
  claim @last == old @last + 1 and @event(@last) == event and @follows(old self)
  claim every order: MessageNumber {
    @endings(order) == (old self).endings(order) + if ends(event, order) { 1 } else { 0 }
  }

  claim every label: Label {
    @departures(label) == (old self).departures(label) + if says_gone(event, label) { 1 } else { 0 }
  }

  claim every order: MessageNumber {
    @deliveries(order) == (old self).deliveries(order) + if delivers(event, order) { 1 } else { 0 }
      and @reports(order) == (old self).reports(order) + if sums_up(event, order) { 1 } else { 0 }
  }

  claim every other: Event {
    @copies_of(other) == (old self).copies_of(other) + if other == event { 1 } else { 0 }
  }

  @last += 1
  @events.insert(@last, event)
}

pub fn EventLog.after(self, seen: EventNumber, limit: Int) -> List<(EventNumber, Event)> {
  @events.all().after(seen).limit(limit).to_list()
}

// ## For claims

pub spec fn EventLog.event(self, number: EventNumber) -> Event? { @events.row(number) }

// Whether the events are numbered from 1 to `last`.
pub spec fn EventLog.has_no_gaps(self) -> Bool {
  every number: EventNumber { (@event(number) is not none) == (1 <= number <= @last) }
}

// Whether this is `before`, with any new events at its end.
pub spec fn EventLog.follows(self, before: EventLog) -> Bool {
  @last >= before.last
    and (if before.has_no_gaps() { @has_no_gaps() })
    and every number: EventNumber {
      if number <= before.last { @event(number) == before.event(number) }
    }
}

pub spec fn ends(event: Event, order: MessageNumber) -> Bool {
  event is :stored(number, _, _) | :fetched(number, _, _) | :failed(number, _, _)
    and number == order
}

// How many events have told how this order ended.
pub spec fn EventLog.endings(self, order: MessageNumber) -> Int {
  claim result >= 0

  @events.sum(event => if ends(event, order) { 1 } else { 0 })
}

pub spec fn says_gone(event: Event, label: Label) -> Bool {
  event is :fetched(_, gone, _) | :failed(_, gone, :full) | :lost(gone, _) and gone == label
}

// How many events have told that a pallet with this label was delivered, sent out or written off.
pub spec fn EventLog.departures(self, label: Label) -> Int {
  @events.sum(event => if says_gone(event, label) { 1 } else { 0 })
}

pub spec fn delivers(event: Event, order: MessageNumber) -> Bool {
  event is :fetched(number, _, _) and number == order
}

// How many `FETCHED` events name this order.
pub spec fn EventLog.deliveries(self, order: MessageNumber) -> Int {
  claim 0 <= result <= @endings(order)

  @events.sum(event => if delivers(event, order) { 1 } else { 0 })
}

pub spec fn sums_up(event: Event, order: MessageNumber) -> Bool {
  event is :picked(number, _, _, _) and number == order
}

// How many `PICKED` events do.
pub spec fn EventLog.reports(self, order: MessageNumber) -> Int {
  @events.sum(event => if sums_up(event, order) { 1 } else { 0 })
}

pub spec fn EventLog.copies_of(self, wanted: Event) -> Int {
  claim result >= 0

  @events.sum(event => if event == wanted { 1 } else { 0 })
}

// If a pick has just one `PICKED`, and that's `report`, then no event tells of it otherwise.
pub proof fn one_report_is_the_only(
  log: EventLog,
  order: MessageNumber,
  report: Event,
  number: EventNumber,
) {
  require sums_up(report, order)
  claim if log.event(number) is some(event) and sums_up(event, order) {
    log.reports(order) > 0
      and if log.reports(order) == 1 and log.copies_of(report) > 0 { event == report }
  }

  if log.event(number) is some(event) and sums_up(event, order) and event != report {
    prove log.copies_of(event) > 0
    prove log.reports(order) >= log.copies_of(event) + log.copies_of(report)
  }
}
