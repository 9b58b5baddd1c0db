// All that the crane has reported, in order. It's kept, so that a caller who was away misses
// nothing.
import server/store
import ./messages { Event, EventNumber }

pub type EventLog {
  events: store.Table<EventNumber, Event, store.OnDisk> = store.Table(),
  pub readonly last: EventNumber = 0,
}

pub EventLog is store.Tables

pub fn EventLog.new() -> EventLog { EventLog {} }

pub fn EventLog.add(edit self, event: Event) {
  @last += 1
  @events.insert(@last, event)
}

pub fn EventLog.after(self, seen: EventNumber, limit: Int) -> List<(EventNumber, Event)> {
  @events.all().after(seen).limit(limit).to_list()
}
