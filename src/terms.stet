// The terms in which the claims state the rules of NOTES.md. None of this runs.
part of aisle

// ## Each order ends once

// How often an order is accounted for, by being open or by an event that ended it.
pub spec fn Aisle.times_counted(self, order: MessageNumber) -> Int {
  @record.open_orders(order) + @events.endings(order)
}

// Whether no order has been opened, and one has been closed exactly where a new event says so.
pub spec fn Aisle.keeps_orders_of(self, before: Aisle) -> Bool {
  @events.follows(before.events)
    and every order: MessageNumber { @times_counted(order) == before.times_counted(order) }
}

// The same, except that this order has been opened.
pub spec fn Aisle.adds_order_to(self, before: Aisle, added: MessageNumber) -> Bool {
  @events.follows(before.events) and every order: MessageNumber {
    @times_counted(order) == before.times_counted(order) + if order == added { 1 } else { 0 }
  }
}
