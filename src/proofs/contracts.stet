// What the aisle's helpers promise each other. These are steps toward the rules, whose own terms
// are in terms.stet. None of this runs.
part of aisle

spec fn Aisle.stays_consistent_since(self, before: Aisle) -> Bool {
  if before.is_consistent() { @is_consistent() }
}

// ## Moves

// What `finish_move` knows as it hands a move to a helper.
spec fn Aisle.is_ready_for(self, move: Move) -> Bool {
  @activity is :idle and @has_valid_contents() and move.is_possible(@racks.layout, @record)
}

// What it gets back.
spec fn Aisle.has_moved_soundly(self, before: Aisle) -> Bool {
  @activity is not :moving(_)
    and @is_consistent()
    and @keeps_contents_of(before)
    and @has_told_truly(before)
    and @keeps_goods_of(before)
    and @keeps_picks_of(before)
}

// ## `BOOK`

// What `answer` knows as it books a slot.
spec fn Aisle.is_ready_to_book(self, discrepancy: Discrepancy) -> Bool {
  @has_valid_contents()
    and @racks.layout.has_slot(discrepancy.slot)
    and discrepancy.expected == @record.contents(discrepancy.slot)
    and discrepancy.found == @racks.contents(discrepancy.slot)
}

// What it gets back, along with the orders that have `failed`.
spec fn Aisle.has_booked(self, slot: Slot, before: Aisle, failed: [Order]) -> Bool {
  @has_valid_contents()
    and are_fetches(failed)
    and @is_as_recorded(slot)
    and @keeps_entries_of(before)
    and @holds_same_as(before)
    and @has_lost_only_missing(slot, before)
    and if before.has_lane_mate_in(slot) {
      @has_swapped(slot, before) and @events.last == before.events.last + 2 and failed.is_empty()
    }
}

// ## Reserving pallets for picks

// Whether all that has happened since `before` is that picks got pallets or ended.
spec fn Aisle.has_reserved_since(self, before: Aisle) -> Bool {
  @has_same_places_as(before)
    and @keeps_goods_of(before)
    and @keeps_plain_orders_of(before, none)
    and @activity == before.activity
    and @position == before.position
    and every number: MessageNumber {
      if before.picks.row(number) is none { @picks.row(number) is none }
    }
    and every label: Label {
      if before.record.entry(label)?.order is some(order) { @record.entry(label)?.order == order }
    }
}

// Whether the picks are as they were, except that these orders have lost their pallets.
spec fn Aisle.has_vacated(self, before: Aisle, orders: [Order]) -> Bool {
  identical(@picks, before.picks) and every number: MessageNumber {
    @events.reports(number) == before.events.reports(number)
      and @vacancies(number)
        == before.vacancies(number) + orders.count(order => order.number == number)
      and every article: Article {
        every asked: PickCount {
          if before.has_true_tally(number, article, asked) {
            @has_true_tally(number, article, asked)
          }
        }
      }
  }
}

// Whether each of these orders that's a pick's has been given a pallet, or counted off.
spec fn Aisle.has_filled(self, before: Aisle, orders: [Order]) -> Bool {
  every number: MessageNumber {
    filled = orders.count(order => order.number == number)
    (if before.has_no_pick(number) { @has_no_pick(number) }) and every article: Article {
      every asked: PickCount {
        if before.has_true_tally(number, article, asked) and before.vacancies(number) >= filled {
          @has_true_tally(number, article, asked)
            and @vacancies(number) == before.vacancies(number) - filled
        }
      }
    }
  }
}

spec fn are_fetches(orders: [Order]) -> Bool {
  every order in orders { order.direction is :fetch }
}
