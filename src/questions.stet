// When a slot isn't as recorded, the crane stops and asks. The caller's answer lets it go on.
part of aisle

// A question is known by the number of the event that asked it, so a late answer to one can't be
// taken for the answer to the next.
pub data Question { number: EventNumber, discrepancy: Discrepancy }

// ## Asking

// Returns the slot that isn't as recorded, and so kept the forks from `target`.
fn Aisle.cause_of(self, obstacle: Obstacle, target: Slot) -> Slot {
  match obstacle {
    :front_occupied => target.front()
    :occupied | :empty => target
    :overload => @racks.layout.slots_in(target.bay)
        .first_where(slot => @is_heavier_than_recorded(slot))
      else impossible("by the record, the bay had room for the load")
    :too_tall | :too_heavy => impossible("the slot was chosen to fit the load")
  }
}

fn Aisle.is_heavier_than_recorded(self, slot: Slot) -> Bool {
  (@racks.at(slot)?.weight else 0) > (@record.at(slot)?.pallet.weight else 0)
}

// Returns none if the slot is as recorded.
fn Aisle.inspect(self, slot: Slot) -> Discrepancy? {
  (expected, found) = (@record.at(slot)?.pallet, @racks.at(slot))
  if expected == found { none } else { Discrepancy { slot, expected, found } }
}

fn Aisle.stop_at(edit self, slot: Slot) {
  claim @has_asked_about(slot, old self) and @keeps_orders_of(old self)
  claim @keeps_picks_of(old self)
  claim every label: Label { @events.departures(label) == old @events.departures(label) }

  discrepancy =
    @inspect(slot) else impossible("a move that's planned by a true record isn't obstructed")
  @events.add(:stopped(discrepancy))
  @activity = :stopped(Question { number: @events.last, discrepancy })
}

// ## Answering

fn Aisle.answer(edit self, asked: EventNumber, choice: Choice) {
  claim @keeps_plain_orders_of(old self, none) and @keeps_goods_of(old self)
  claim if old @is_valid() { @keeps_picks_of(old self) }
  claim if old @is_valid() { @is_consistent() }
  claim if old @is_valid() { @keeps_entries_of(old self) and @holds_same_as(old self) }
  claim if old @is_valid() and succeeds and choice is :book { @has_booked_soundly(old self) }
  claim before impossible(_) { not old @is_valid() }

  :stopped(question) = @activity else fail Refusal.stale
  if question.number != asked { fail Refusal.stale }

  slot = question.discrepancy.slot
  failed: List<Order> = match choice {
    :look => if @inspect(slot) is none { [] } else { return @stop_at(slot) }
    :book => {
      // The caller agreed to what was reported, and not to whatever is there now.
      if @inspect(slot) != question.discrepancy { fail Refusal.changed }
      @book(question.discrepancy)
    }
    :lock => @lock(slot.bay)
  }

  // A pick's turns are all before those of the next, so picks that end here do so oldest first.
  @reserve_for(failed.sorted_by(order => order.turn))
  @events.add(:resumed(asked))
  @activity = :idle
}

// Makes the record agree with the slot, and returns any order that has failed.
fn Aisle.book(edit self, discrepancy: Discrepancy) -> List<Order> {
  claim @keeps_orders_of(old self)
  claim @has_vacated(old self, result) and @keeps_goods_of(old self)
  claim if old @is_ready_to_book(discrepancy) { @has_booked(discrepancy.slot, old self, result) }

  Discrepancy { slot, expected, found } = discrepancy
  other = slot.other_in_lane()
  var failed = List<Order>()
  match (expected, found) {
    // The two pallets of a lane are taken to have changed places. If the other slot isn't so
    // either, that's a later question.
    (some(displaced), some(pallet)) if @record.find(pallet.label)?.place == :slot(other) => {
      @book_into(slot, pallet)
      @book_into(other, displaced)
    }
    (some(missing), some(pallet)) if pallet.label != missing.label => {
      @write_off(missing.label, slot, edit failed)
      @book_into(slot, pallet)
    }
    (some(missing), none) => @write_off(missing.label, slot, edit failed)
    (_, some(pallet)) => @book_into(slot, pallet)
    (none, none) => {}
  }

  failed
}

fn Aisle.write_off(edit self, label: Label, slot: Slot, edit failed: List<Order>) {
  @events.add(:lost(label, slot))
  @fail_any_order(label, :lost, edit failed)
  @record.remove(label)
}

fn Aisle.book_into(edit self, slot: Slot, pallet: Pallet) {
  @record.put_in_slot(pallet, slot)
  @events.add(:booked(slot, pallet))
}

// The whole bay is locked, since its weight is in doubt along with the slot. Returns the orders
// that have failed.
fn Aisle.lock(edit self, bay: BayId) -> List<Order> {
  claim @keeps_orders_of(old self)
  claim if old @has_valid_contents() { @has_valid_contents() and are_fetches(result) }
  claim @has_same_places_as(old self)
  claim @has_vacated(old self, result) and @keeps_goods_of(old self)

  @record.lock(bay)
  @events.add(:locked(bay))
  var failed = List<Order>()
  for entry in @record.in_bay(bay) {
    invariant @keeps_orders_of(old self)
    invariant if old @has_valid_contents() { @has_valid_contents() and are_fetches(failed) }
    invariant @has_same_places_as(old self)
    invariant @has_vacated(old self, failed)
    invariant @keeps_goods_of(old self)

    @fail_any_order(entry.pallet.label, :locked, edit failed)
  }

  failed
}

fn Aisle.fail_any_order(edit self, label: Label, reason: Failure, edit failed: List<Order>) {
  failed.push(@record.find(label)?.order else return)
  @fail_order(label, reason)
}

fn Aisle.unlock(edit self, bay: BayId) {
  claim if old @is_valid() { @is_consistent() }

  if not @racks.layout.has_bay(bay) { fail Refusal.nowhere }
  @record.unlock(bay)
}
