// The terms in which the claims state the rules of NOTES.md, in the order of those rules. None of
// this runs.
part of aisle

// ## A valid aisle

// This is true of a new aisle, and every change keeps it true.
pub spec fn Aisle.is_valid(self) -> Bool {
  @is_consistent() and if @activity is :idle { @record.has_no_work() }
}

// What each step of a change keeps true. The crane may be left idle with work to do, since
// `dispatch` comes last.
pub spec fn Aisle.is_consistent(self) -> Bool { @has_valid_contents() and @has_valid_plan() }

// The contents are the pallets, both in the racks and in the record.
pub spec fn Aisle.has_valid_contents(self) -> Bool {
  @racks.has_layouts_limits() and @record.is_valid(@racks.layout) and @has_no_doubles()
}

// Rule 5: no label is in two real slots, or in one and also on the conveyor, the forks or the
// stand.
pub spec fn Aisle.has_no_doubles(self) -> Bool {
  every slot: Slot {
    if @racks.contents(slot) is some(pallet) {
      @record.entry(pallet.label)?.place is none | some(:slot(_)) and every other: Slot {
        other == slot or @racks.contents(other)?.label != pallet.label
      }
    }
  }
}

// Whatever was ordered since a move began, the record still allows it.
pub spec fn Aisle.has_valid_plan(self) -> Bool {
  match @activity {
    :idle => true
    :moving(move) => move.is_possible(@racks.layout, @record)
    :stopped(question) => @racks.layout.has_slot(question.discrepancy.slot)
  }
}

pub spec fn Aisle.is_unused(self) -> Bool {
  @activity is :idle and every label: Label { @record.entry(label) is none }
}

// ## Rule 4: the crane stops at a slot that isn't as recorded

pub spec fn Aisle.is_as_recorded(self, slot: Slot) -> Bool {
  @racks.contents(slot) == @record.contents(slot)
}

// Whether all that has happened since `before` is that the crane stopped and asked about this slot.
// The slot really differs from the record, and the question and its event say how.
pub spec fn Aisle.has_asked_about(self, slot: Slot, before: Aisle) -> Bool {
  discrepancy = Discrepancy { slot, expected: @record.contents(slot), found: @racks.contents(slot) }
  identical(@racks, before.racks)
    and identical(@record, before.record)
    and not @is_as_recorded(slot)
    and @activity == :stopped(Question { number: @events.last, discrepancy })
    and @events.last == before.events.last + 1
    and @events.event(@events.last) == :stopped(discrepancy)
}

// Whether the crane went as rule 4 says, when it came to take the pallet in this slot.
pub spec fn Aisle.has_checked_pick_up(self, slot: Slot, before: Aisle) -> Bool {
  front = front_of(slot)
  if not before.is_as_recorded(front) { return @has_asked_about(front, before) }
  if not before.is_as_recorded(slot) { return @has_asked_about(slot, before) }
  @activity is not :stopped(_)
}

// The same, when it came to put its load there.
pub spec fn Aisle.has_checked_set_down(self, slot: Slot, before: Aisle) -> Bool {
  front = front_of(slot)
  load = before.record.entry_in(:forks) else return false
  if before.racks.contents(front) is not none { return @has_asked_about(front, before) }
  if before.racks.contents(slot) is not none { return @has_asked_about(slot, before) }
  if not before.racks.would_overload(slot.bay, load.pallet) { return @activity is not :stopped(_) }

  @activity is :stopped(Question { discrepancy: Discrepancy { slot: blamed, expected, found }, .. })
    and @has_asked_about(blamed, before)
    and blamed.bay == slot.bay
    and (found?.weight else 0) > (expected?.weight else 0)
}

// Whether a crane that had stopped is still asking its question, unless the command answered that.
pub spec fn Aisle.has_waited_for_answer(self, command: Command, before: Aisle) -> Bool {
  if before.activity is :stopped(question) and @activity != before.activity {
    command is :answer(asked, _) and asked == question.number
  }
}

// ## Rule 5: no pallet is lost

// Whether the pallet is really here: in the real racks, or on the conveyor, the forks or the stand.
pub spec fn Aisle.holds(self, pallet: Pallet) -> Bool {
  (any slot: Slot { @racks.contents(slot) == pallet })
    or (@record.entry(pallet.label) is some(entry)
      and entry.pallet == pallet
      and entry.place is not :slot(_))
}

// Whether the same pallets are really here, apart from any that a new event says are gone.
pub spec fn Aisle.keeps_pallets_of(self, before: Aisle) -> Bool {
  every pallet: Pallet {
    has_left = @events.departures(pallet.label) > before.events.departures(pallet.label)
    @holds(pallet) == (before.holds(pallet) and not has_left)
  }
}

pub spec fn Aisle.holds_same_as(self, before: Aisle) -> Bool {
  every pallet: Pallet { @holds(pallet) == before.holds(pallet) }
}

// Whether a pallet has left the record exactly where one new event says that it's gone.
pub spec fn Aisle.keeps_entries_of(self, before: Aisle) -> Bool {
  every label: Label {
    has_left = before.record.entry(label) is not none and @record.entry(label) is none
    @events.departures(label) == before.events.departures(label) + if has_left { 1 } else { 0 }
  }
}

// Whether each slot that was as recorded still is.
pub spec fn Aisle.keeps_record_true(self, before: Aisle) -> Bool {
  every slot: Slot {
    if before.is_as_recorded(slot) { @is_as_recorded(slot) }
  }
}

// All three, as a move keeps them.
pub spec fn Aisle.keeps_contents_of(self, before: Aisle) -> Bool {
  @keeps_pallets_of(before) and @keeps_entries_of(before) and @keeps_record_true(before)
}

// Whether the same pallets are really here, apart from one that this command brought or took.
pub spec fn Aisle.holds_pallets_after(self, command: Command, before: Aisle) -> Bool {
  every pallet: Pallet {
    @holds(pallet) == match command {
      :store(added, _) | :plant(_, added) => before.holds(pallet) or pallet == added
      :steal(slot) => before.holds(pallet) and before.racks.contents(slot) != pallet
      :fetch(_) | :pick(_, _) | :goods(_, _) | :answer(_, _) | :unlock(_) => before.holds(pallet)
    }
  }
}

// ## Rule 6: each order ends once

// How often an order is accounted for, by being open or by an event that ended it.
pub spec fn Aisle.times_counted(self, order: MessageNumber) -> Int {
  @record.open_orders(order) + @events.endings(order)
}

// Whether no order has been opened, changed or passed to another pallet, and one has been closed
// exactly where a new event says so.
pub spec fn Aisle.keeps_orders_of(self, before: Aisle) -> Bool {
  @events.follows(before.events)
    and every label: Label {
      if @record.entry(label)?.order is some(order) { before.record.entry(label)?.order == order }
    }
    and every order: MessageNumber { @times_counted(order) == before.times_counted(order) }
}

// The same of every order but those of the picks that were open, whose pallets may be replaced, and
// of the pick that's `added`.
pub spec fn Aisle.keeps_plain_orders_of(self, before: Aisle, added: MessageNumber?) -> Bool {
  @events.follows(before.events)
    and every label: Label {
      if @record.entry(label)?.order is some(order)
          and before.picks.row(order.number) is none
          and order.number != added {
        before.record.entry(label)?.order == order
      }
    }
    and every order: MessageNumber {
      if before.picks.row(order) is none and order != added {
        @times_counted(order) == before.times_counted(order)
      }
    }
}

// Whether this order has been opened, and every other is accounted for as it was.
pub spec fn Aisle.adds_order_to(self, before: Aisle, added: MessageNumber) -> Bool {
  @events.follows(before.events) and every order: MessageNumber {
    @times_counted(order) == before.times_counted(order) + if order == added { 1 } else { 0 }
  }
}

// Whether a `STORE` or `FETCH` has opened an order for the pallet that it named, and the others are
// kept. Only a pick's orders may get other pallets, and only by the three commands that reserve.
pub spec fn Aisle.has_orders_after(
  self,
  number: MessageNumber,
  command: Command,
  before: Aisle,
) -> Bool {
  match command {
    :store(pallet, _) =>
      @adds_order_to(before, number) and @has_order(number, :store, pallet.label, :inbound)
    :fetch(label) => @adds_order_to(before, number)
      and before.record.entry(label) is some(was)
      and @has_order(number, :fetch, label, was.place)
    :pick(_, _) => @keeps_plain_orders_of(before, number)
    :answer(_, _) | :goods(_, _) => @keeps_plain_orders_of(before, none)
    :unlock(_) | :plant(_, _) | :steal(_) => @keeps_orders_of(before)
  }
}

// Whether there's at most one new event since `before`, and it tells what a move really did. Only a
// `FETCHED` may be followed by another, its pick's `PICKED`, which `has_sound_pick` vouches for.
pub spec fn Aisle.has_told_truly(self, before: Aisle) -> Bool {
  if @events.last == before.events.last { return true }
  if @events.last < before.events.last { return false }
  event = @events.event(before.events.last + 1) else return false
  ends_pick = @events.last == before.events.last + 2
    and event is :fetched(pick, _, _)
    and @events.event(@events.last) is some(next)
    and events.sums_up(next, pick)
  (@events.last == before.events.last + 1 or ends_pick) and match event {
    :stored(order, label, slot) => before.has_order(order, :store, label, :forks)
      and @racks.contents(slot) == before.record.entry(label)?.pallet
      and @record.entry(label)?.place == :slot(slot)
    :fetched(order, label, _) => before.has_order(order, :fetch, label, :forks)
    :failed(order, label, reason) => reason is :full
      and before.has_order(order, :store, label, :inbound)
      and before.record.has_no_fetches()  // Any fetch might have made room.
    :moved(label, to) => @record.entry(label)?.place == to
      and if to is :slot(slot) { @racks.contents(slot)?.label == label }
    :stopped(discrepancy) => @has_asked_about(discrepancy.slot, before)
    :picked(_, _, _, _) | :lost(_, _) | :booked(_, _) | :locked(_) | :resumed(_) => false
  }
}

pub spec fn Aisle.has_order(
  self,
  number: MessageNumber,
  direction: record.Direction,
  label: Label,
  place: Place,
) -> Bool {
  @record.entry(label) is some(entry)
    and entry.place == place
    and entry.order?.number == number
    and entry.order?.direction == direction
}

// ## Rule 7, Rule 8: no pallet with a slot is held up or passed

// Whether the current move, if there is one, would be a fair choice now.
pub spec fn Aisle.has_chosen_fairly(self) -> Bool {
  if @activity is :moving(move) { move.is_fair(@racks.layout, @record, @position) }
}

// ## Rule 10, Rule 12: each pick delivers its article, and ends once with true counts

// Whether this number's pick is open with a pallet waiting, or has ended with one true `PICKED`.
pub spec fn Aisle.has_sound_pick(
  self,
  number: MessageNumber,
  article: Article,
  asked: PickCount,
) -> Bool {
  @has_true_tally(number, article, asked) and @vacancies(number) == 0
}

// How many of a pick's waiting fetches have no pallet, as some do partway through a command.
pub spec fn Aisle.vacancies(self, number: MessageNumber) -> Int {
  (@picks.row(number)?.waiting else 0) - @record.open_orders(number)
}

// What stays true of a pick meanwhile.
pub spec fn Aisle.has_true_tally(
  self,
  number: MessageNumber,
  article: Article,
  asked: PickCount,
) -> Bool {
  delivered = @events.deliveries(number)
  @record.fetches_only(number, article)
    and @vacancies(number) >= 0
    and delivered <= asked
    and if @picks.row(number) is some(pick) {
      pick.article == article
        and pick.asked == asked
        and pick.delivered == delivered
        and @events.reports(number) == 0
    } else {
      @events.reports(number) == 1
        and @events.copies_of(:picked(number, article, asked, delivered)) > 0
    }
}

pub spec fn Aisle.has_no_pick(self, number: MessageNumber) -> Bool {
  @picks.row(number) is none and @events.reports(number) == 0
}

// Whether this number has no pick if it had none, and a sound one if it had that.
pub spec fn Aisle.keeps_pick_of(self, before: Aisle, number: MessageNumber) -> Bool {
  (if before.has_no_pick(number) { @has_no_pick(number) }) and every article: Article {
    every asked: PickCount {
      if before.has_sound_pick(number, article, asked) { @has_sound_pick(number, article, asked) }
    }
  }
}

pub spec fn Aisle.keeps_picks_of(self, before: Aisle) -> Bool {
  every number: MessageNumber { @keeps_pick_of(before, number) }
}

// Whether a new number has a sound pick if its command is a `PICK`, and otherwise none, and every
// other number's pick is kept.
pub spec fn Aisle.has_picks_after(
  self,
  number: MessageNumber,
  command: Command,
  before: Aisle,
) -> Bool {
  is_as_commanded = if before.has_no_pick(number) and before.times_counted(number) == 0 {
    if command is :pick(article, count) {
      @has_sound_pick(number, article, count)
    } else {
      @has_no_pick(number)
    }
  }

  is_as_commanded
    and every other: MessageNumber { other == number or @keeps_pick_of(before, other) }
}

// ## Rule 13: a pallet has the goods that it was last given

// Whether each label in the record has the goods that it had, and one that's new to it has none.
pub spec fn Aisle.keeps_goods_of(self, before: Aisle) -> Bool {
  every label: Label {
    if @record.entry(label) is some(entry) { entry.goods == before.record.entry(label)?.goods }
  }
}

// The same, except that a pallet which this `STORE` or `GOODS` named has the goods that it gave.
pub spec fn Aisle.has_goods_after(self, command: Command, before: Aisle) -> Bool {
  every label: Label {
    if @record.entry(label) is some(entry) {
      entry.goods == match command {
        :store(pallet, goods) if pallet.label == label => goods
        :goods(named, goods) if named == label => goods
        else => before.record.entry(label)?.goods
      }
    }
  }
}

// ## Rule 14: `GOODS` changes only what it has to

// Whether every pallet is where it was, in the racks and in the record, and none is said to be
// gone.
pub spec fn Aisle.has_same_places_as(self, before: Aisle) -> Bool {
  identical(@racks, before.racks) and every label: Label {
    @record.entry(label)?.place == before.record.entry(label)?.place
      and @record.entry(label)?.pallet == before.record.entry(label)?.pallet
      and @events.departures(label) == before.events.departures(label)
  }
}

// Whether a pick has reserved this pallet, and these goods aren't of the pick's article.
pub spec fn Aisle.would_spoil_pick(self, label: Label, goods: Goods?) -> Bool {
  @record.entry(label)?.order is some(order)
    and order.direction is :fetch
    and @picks.row(order.number) is some(pick)
    and not (goods is some(given) and given.article == pick.article)
}

// Whether the crane is also carrying it out already.
pub spec fn Aisle.is_too_late_for(self, label: Label, goods: Goods?) -> Bool {
  @would_spoil_pick(label, goods)
    and @record.entry(label)?.place == :forks
    and @activity == :moving(:deliver)
}

pub spec fn Aisle.has_to_refuse_goods(self, label: Label, goods: Goods?) -> Bool {
  @record.entry(label) is none or @is_too_late_for(label, goods)
}

// Whether each pallet that had an order still has it, with its turn, unless these goods for the
// one that's `named` would spoil its pick.
pub spec fn Aisle.keeps_turns_of(self, before: Aisle, named: Label, goods: Goods?) -> Bool {
  every label: Label {
    if before.record.entry(label)?.order is some(order)
        and not (label == named and before.would_spoil_pick(named, goods)) {
      @record.entry(label)?.order == order
    }
  }
}

// ## Rule 15: `BOOK` writes off only what's missing

// Whether the record has a pallet in this slot, and the one that's really there is recorded in the
// other slot of the lane.
pub spec fn Aisle.has_lane_mate_in(self, slot: Slot) -> Bool {
  @record.contents(slot) is not none
    and @racks.contents(slot) is some(found)
    and @record.entry(found.label)?.place is some(:slot(other))
    and other.bay == slot.bay
    and other.level == slot.level
    and other.depth != slot.depth
}

// Whether just the pallets that `BOOK` of this slot has to write off have left the record.
pub spec fn Aisle.has_lost_only_missing(self, slot: Slot, before: Aisle) -> Bool {
  every label: Label {
    if before.record.entry(label) is some(was) {
      (@record.entry(label) is none)
        == (was.place == :slot(slot)
          and before.racks.contents(slot)?.label != label
          and not before.has_lane_mate_in(slot))
    }
  }
}

// Whether the pallet that's recorded in this slot and the one that's really there have changed
// places in the record, as the next two events tell. Every pallet has the goods, order and turn
// that it had.
pub spec fn Aisle.has_swapped(self, slot: Slot, before: Aisle) -> Bool {
  expected = before.record.contents(slot) else return false
  found = before.racks.contents(slot) else return false
  some(:slot(other)) = before.record.entry(found.label)?.place else return false
  @events.event(before.events.last + 1) == :booked(slot, found)
    and @events.event(before.events.last + 2) == :booked(other, expected)
    and every label: Label {
      @record.entry(label) == match before.record.entry(label) {
        some(was) if label == found.label =>
          some(Entry { ..was, pallet: found, place: :slot(slot) })
        some(was) if label == expected.label => some(Entry { ..was, place: :slot(other) })
        unchanged => unchanged
      }
    }
}

// Both, of the slot that the crane was asking about. A swap's only other event is `RESUMED`.
pub spec fn Aisle.has_booked_soundly(self, before: Aisle) -> Bool {
  :stopped(question) = before.activity else return false
  slot = question.discrepancy.slot
  @has_lost_only_missing(slot, before)
    and if before.has_lane_mate_in(slot) {
      @has_swapped(slot, before)
        and @events.last == before.events.last + 3
        and @events.event(@events.last) == :resumed(question.number)
    }
}

// Whether every label is still in the record, unless this command is a `BOOK`.
pub spec fn Aisle.has_labels_after(self, command: Command, before: Aisle) -> Bool {
  if command is :answer(_, :book) { return @has_booked_soundly(before) }
  every label: Label {
    if before.record.entry(label) is not none { @record.entry(label) is not none }
  }
}
