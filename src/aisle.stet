// The aisle, and the commands that change it. A command makes all its checks before its first edit,
// because a refusal is saved like any other reply, and nothing is rolled back.
part crane, picks, questions, terms, proofs/aisle, proofs/contracts

import server/store
import ./bay { Obstacle }
import ./bugs { impossible }
import ./events { EventLog }
import ./layout { BayId, Layout, Place, Slot, front_of }
import ./messages {
  Choice, Command, Discrepancy, EventNumber, Failure, MessageNumber, PickCount, Refusal, Trip,
}
import ./pallet { Article, Goods, Label, Pallet }
import ./free_pallets { FreePallets }
import ./planning { Move }
import ./racks { Racks }
import ./record { Entry, Order, Record }
import ./travel { Position }

const max_waiting_orders = 10_000  // in each direction

pub type Aisle {
  pub readonly racks: Racks = Racks(),
  pub readonly record: Record = Record(),
  pub readonly events: EventLog = EventLog(),
  pub readonly activity: Activity = :idle,
  pub readonly position: Position = travel.station,
  trip: Trip = :single,
  picks: store.Table<MessageNumber, Pick> = store.Table(),
}

pub Aisle is store.Tables

pub fn Aisle.new() -> Aisle { Aisle {} }

// This is only for an aisle that has had no commands.
pub fn Aisle.set_layout(edit self, shape: Layout) {
  claim @keeps_orders_of(old self) and @keeps_picks_of(old self)
  claim if old @is_unused() { @is_unused() and @is_valid() }

  // allow(slow-guard): This runs once, at startup.
  @racks.set_layout(shape)
}

pub fn Aisle.run(edit self, number: MessageNumber, command: Command) fails Refusal {
  // A refused command changes nothing.
  claim if fails { identical(self, old self) }

  // Only an answer to its question starts a crane that has stopped.
  claim if old @activity is :stopped(question) and @activity != old @activity {
    command is :answer(asked, _) and asked == question.number
  }

  // No command moves a pallet in the racks by itself, apart from the two that stand for a person.
  claim if command is not :plant(_, _) | :steal(_) { identical(@racks, old @racks) }

  // An order that's accepted is opened. No other is, and none is closed without an event. Only an
  // answer or `GOODS` gives an older order another pallet, and only if that order is a pick.
  claim if succeeds and command is :store(_, _) | :fetch(_) {
    @adds_order_to(old self, number)
  } else if succeeds and command is :pick(_, _) {
    @keeps_plain_orders_of(old self, number)
  } else if command is :answer(_, _) | :goods(_, _) {
    @keeps_plain_orders_of(old self, none)
  } else {
    @keeps_orders_of(old self)
  }

  // It's for the pallet that was named.
  claim if succeeds and command is :store(pallet, _) {
    @has_order(number, :store, pallet.label, :inbound)
  }

  claim if succeeds and command is :fetch(label) {
    old @record.entry(label) is some(was) and @has_order(number, :fetch, label, was.place)
  }

  // A pick that's accepted is sound from the start, and every other stays so.
  claim if old @is_valid() and old @has_no_pick(number) and old @times_counted(number) == 0 {
    if succeeds and command is :pick(article, count) {
      @has_sound_pick(number, article, count)
    } else {
      @has_no_pick(number)
    }
  }

  claim if old @is_valid() {
    every other: MessageNumber { other == number or @keeps_pick_of(old self, other) }
  }

  // A pallet has the goods that it was last given, by a `STORE` or a `GOODS` that named it.
  claim every label: Label {
    if @record.entry(label) is some(entry) {
      entry.goods == match command {
        :store(pallet, goods) if succeeds and pallet.label == label => goods
        :goods(named, goods) if succeeds and named == label => goods
        else => old @record.entry(label)?.goods
      }
    }
  }

  // `GOODS` is only refused for an unknown label, or where a pick would deliver another article. It
  // leaves each pallet as and where it was, and takes an order away only to prevent that.
  claim if command is :goods(label, goods) {
    fails == (old @record.entry(label) is none or old @is_too_late_for(label, goods))
      and @has_same_places_as(old self)
      and @keeps_turns_of(old self, label, goods)
  }

  // A valid aisle stays valid, and reaches none of the points that only a bug could lead to.
  claim if old @is_valid() { @is_valid() }
  claim before impossible(_) { not old @is_valid() }

  // No pallet leaves the record unless the caller is told, and only these three commands change
  // which pallets are really here.
  claim if old @is_valid() { @keeps_entries_of(old self) }
  claim if old @is_valid() and succeeds {
    every pallet: Pallet {
      @holds(pallet) == match command {
        :store(added, _) | :plant(_, added) => old @holds(pallet) or pallet == added
        :steal(slot) => old @holds(pallet) and old @racks.contents(slot) != pallet
        :fetch(_) | :pick(_, _) | :goods(_, _) | :answer(_, _) | :unlock(_) => old @holds(pallet)
      }
    }
  }

  // Only `BOOK` writes a pallet off, and only one that's missing from the slot in question. If the
  // other pallet of its lane stands there instead, the two just change places in the record.
  claim if old @is_valid() {
    if succeeds and command is :answer(_, :book) {
      @has_booked_soundly(old self)
    } else {
      every label: Label {
        if old @record.entry(label) is not none { @record.entry(label) is not none }
      }
    }
  }

  // A move that's under way goes on, and a new one neither holds up nor passes a pallet with a
  // slot.
  claim if old @activity is :moving(_) {
    @activity == old @activity
  } else if old @is_valid() {
    @has_chosen_fairly()
  }

  match command {
    :store(pallet, goods) => @accept_store(number, pallet, goods)
    :fetch(label) => @accept_fetch(number, label)
    :pick(article, count) => @accept_pick(number, article, count)
    :goods(label, goods) => @correct_goods(label, goods)
    :answer(question, choice) => @answer(question, choice)
    :unlock(bay) => @unlock(bay)
    :plant(slot, pallet) => @plant(slot, pallet)
    :steal(slot) => @steal(slot)
  }

  @dispatch()
}

fn Aisle.accept_store(edit self, number: MessageNumber, pallet: Pallet, goods: Goods?) {
  claim every other: MessageNumber { other == number or @keeps_pick_of(old self, other) }
  claim if succeeds { @adds_order_to(old self, number) } else { identical(self, old self) }
  claim if old @is_valid() { @is_consistent() }

  if @is_present(pallet.label) or @record.find(pallet.label) is not none { fail Refusal.duplicate }
  if not @racks.layout.could_hold(pallet) { fail Refusal.misfit }
  if @record.order_count(:store) >= max_waiting_orders { fail Refusal.busy }
  @record.add(pallet, :inbound, goods)
  @record.add_order(pallet.label, :store, number)

  // The new pallet is in no bay, so a load that's on its way to a slot still fits there.
  proof record.bay_weights_are_kept(old @record, @record, @racks.layout)
}

fn Aisle.accept_fetch(edit self, number: MessageNumber, label: Label) {
  claim every other: MessageNumber { other == number or @keeps_pick_of(old self, other) }
  claim if succeeds { @adds_order_to(old self, number) } else { identical(self, old self) }
  claim if old @is_valid() { @is_consistent() }

  entry = @record.find(label) else fail Refusal.unknown
  if entry.order is not none { fail Refusal.pending }
  if entry.place is :slot(slot) and @record.is_locked(slot.bay) { fail Refusal.locked }
  if @record.order_count(:fetch) >= max_waiting_orders { fail Refusal.busy }
  @record.add_order(label, :fetch, number)

  // An order moves nothing yet, so a load that's on its way to a slot still fits there.
  proof record.bay_weights_are_kept(old @record, @record, @racks.layout)
}

fn Aisle.correct_goods(edit self, label: Label, goods: Goods?) {
  claim fails == (old @record.entry(label) is none or old @is_too_late_for(label, goods))
  claim if fails { identical(self, old self) }
  claim if succeeds {
    every other: Label {
      @record.entry(other)?.goods
        == if other == label { goods } else { old @record.entry(other)?.goods }
    }
  }

  claim @has_same_places_as(old self) and @activity == old @activity
  claim @keeps_plain_orders_of(old self, none) and @keeps_turns_of(old self, label, goods)
  claim @keeps_picks_of(old self)
  claim if old @is_valid() { @is_consistent() }
  claim impossible never called

  if @record.find(label) is none { fail Refusal.unknown }
  vacated = @release_from_pick(label, goods)
  @record.set_goods(label, goods)

  // Goods change no weight, so a load that's on its way to a slot still fits there.
  proof record.bay_weights_are_kept(old @record, @record, @racks.layout)
  prove @has_vacated(old self, vacated)
  prove if old @is_valid() { @is_consistent() }
  @reserve_for(vacated)
}

// Whether the pallet is really here. No message may put a second one with its label in the aisle.
fn Aisle.is_present(self, label: Label) -> Bool {
  @racks.has_label(label) or (@record.find(label) is some(entry) and entry.place is not :slot(_))
}

// ## Changes behind the crane's back

fn Aisle.plant(edit self, slot: Slot, pallet: Pallet) {
  claim if old @is_valid() { @is_consistent() }

  if not @racks.layout.has_slot(slot) { fail Refusal.nowhere }
  if @is_present(pallet.label) { fail Refusal.duplicate }
  @racks.plant(slot, pallet) catch obstacle { fail refusal_for(obstacle) }
}

fn Aisle.steal(edit self, slot: Slot) {
  claim if old @is_valid() { @is_consistent() }

  if not @racks.layout.has_slot(slot) { fail Refusal.nowhere }
  @racks.steal(slot) catch obstacle { fail refusal_for(obstacle) }
}

table refusal_for(obstacle: Obstacle) -> Refusal {
  :occupied or :front_occupied         => :occupied
  :empty                               => :empty
  :too_tall or :too_heavy or :overload => :misfit
}
