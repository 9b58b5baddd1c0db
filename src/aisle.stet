// The aisle, and the commands that change it. A command makes all its checks before its first edit,
// because a refusal is saved like any other reply, and nothing is rolled back.
part crane, picks, questions, terms, proofs/aisle, proofs/contracts

import server/store
import ./bay { Obstacle }
import ./bugs { impossible }
import ./events { EventLog }
import ./layout { BayId, Layout, Place, Slot, front_of }
import ./messages {
  Choice, Command, Discrepancy, EventNumber, Failure, MessageNumber, PickCount, Refusal, Trip,
}
import ./pallet { Article, Goods, Label, Pallet }
import ./free_pallets { FreePallets }
import ./planning { Move }
import ./racks { Racks }
import ./record { Entry, Order, Record }
import ./travel { Position }

const max_waiting_orders = 10_000  // in each direction

pub type Aisle {
  pub readonly racks: Racks = Racks(),
  pub readonly record: Record = Record(),
  pub readonly events: EventLog = EventLog(),
  pub readonly activity: Activity = :idle,
  pub readonly position: Position = travel.station,
  trip: Trip = :single,
  picks: store.Table<MessageNumber, Pick> = store.Table(),
}

pub Aisle is store.Tables

pub fn Aisle.new() -> Aisle { Aisle {} }

// This is only for an aisle that has had no commands.
pub fn Aisle.set_layout(edit self, shape: Layout) {
  claim @keeps_orders_of(old self) and @keeps_picks_of(old self)
  claim if old @is_unused() { @is_unused() and @is_valid() }

  // allow(slow-guard): This runs once, at startup.
  @racks.set_layout(shape)
}

pub fn Aisle.run(edit self, number: MessageNumber, command: Command) fails Refusal {
  // A refused command changes nothing, so the rules below need only speak of the others.
  claim if fails { identical(self, old self) }

  // A valid aisle stays valid, and reaches none of the points that only a bug could lead to.
  claim if old @is_valid() { @is_valid() }
  claim before impossible(_) { not old @is_valid() }

  // Rule 4: only a person's two commands touch the racks, and only its answer ends a question.
  claim if command is not :plant(_, _) | :steal(_) { identical(@racks, old @racks) }
  claim @has_waited_for_answer(command, old self)

  // Rule 5: no pallet leaves the record untold, and none comes or goes but by the command.
  claim if old @is_valid() { @keeps_entries_of(old self) }
  claim if old @is_valid() and succeeds { @holds_pallets_after(command, old self) }

  // Rule 6: an order that's accepted is opened. No other is, and none is closed without an event.
  claim if succeeds { @has_orders_after(number, command, old self) }

  // Rule 7, Rule 8: a move that's under way goes on, and a new one is a fair choice.
  claim if old @activity is :moving(_) { @activity == old @activity }
  claim if old @activity is not :moving(_) and old @is_valid() { @has_chosen_fairly() }

  // Rule 10, Rule 12: a pick that's accepted is sound from the start, and every other stays so.
  claim if old @is_valid() and succeeds { @has_picks_after(number, command, old self) }

  // Rule 13: a pallet has the goods that it was last given.
  claim if succeeds { @has_goods_after(command, old self) }

  // Rule 14: `GOODS` is only refused where it has to be, and changes only what it has to.
  claim if command is :goods(label, goods) {
    fails == old @has_to_refuse_goods(label, goods)
      and @has_same_places_as(old self)
      and @keeps_turns_of(old self, label, goods)
  }

  // Rule 15: only `BOOK` writes a pallet off, and only one that's missing.
  claim if old @is_valid() and succeeds { @has_labels_after(command, old self) }

  match command {
    :store(pallet, goods) => @accept_store(number, pallet, goods)
    :fetch(label) => @accept_fetch(number, label)
    :pick(article, count) => @accept_pick(number, article, count)
    :goods(label, goods) => @correct_goods(label, goods)
    :answer(question, choice) => @answer(question, choice)
    :unlock(bay) => @unlock(bay)
    :plant(slot, pallet) => @plant(slot, pallet)
    :steal(slot) => @steal(slot)
  }

  @dispatch()
}

fn Aisle.accept_store(edit self, number: MessageNumber, pallet: Pallet, goods: Goods?) {
  claim every other: MessageNumber { other == number or @keeps_pick_of(old self, other) }
  claim if succeeds { @adds_order_to(old self, number) } else { identical(self, old self) }
  claim if old @is_valid() { @is_consistent() }

  if @is_present(pallet.label) or @record.find(pallet.label) is not none { fail Refusal.duplicate }
  if not @racks.layout.could_hold(pallet) { fail Refusal.misfit }
  if @record.order_count(:store) >= max_waiting_orders { fail Refusal.busy }
  @record.add(pallet, :inbound, goods)
  @record.add_order(pallet.label, :store, number)

  // The new pallet is in no bay, so a load that's on its way to a slot still fits there.
  proof record.bay_weights_are_kept(old @record, @record, @racks.layout)
}

fn Aisle.accept_fetch(edit self, number: MessageNumber, label: Label) {
  claim every other: MessageNumber { other == number or @keeps_pick_of(old self, other) }
  claim if succeeds { @adds_order_to(old self, number) } else { identical(self, old self) }
  claim if old @is_valid() { @is_consistent() }

  entry = @record.find(label) else fail Refusal.unknown
  if entry.order is not none { fail Refusal.pending }
  if entry.place is :slot(slot) and @record.is_locked(slot.bay) { fail Refusal.locked }
  if @record.order_count(:fetch) >= max_waiting_orders { fail Refusal.busy }
  @record.add_order(label, :fetch, number)

  // An order moves nothing yet, so a load that's on its way to a slot still fits there.
  proof record.bay_weights_are_kept(old @record, @record, @racks.layout)
}

fn Aisle.correct_goods(edit self, label: Label, goods: Goods?) {
  claim fails == old @has_to_refuse_goods(label, goods)
  claim if fails { identical(self, old self) }
  claim if succeeds {
    every other: Label {
      @record.entry(other)?.goods
        == if other == label { goods } else { old @record.entry(other)?.goods }
    }
  }

  claim @has_same_places_as(old self) and @activity == old @activity
  claim @keeps_plain_orders_of(old self, none) and @keeps_turns_of(old self, label, goods)
  claim @keeps_picks_of(old self)
  claim if old @is_valid() { @is_consistent() }
  claim impossible never called

  if @record.find(label) is none { fail Refusal.unknown }
  vacated = @release_from_pick(label, goods)
  @record.set_goods(label, goods)

  // Goods change no weight, so a load that's on its way to a slot still fits there.
  proof record.bay_weights_are_kept(old @record, @record, @racks.layout)
  prove @has_vacated(old self, vacated)
  prove if old @is_valid() { @is_consistent() }
  @reserve_for(vacated)
}

// Whether the pallet is really here. No message may put a second one with its label in the aisle.
fn Aisle.is_present(self, label: Label) -> Bool {
  @racks.has_label(label) or (@record.find(label) is some(entry) and entry.place is not :slot(_))
}

// ## Changes behind the crane's back

fn Aisle.plant(edit self, slot: Slot, pallet: Pallet) {
  claim if old @is_valid() { @is_consistent() }

  if not @racks.layout.has_slot(slot) { fail Refusal.nowhere }
  if @is_present(pallet.label) { fail Refusal.duplicate }
  @racks.plant(slot, pallet) catch obstacle { fail refusal_for(obstacle) }
}

fn Aisle.steal(edit self, slot: Slot) {
  claim if old @is_valid() { @is_consistent() }

  if not @racks.layout.has_slot(slot) { fail Refusal.nowhere }
  @racks.steal(slot) catch obstacle { fail refusal_for(obstacle) }
}

table refusal_for(obstacle: Obstacle) -> Refusal {
  :occupied or :front_occupied         => :occupied
  :empty                               => :empty
  :too_tall or :too_heavy or :overload => :misfit
}
