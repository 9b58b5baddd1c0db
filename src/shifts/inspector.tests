// The inspector takes the steps of a shift, and checks the rules in NOTES.md after each. It goes by
// the messages, the real racks and the slow models.
import /src/bench { Bench }
import /src/bodies {
  bay_field, fetch_of, goods_of, int_of, label_field, number_field, pallet_fields, slot_field,
  store_body, with_goods,
}
import /src/layout { Place, Slot }
import /src/messages { Choice }
import /src/pallet { Goods, Pallet }
import /src/planning { Move }
import /src/record { Record }
import /src/travel
import ./book_model { booking_of }
import ./pick_model { PickModel, Standing }
import ./small_aisle {
  all_bays, all_slots, bay_limit, in_lane_of, last_label, level_of, new_bench, recorded_in,
  slots_of,
}
import ./steps { AnySlot, Step }

// What really stands in the slots that aren't empty.
type Sighting = Map<Slot, Pallet>

pub type Inspector {
  bench: Bench,
  pub readonly model: PickModel = PickModel(),
  history: List<(Int, Text, Text)> = [],  // Each command's number, body and reply.
  present: Set<Int> = Set(),              // The labels that came in and haven't left.
  told: Map<Int, Text> = Map(),           // Where the events say that each stored pallet is.
  was_tampered_with: Bool = false,
  pub readonly kinds_seen: Set<Text> = Set(),  // These show how much the shift has tried.
}

pub fn Inspector.new() -> Inspector { Inspector { bench: new_bench() } }

fn Inspector.record(self) -> read Record { @bench.state.aisle.record }

fn Inspector.look(self) -> Sighting {
  Map.of_pairs(all_slots.filter_map(slot => (slot, try @bench.state.aisle.racks.at(slot))))
}

// Returns the reply.
fn Inspector.command(edit self, body: Str) -> Text {
  reply = @bench.send(body)
  @history.push((@bench.sent, body, reply))
  reply
}

pub fn Inspector.take_step(edit self, step: Step) {
  (before, activity) = (@look(), copy @bench.state.aisle.activity)
  match step {
    :store(pallet, goods) => @store(pallet.pallet(), goods?.goods())
    :fetch(label) => if @command(fetch_of(label)) == "OK" {
      @model.open_order(@bench.sent, :fetch, label)
    }
    :pick(article, count) => @pick(article, count)
    :give_goods(label, goods) => {
      @give_goods(label, goods?.goods())
      expect @bench.state.aisle.activity == activity
    }
    :plant(slot, pallet) => @plant(slot.slot(), pallet.pallet())
    :steal(slot) => if @command("STEAL   {slot_field(slot.slot())}") == "OK" {
      @present.swap_remove(before[slot.slot()].label)
      @was_tampered_with = true
    }
    :exchange(one, other, is_restacked) => return @exchange(one, other, is_restacked)
    :answer(choice) => if activity is :stopped(question) {
      @answer(question.number, question.discrepancy.slot, choice)
    }
    :unlock(slot) => {
      bay = bay_field(slot.slot().bay)
      expect @command("UNLOCK  {bay}") == "OK"
      @model.locked.swap_remove(bay)
    }
    :repeat(which) => @repeat(which)
    :move => @bench.finish_move()
  }

  if step is not :plant(_, _) | :steal(_) {
    check_reach(before, @look(), may_move: step is :move and activity is :moving(_))
  }

  if activity is :stopped(_) and step is not :answer(_) {
    expect @bench.state.aisle.activity == activity
  }

  check_limits(@look())
  for event in @bench.news() { @hear(event) }
  expect @model.due == []
  @check_pallets()
  @check_orders()
  @check_locks()

  // A move that was under way before this step was chosen earlier, when other things were true.
  if @bench.state.aisle.activity is :moving(move)
      and (step is :move or activity is not :moving(_)) {
    @check_choice(copy move)
  }
}

// With a caller who books whatever is found, every order ends in a few moves.
pub fn Inspector.finish_shift(edit self) {
  for _ in 0..300 {
    match @bench.state.aisle.activity {
      :idle => break
      :moving(_) => @take_step(:move)
      // The slot may have changed since the question, so the caller has the crane look first.
      :stopped(_) => for choice in [Choice.look, :book] { @take_step(:answer(choice)) }
    }
  }

  expect @bench.state.aisle.activity is :idle and @model.has_no_work()
}

// ## Commands

fn Inspector.store(edit self, pallet: Pallet, goods: Goods?) {
  if @command(store_body(pallet, goods)) != "OK" { return }
  expect @present.add(pallet.label)
  @model.open_order(@bench.sent, :store, pallet.label)
  if goods is some(given) { @model.goods[pallet.label] = given }
}

fn Inspector.pick(edit self, article: Int, count: Int) {
  is_short = @model.pallets_of(@record(), article, :free).size < count
  expect @command("PICK    {article.zero_pad(8)} {count.zero_pad(2)}")
    == if is_short { "REFUSED SHORT" } else { "OK" }
  if not is_short {
    @model.open_pick(@bench.state.aisle.record, @bench.sent, article, count)
  }
}

// What the record says of each label, apart from its goods and its order.
fn Inspector.recorded(self) -> List<(Pallet, Place)?> {
  List.filled_by(last_label, i => @record().find(i + 1).map(it => (it.pallet, it.place)))
}

fn Inspector.give_goods(edit self, label: Int, goods: Goods?) {
  is_known = @told.has(label) or @model.order_for(label) is not none
  spoils_pick = @model.would_spoil_pick(label, goods)
  is_leaving =
    @bench.state.aisle.activity is :moving(:deliver) and @record().on_forks()?.pallet.label == label
  reply = if not is_known {
    "REFUSED UNKNOWN"
  } else if spoils_pick and is_leaving {
    "REFUSED PENDING"
  } else {
    "OK"
  }

  before = @recorded()
  expect @command(goods_of(label, goods)) == reply and @recorded() == before
  @kinds_seen.add("GOODS {reply}")
  if reply != "OK" { return }

  if goods is some(given) {
    @model.goods[label] = given
  } else {
    _ = @model.goods.swap_remove(label)
  }

  if spoils_pick {
    @model.let_go(label)
    @replace_pallets()
    @kinds_seen.add(if @model.due.is_empty() { "LET GO" } else { "ENDED BY GOODS" })
  }

  // It has no event of its own.
  expect @bench.state.aisle.events.last == @bench.seen + @model.due.size
}

// Sends the answer, and checks what a `BOOK` writes off and books. The rest is checked as it's
// heard.
fn Inspector.answer(edit self, question: Int, slot: Slot, choice: Choice) {
  booking = booking_of(@record(), slot, @look().get(slot))
  reply = @command("ANSWER  {number_field(question)} {choice.name.upper_ascii()}")
  if reply != "OK" or choice is not :book { return }

  @kinds_seen.add(booking.kind)
  news = @bench.unread()
  expect news.filter(event => event.words().first() is some("BOOKED" | "LOST")) == booking.events
  if booking.kind.starts_with("SWAPPED") {
    expect news == booking.events + ["RESUMED {number_field(question)}"]
  }
}

fn Inspector.plant(edit self, slot: Slot, pallet: Pallet) {
  if @command("PLANT   {slot_field(slot)} {pallet_fields(pallet)}") != "OK" { return }
  expect @present.add(pallet.label)
  @was_tampered_with = true
}

// Someone takes the pallets out of two slots, and puts each in the other's if it fits. The first
// may be restacked to all that its new level can carry.
fn Inspector.exchange(edit self, one: AnySlot, other: AnySlot, is_restacked: Bool) {
  var before = @look()
  if is_restacked and edit before.get(one.slot()) is some(pallet) {
    pallet.weight = level_of(other.slot()).max_weight
  }

  for slot in [one, other] { @take_step(:steal(slot)) }
  for (from, to) in [(one, other), (other, one)] {
    if before.get(from.slot()) is some(pallet) { @plant(to.slot(), pallet) }
  }
}

fn Inspector.repeat(edit self, which: Int) {
  if @history.is_empty() { return }
  (number, body, reply) = copy @history[which % @history.size]
  status = @bench.send("STATUS")
  expect @bench.send_as(number, body) == reply
  expect @bench.send("STATUS") == status
}

// ## Events

fn Inspector.hear(edit self, event: Str) {
  words = event.words().list()
  [kind, ..] = words[..] else panic("an empty event")
  @kinds_seen.add(kind)
  if kind is "PICKED" | "RESUMED" { @replace_pallets() }
  if kind == "PICKED" or not @model.due.is_empty() {
    expect @model.due.first() == event
    _ = @model.due.remove(0)
  }

  if words[..] is ["STORED" | "FETCHED" | "FAILED", order, label, detail] {
    @model.close_order(int_of(order), int_of(label), has_failed: kind == "FAILED")
    if kind != "STORED" { @kinds_seen.add("{kind} {detail}") }
    if detail == "FULL" { @check_turned_away(int_of(order)) }
  }

  match words[..] {
    ["STORED", _, label, place] | ["MOVED", label, place] | ["BOOKED", place, label, ..] => {
      @told[int_of(label)] = place
      if place == "STAND" { @kinds_seen.add(place) }
    }
    ["FETCHED", _, label, _] | ["FAILED", _, label, "FULL"] => {
      expect @present.has(int_of(label))
      @present.swap_remove(int_of(label))
      _ = @told.swap_remove(int_of(label))
      @model.goods.swap_remove(int_of(label))
    }
    ["LOST", label, place] => {
      expect @told.swap_remove(int_of(label)) == place
      @model.goods.swap_remove(int_of(label))
    }
    ["STOPPED", ..] => expect @was_tampered_with
    ["LOCKED", bay] => expect @model.locked.add(bay)
    else => {}
  }
}

fn Inspector.replace_pallets(edit self) {
  for was_replaced in @model.replace_pallets(@bench.state.aisle.record) {
    @kinds_seen.add(if was_replaced { "REPLACED" } else { "ONE SHORT" })
  }
}

// ## Checks after each step

fn check_reach(before: Sighting, after: Sighting, may_move: Bool) {
  changed = all_slots.filter(slot => before.get(slot) != after.get(slot))
  expect changed.size <= if may_move { 1 } else { 0 }
  for slot in changed {
    expect not (before.has(slot) and after.has(slot))
    if slot.depth is :rear { expect not before.has(in_lane_of(slot, :front)) }
  }
}

fn check_limits(seen: Sighting) {
  for bay in all_bays() {
    expect slots_of(bay).sum(slot => seen.get(slot)?.weight else 0) <= bay_limit
  }

  for slot, pallet in seen {
    expect pallet.height <= level_of(slot).max_height and pallet.weight <= level_of(slot).max_weight
  }
}

// Each pallet that's present is in exactly one place, and the record says what the events did.
fn Inspector.check_pallets(edit self) {
  seen = @look()
  for label in 1..=last_label {
    place = @find(label)
    in_racks = seen.count((_, pallet) => pallet.label == label)
    outside = if place is some("IN" | "FORKS" | "STAND") { 1 } else { 0 }
    expect in_racks + outside == if @present.has(label) { 1 } else { 0 }
    if place is not some("IN" | "FORKS") { expect place == @told.get(label) }
  }
}

// Returns the place that `FIND` gives, and checks the goods that it gives.
fn Inspector.find(edit self, label: Int) -> Text? {
  reply = @bench.send("FIND    {label_field(label)}")
  ["PALLET", place, _, kg, mm, demand, ..] = reply.words().list()[..] else return none
  pallet = "PALLET  {place.pad_end(6)} {label_field(label)} {kg} {mm} {demand}"
  expect reply == with_goods(pallet, @model.goods.get(label))
  place
}

// The crane is never on its way to a locked bay.
fn Inspector.check_locks(self) {
  :moving(move) = @bench.state.aisle.activity else return
  slot = move.slot() else return
  expect all_slots.has(slot) and not @model.is_locked(slot)
}

// The record has the model's fetches in the model's order, and `STOCK` counts as the model does.
fn Inspector.check_orders(edit self) {
  expect @record().orders(:fetch).map(entry => Int(entry.pallet.label)) == @model.waiting(:fetch)
  for article in 1..=2 {
    counts =
      Standing.all.map(standing => @model.pallets_of(@record(), article, standing).size.zero_pad(5))
    query = "STOCK   {article.zero_pad(8)}"
    expect @bench.send(query) == "{query} {counts.join(" ")}"
  }
}

// ## Which pallet the crane takes in

// Whether the record has room for such a pallet in a lane that the forks may enter, and that isn't
// the way to the next fetch.
fn Inspector.has_slot_for(self, weight: Int, height: Int) -> Bool {
  (record, next_fetch) = (@record(), @model.waiting(:fetch).first())
  for front in all_slots.filter(slot => slot.depth is :front) {
    if recorded_in(record, front) is not none or @model.is_locked(front) { continue }
    behind = recorded_in(record, in_lane_of(front, :rear))
    if next_fetch is not none and behind?.label == next_fetch { continue }

    level = level_of(front)
    bay_weight = slots_of(front.bay).sum(slot => recorded_in(record, slot)?.weight else 0)
    if height <= level.max_height
        and weight <= level.max_weight
        and bay_weight + weight <= bay_limit {
      return true
    }
  }

  false
}

fn Inspector.can_store(self, label: Int) -> Bool {
  pallet = @record().find(label)?.pallet else panic("no such pallet is recorded")
  @has_slot_for(pallet.weight, pallet.height)
}

// A pallet is only turned away if no fetch is waiting, and it has no slot.
fn Inspector.check_turned_away(edit self, order: Int) {
  ["STATUS", _, _, _, _, _, waiting_fetches] =
    @bench.send("STATUS").words().list()[..] else panic("a bad status")
  expect waiting_fetches == "00000"

  (_, body, _) =
    @history.first_where(((number, _, _)) => number == order) else panic("no such order was given")
  ["STORE", _, kg, mm, ..] = body.words().list()[..] else panic("the order wasn't a store")
  expect not @has_slot_for(int_of(kg), int_of(mm))
}

// With empty forks, the crane takes in the right pallet, unless it's the turn of a fetch.
fn Inspector.check_choice(edit self, move: Move) {
  (stores, fetches) = (@model.waiting(:store), @model.waiting(:fetch))
  if @record().on_forks() is not none { return }
  if @bench.state.aisle.position != travel.station and not fetches.is_empty() {
    expect not stores.any(label => move == :collect(label) or move == :turn_away(label))
    return
  }

  parked = @told.keys().filter(label => @told[label] == "STAND")
  if parked.any(label => @can_store(label)) {
    expect move is :collect(label) and parked.has(label) and @can_store(label)
  } else if fetches.is_empty() {
    oldest = stores.first() else panic("the crane has nothing to do")
    expect move == if @can_store(oldest) { :collect(oldest) } else { :turn_away(oldest) }
  } else if stores.first_where(label => @can_store(label)) is some(first) {
    expect move == :collect(first)
    if first != stores[0] { @kinds_seen.add("PASSED") }
  } else {
    expect move is :pick_up(_) or move == :collect(fetches[0])
  }
}
