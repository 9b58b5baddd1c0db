// Random shifts in a small, crowded aisle. An inspector checks the rules in NOTES.md after every
// step, going only by the messages and by looking at the real racks.
import random
import system { FakeDisk, FakeEnv }
import server/saved_state
import /src/bench { Bench, new_store }
import /src/layout { BayId, Place, Side, Slot }
import /src/pallet { Pallet }
import /src/planning { Move }
import /src/travel

with Env = FakeEnv {}
with Fs, Disk, FileInfo, FileControl = FakeDisk.new(), saved_state.Store = new_store()

const levels = [(2000, 1000), (1200, 600)]  // Each level's height and weight.
const bay_limit = 2_000

type LabelNumber = u8 where 1 <= it <= 24
type Load { label: LabelNumber, weight: Choose3, height: Choose3, demand: Choose3 }
type Contents { article: ArticleNumber, lot: Choose3 }
type ArticleNumber = u8 where 1 <= it <= 2
type Count = u8 where 1 <= it <= 4
type Choose3 = u8 where it < 3
type SlotIndex = u8 where it < 16

type Step =
  | store(Load, Contents?)
  | fetch(LabelNumber)
  | pick(ArticleNumber, Count)
  | correct(LabelNumber, Contents?)
  | plant(SlotIndex, Load)
  | steal(SlotIndex)
  | exchange(SlotIndex, SlotIndex, is_restacked: Bool)
  | answer(Choose3)
  | unlock(SlotIndex)
  | repeat(u16)
  | move

fn all_slots() -> List<Slot> {
  List.filled_by(16, i => Slot {
    bay: BayId { side: Side.all[i / 8], number: i / 4 % 2 + 1 },
    level: i / 2 % 2 + 1,
    depth: if i % 2 == 0 { :front } else { :rear },
  })
}

fn slot_name(index: Int) -> Text {
  "{["L", "R"][index / 8]}0{index / 4 % 2 + 1}0{index / 2 % 2 + 1}{["F", "R"][index % 2]}"
}

fn Load.fields(self) -> Text {
  size = "{["0200", "0600", "1000"][@weight]} {["0800", "1200", "2000"][@height]}"
  "{@label.zero_pad(8)} {size} {["A", "B", "C"][@demand]}"
}

fn Contents.fields(self) -> Text { "{@article.zero_pad(8)} {@lot.zero_pad(8)}" }

// A store or a fetch. A pick's has no label between its pallet's failure and the replacement.
type OpenOrder { number: Text, kind: Text, label: Int? }
type OpenPick { article: Int, asked: Int, delivered: Int = 0 }

type Inspector {
  bench: Bench,
  history: List<(Int, Text, Text)> = [],    // Each command's number, body and reply.
  present: Set<Text> = Set(),               // The labels that came in and haven't left.
  told: Map<Text, Text> = Map(),            // Where the events say that each stored pallet is.
  open_orders: List<OpenOrder> = [],        // They're in the order of their turns.
  open_picks: Map<Text, OpenPick> = Map(),  // These are by number, with the oldest first.
  due: List<Text> = [],                     // The `PICKED` events that have to come next.
  goods: Map<Int, Contents> = Map(),        // What each label in the record carries, if anything.
  locked: Set<Text> = Set(),                // The bays that are locked.
  was_tampered_with: Bool = false,
  kinds_seen: Set<Text> = Set(),
}

fn Inspector.new() -> Inspector {
  Inspector { bench: Bench(2, ["2000:1000", "1200:600"], bay_limit) }
}

// What really stands in each of all_slots().
fn Inspector.look(self) -> List<Pallet?> {
  all_slots().map(slot => @bench.state.aisle.racks.at(slot))
}

// Returns whether the command was accepted.
fn Inspector.command(edit self, body: Str) -> Bool {
  reply = @bench.send(body)
  @history.push((@bench.sent, body, reply))
  reply == "OK"
}

fn Inspector.order(edit self, body: Str, label: LabelNumber) -> Bool {
  if not @command(body) { return false }
  @open_orders.push(OpenOrder { number: @bench.sent.zero_pad(10), kind: body[..5], label })
  true
}

fn Inspector.take_step(edit self, step: Step) {
  (before, activity) = (@look(), copy @bench.state.aisle.activity)
  match step {
    :store(load, goods) => if @order(
      "STORE   {load.fields()} {goods?.fields() else ""}",
      load.label,
    ) {
      expect @present.add(load.label.zero_pad(8))
      if goods is some(contents) { @goods[load.label] = contents }
    }
    :pick(article, count) => @pick(article, count)
    :correct(label, goods) => {
      @correct(label, goods)
      expect @bench.state.aisle.activity == activity
    }
    :fetch(label) => _ = @order("FETCH   {label.zero_pad(8)}", label)
    :plant(index, load) => @plant(index, load.fields())
    :steal(index) => if @command("STEAL   {slot_name(index)}") {
      @present.swap_remove((before[index]?.label else 0).zero_pad(8))
      @was_tampered_with = true
    }
    :exchange(one, other, is_restacked) => return @exchange(one, other, is_restacked)
    :answer(choice) => if activity is :stopped(question) {
      answer = "ANSWER  {question.number.zero_pad(10)} {["BOOK", "LOOK", "LOCK"][choice]}"
      if choice == 0 { @book(answer, question.discrepancy.slot) } else { _ = @command(answer) }
    }
    :unlock(index) => {
      expect @command("UNLOCK  {slot_name(index)[..3]}")
      @locked.swap_remove(slot_name(index)[..3])
    }
    :repeat(which) => @repeat(which)
    :move => @bench.finish_move()
  }

  if step is not :plant(_, _) | :steal(_) {
    check_reach(before, @look(), may_move: step is :move and activity is :moving(_))
  }

  if activity is :stopped(_) and step is not :answer(_) {
    expect @bench.state.aisle.activity == activity
  }

  check_limits(@look())
  for event in @bench.news() { @hear(event) }
  expect @due == []
  @check_stock()
  @check_orders()
  @check_locks()

  // A move that was under way before this step was chosen earlier, when other things were true.
  if @bench.state.aisle.activity is :moving(move)
      and (step is :move or activity is not :moving(_)) {
    @check_choice(copy move)
  }
}

fn Inspector.plant(edit self, index: Int, fields: Str) {
  if not @command("PLANT   {slot_name(index)} {fields}") { return }
  expect @present.add(fields[..8])
  @was_tampered_with = true
}

// Someone takes the pallets out of two slots, and puts each in the other's if it fits. The first
// may be restacked to all that its new level can carry.
fn Inspector.exchange(edit self, one: SlotIndex, other: SlotIndex, is_restacked: Bool) {
  var before = @look()
  if is_restacked and edit before[one] is some(pallet) { pallet.weight = levels[other / 2 % 2].1 }
  for index in [one, other] { @take_step(:steal(index)) }
  for (from, to) in [(one, other), (other, one)] {
    if before[from] is some(pallet) { @plant(to, fields_of(pallet)) }
  }
}

fn fields_of(pallet: Pallet) -> Text {
  size = "{pallet.weight.zero_pad(4)} {pallet.height.zero_pad(4)}"
  "{pallet.label.zero_pad(8)} {size} {pallet.demand.letter}"
}

fn Inspector.repeat(edit self, which: Int) {
  if @history.is_empty() { return }
  (number, body, reply) = copy @history[which % @history.size]
  status = @bench.send("STATUS")
  expect @bench.send_as(number, body) == reply
  expect @bench.send("STATUS") == status
}

fn check_reach(before: [Pallet?], after: [Pallet?], may_move: Bool) {
  changed = List.filled_by(16, i => i).filter(i => before[i] != after[i])
  expect changed.size <= if may_move { 1 } else { 0 }
  for i in changed {
    expect before[i] is none or after[i] is none
    if i % 2 == 1 { expect before[i - 1] is none }
  }
}

fn check_limits(contents: [Pallet?]) {
  for bay in contents.chunks(4) {
    expect bay.sum(each => each?.weight else 0) <= bay_limit
    for i, each in bay {
      (height, weight) = levels[i / 2]
      if each is some(load) { expect load.height <= height and load.weight <= weight }
    }
  }
}

fn Inspector.hear(edit self, event: Str) {
  words = event.words().list()
  @kinds_seen.add(words[0])
  if words[0] is "PICKED" | "RESUMED" { @replace_failed() }
  if words[0] == "PICKED" or not @due.is_empty() {
    expect @due.first() == event
    _ = @due.remove(0)
  }

  if words[..] is ["STORED" | "FETCHED" | "FAILED", order, label, detail] {
    @close_order(order, label_of(label), has_failed: words[0] == "FAILED")
    if words[0] != "STORED" { @kinds_seen.add("{words[0]} {detail}") }
    if detail == "FULL" { @check_turned_away(order) }
  }

  match words[..] {
    ["STORED", _, label, place] | ["MOVED", label, place] | ["BOOKED", place, label, ..] => {
      @told[label] = place
      if place == "STAND" { @kinds_seen.add(place) }
    }
    ["FETCHED", _, label, _] | ["FAILED", _, label, "FULL"] => {
      expect @present.has(label)
      @present.swap_remove(label)
      _ = @told.swap_remove(label)
      @goods.swap_remove(label_of(label))
    }
    ["LOST", label, place] => {
      expect @told.swap_remove(label) == place
      @goods.swap_remove(label_of(label))
    }
    ["STOPPED", ..] => expect @was_tampered_with
    ["LOCKED", bay] => expect @locked.add(bay)
    else => {}
  }
}

fn label_of(word: Str) -> Int { word.to_int() else panic("a bad label") }

fn Inspector.close_order(edit self, number: Str, label: Int, has_failed: Bool) {
  at = @open_orders.find_where(order => order.number == number and order.label == label)
    else panic("no such order is open")
  if has_failed and @open_picks.has(number) {
    @open_orders[at].label = none
    return
  }

  _ = @open_orders.remove(at)
  edit pick = @open_picks.get(number) else return
  expect @goods[label].article == pick.article
  pick.delivered += 1
  expect pick.delivered <= pick.asked
  @end_picks()
}

// The words of the command that has this number.
fn Inspector.words_of(self, order: Str) -> List<Text> {
  (_, body, _) = @history.first_where(((number, _, _)) => number.zero_pad(10) == order)
    else panic("no such order was given")
  body.words().map(word => copy word)
}

// The labels of the open orders of one kind, with the oldest first.
fn Inspector.waiting(self, kind: Str) -> List<Int> {
  @open_orders.filter(order => order.kind == kind).filter_map(order => order.label)
}

// Whether the record has room for such a pallet in a lane that the forks may enter, and that isn't
// the way to the next fetch.
fn Inspector.has_slot_for(self, weight: Int, height: Int) -> Bool {
  recorded = all_slots().map(slot => @bench.state.aisle.record.at(slot)?.pallet)
  next_fetch = @waiting("FETCH").first()
  for front in 0..16 by 2 {
    if recorded[front] is not none or @locked.has(slot_name(front)[..3]) { continue }
    if next_fetch is not none and recorded[front + 1]?.label == next_fetch { continue }
    (max_height, max_weight) = levels[front / 2 % 2]
    bay_load = recorded[front / 4 * 4..][..4].sum(each => each?.weight else 0)
    if height <= max_height and weight <= max_weight and bay_load + weight <= bay_limit {
      return true
    }
  }

  false
}

fn Inspector.has_slot(self, label: Int) -> Bool {
  pallet = @bench.state.aisle.record.find(label)?.pallet else panic("no such pallet is recorded")
  @has_slot_for(pallet.weight, pallet.height)
}

// A pallet is only turned away if no fetch is waiting, and it has no slot.
fn Inspector.check_turned_away(edit self, order: Str) {
  expect @bench.send("STATUS").words().last() == "00000"

  ["STORE", _, kg, mm, ..] = @words_of(order)[..] else panic("the order wasn't a store")
  (weight, height) =
    (kg.to_int() else panic("a bad weight"), mm.to_int() else panic("a bad height"))
  expect not @has_slot_for(weight, height)
}

// With empty forks, the crane takes in the right pallet, unless it's the turn of a fetch.
fn Inspector.check_choice(edit self, move: Move) {
  (stores, fetches) = (@waiting("STORE"), @waiting("FETCH"))
  if @bench.state.aisle.record.on_forks() is not none { return }
  if @bench.state.aisle.position != travel.station and not fetches.is_empty() {
    expect not stores.any(label => move == :collect(label) or move == :turn_away(label))
    return
  }

  parked = @told.filter_map((label, place) => if place == "STAND" { label.to_int() } else { none })
  if parked.any(label => @has_slot(label)) {
    expect move is :collect(label) and parked.has(label) and @has_slot(label)
  } else if fetches.is_empty() {
    oldest = stores.first() else panic("the crane has nothing to do")
    expect move == if @has_slot(oldest) { :collect(oldest) } else { :turn_away(oldest) }
  } else if stores.first_where(label => @has_slot(label)) is some(first) {
    expect move == :collect(first)
    if first != stores[0] { @kinds_seen.add("PASSED") }
  } else {
    expect move is :pick_up(_) or move == :collect(fetches[0])
  }
}

// Each pallet that's present is in exactly one place, and the record says what the events did.
fn Inspector.check_stock(edit self) {
  contents = @look()
  for number in 1..=24 {
    label = number.zero_pad(8)
    found = @bench.send("FIND    {label}")
    place: Text? = if found.starts_with("PALLET") { found[8..14].trim_end() } else { none }
    in_racks = contents.count(each => each?.label == number)
    outside = if place is some("IN" | "FORKS" | "STAND") { 1 } else { 0 }
    expect in_racks + outside == if @present.has(label) { 1 } else { 0 }
    if place is not some("IN" | "FORKS") { expect place == @told.get(label) }
    if place is not none {
      expect found[35..].trim() == (@goods.get(number)?.fields() else "")
    }
  }
}

// The crane is never on its way to a locked bay.
fn Inspector.check_locks(self) {
  :moving(move) = @bench.state.aisle.activity else return
  index = all_slots().find(move.slot() else return) else panic("the aisle has no such slot")
  expect not @locked.has(slot_name(index)[..3])
}

// ## A slow model of `BOOK`

// Sends the answer, and checks what it writes off and books. The rest is checked as it's heard.
fn Inspector.book(edit self, answer: Str, slot: Slot) {
  index = all_slots().find(slot) else panic("the aisle has no such slot")
  (expected, found) = (@bench.state.aisle.record.at(slot)?.pallet, @look()[index])
  found_from = if found is some(pallet) { @slot_of(pallet.label) } else { none }

  var wanted = List<Text>()
  if found is some(pallet) {
    wanted.push("BOOKED  {slot_name(index)} {fields_of(pallet)}")
  }

  var kind = "BOOKED ALONE"
  if expected is some(missing) and found_from != index {
    if found_from is some(from) and from / 2 == index / 2 {
      wanted.push("BOOKED  {slot_name(from)} {fields_of(missing)}")
      kind = "SWAPPED AT {slot.depth.letter}"
    } else {
      wanted.insert(0, "LOST    {missing.label.zero_pad(8)} {slot_name(index)}")
      kind = if found_from is none { "WRITTEN OFF" } else { "CHANGED LANES" }
    }
  }

  if not @command(answer) { return }
  @kinds_seen.add(kind)
  expect @bench.unread().filter(event => event[..7] is "BOOKED " | "LOST   ") == wanted
  if kind.starts_with("SWAPPED") { expect @bench.unread()[2..] == ["RESUMED {answer[8..18]}"] }
}

// ## A slow model of picks

// The slot that the record has a pallet in, as an index of all_slots().
fn Inspector.slot_of(self, label: Int) -> Int? {
  all_slots().find_where(slot => @bench.state.aisle.record.at(slot)?.pallet.label == label)
}

fn Inspector.order_for(self, label: Int) -> Text? {
  @open_orders.first_where(order => order.label == label)?.kind
}

// Which of the counts in `STOCK` a pallet belongs to.
fn Inspector.status_of(self, label: Int) -> Str {
  if @order_for(label) is some(kind) {
    return if kind == "FETCH" { "ordered" } else { "incoming" }
  }

  is_locked = @slot_of(label) is some(index) and @locked.has(slot_name(index)[..3])
  if is_locked { "locked" } else { "free" }
}

fn Inspector.pallets_of(self, article: Int, status: Str) -> List<Int> {
  @goods.keys().filter(label => @goods[label].article == article and @status_of(label) == status)
}

fn Inspector.best_free(self, article: Int) -> Int? {
  @pallets_of(article, "free").min_by(label => {
    index = @slot_of(label)
    is_in_front = index is some(i) and i % 2 == 0
    is_blocked = index is some(i)
      and i % 2 == 1
      and @bench.state.aisle.record.at(all_slots()[i - 1]) is some(front)
      and @order_for(front.pallet.label) is none
    (@goods[label].lot, is_blocked, is_in_front, label)
  })
}

fn Inspector.pick(edit self, article: Int, count: Int) {
  is_short = @pallets_of(article, "free").size < count
  _ = @command("PICK    {article.zero_pad(8)} {count.zero_pad(2)}")
  expect @history.last()?.2 == if is_short { "REFUSED SHORT" } else { "OK" }
  if is_short { return }

  number = @bench.sent.zero_pad(10)
  @open_picks[number] = OpenPick { article, asked: count }
  for _ in 0..count {
    @open_orders.push(OpenOrder { number, kind: "FETCH", label: @best_free(article) })
  }
}

// What the record says of each label, apart from its goods and its order.
fn Inspector.recorded(self) -> List<(Pallet, Place)?> {
  List.filled_by(24, i => @bench.state.aisle.record.find(i + 1).map(it => (it.pallet, it.place)))
}

fn Inspector.correct(edit self, label: Int, goods: Contents?) {
  is_known = @told.has(label.zero_pad(8)) or @order_for(label) is not none
  spoiled = @open_orders.find_where(
    order => order.label == label
      and @open_picks.get(order.number) is some(pick)
      and not (goods is some(given) and given.article == pick.article)
  )
  is_leaving = @bench.state.aisle.activity is :moving(:deliver)
    and @bench.state.aisle.record.on_forks()?.pallet.label == label
  reply = if not is_known {
    "REFUSED UNKNOWN"
  } else if spoiled is not none and is_leaving {
    "REFUSED PENDING"
  } else {
    "OK"
  }

  before = @recorded()
  _ = @command("GOODS   {label.zero_pad(8)} {goods?.fields() else ""}")
  expect @history.last()?.2 == reply and @recorded() == before
  @kinds_seen.add("GOODS {reply}")
  if reply != "OK" { return }

  if goods is some(given) { @goods[label] = given } else { _ = @goods.swap_remove(label) }
  if spoiled is some(at) {
    @open_orders[at].label = none
    @replace_failed()
    @kinds_seen.add(if @due.is_empty() { "LET GO" } else { "ENDED BY GOODS" })
  }

  // It has no event of its own.
  expect @bench.state.aisle.events.last == @bench.seen + @due.size
}

fn Inspector.replace_failed(edit self) {
  for at in 0..@open_orders.size {
    if @open_orders[at].label is not none { continue }
    best = @best_free(@open_picks[@open_orders[at].number].article)
    @open_orders[at].label = best
    @kinds_seen.add(if best is none { "ONE SHORT" } else { "REPLACED" })
  }

  @open_orders.retain(order => order.label is not none)
  @end_picks()
}

fn Inspector.end_picks(edit self) {
  ended = @open_picks.filter((number, _) => not @open_orders.any(order => order.number == number))
  @open_picks.retain((number, _) => not ended.has(number))
  for number, pick in ended {
    counts = "{pick.asked.zero_pad(2)} {pick.delivered.zero_pad(2)}"
    @due.push("PICKED  {number} {pick.article.zero_pad(8)} {counts}")
  }
}

// The record has the model's fetches in the model's order, and `STOCK` counts as the model does.
fn Inspector.check_orders(edit self) {
  expect @bench.state.aisle.record.orders(:fetch).map(entry => Int(entry.pallet.label))
    == @waiting("FETCH")
  for article in 1..=2 {
    counts = ["free", "ordered", "locked", "incoming"].map(
      status => @pallets_of(article, status).size.zero_pad(5)
    )
    query = "STOCK   {article.zero_pad(8)}"
    expect @bench.send(query) == "{query} {counts[..].join(" ")}"
  }
}

// ## Shifts

// With a caller who books whatever is found, every order ends in a few moves.
fn Inspector.finish_shift(edit self) {
  for _ in 0..300 {
    match @bench.state.aisle.activity {
      :idle => break
      :moving(_) => @take_step(:move)
      // The slot may have changed since the question, so the caller has the crane look first.
      :stopped(_) => for choice in [1, 0] { @take_step(:answer(u8(choice))) }
    }
  }

  expect @bench.state.aisle.activity is :idle and @open_orders.is_empty() and @open_picks.is_empty()
}

test "the rules hold in any short shift" (steps: List<Step>) {
  var inspector = Inspector()
  for step in steps { inspector.take_step(step) }
  inspector.finish_shift()
}

fn random_step(edit rng: random.Rng, tampers: Bool) -> Step {
  load = Load {
    label: u8(1 + rng.below(24)),
    weight: u8(rng.below(3)),
    height: u8(rng.below(3)),
    demand: u8(rng.below(3)),
  }

  slot = u8(rng.below(16))
  match rng.below(if tampers { 26 } else { 20 }) {
    0..=3 => :store(load, none)
    4..=6 => :fetch(load.label)
    7 => :repeat(u16(rng.below(1 << 16)))
    20 => :plant(slot, load)
    21 => :steal(slot)
    22..=23 => :answer(u8(rng.below(3)))
    24..=25 => :unlock(slot)
    else => :move
  }
}

// Most pallets have goods, and most answers follow a theft, so that picks often lose pallets.
fn random_picking_step(edit rng: random.Rng) -> Step {
  (article, slot) = (u8(1 + rng.below(2)), u8(rng.below(16)))
  match random_step(edit rng, tampers: true) {
    :store(load, _) if rng.below(6) > 0 =>
      :store(Load { ..load, weight: 0 }, Contents { article, lot: u8(rng.below(3)) })
    :fetch(_) if rng.below(3) == 0 => :pick(article, u8(1 + rng.below(4)))
    :move if rng.below(12) == 0 => :steal(slot)
    other => other
  }
}

// Half of the corrections are for a pallet that's ordered, if any is.
fn random_correction(edit rng: random.Rng, ordered: [Int]) -> Step {
  any_label = 1 + rng.below(24)
  label = if rng.below(2) == 0 { rng.choice(ordered) else any_label } else { any_label }
  goods = Contents { article: u8(1 + rng.below(2)), lot: u8(rng.below(3)) }
  :correct(u8(label), if rng.below(5) == 0 { none } else { goods })
}

// Most exchanges are within a lane. Only an overload has the crane ask about the rear of a full
// one, so half of them add weight.
fn random_exchange(edit rng: random.Rng) -> Step {
  one = u8(rng.below(16))
  other = if rng.below(3) > 0 { one ^ 1 } else { u8(rng.below(16)) }
  :exchange(one, other, is_restacked: rng.below(2) == 0)
}

fn random_exchanging_step(edit rng: random.Rng) -> Step {
  match rng.below(12) {
    0 => random_exchange(edit rng)
    1..=2 => :answer(0)
    3..=6 => random_picking_step(edit rng)
    else => random_step(edit rng, tampers: false)
  }
}

// Generated lists are too short to fill the racks, so each of these has long shifts of its own.
table Theme  | shifts: Int | rounds: Int {
  general    | 16          | 500
  picking    | 12          | 500
  correcting | 12          | 400
  exchanging | 12          | 400
}

// Returns the kinds of things that happened in any of the shifts.
fn run_long_shifts(theme: Theme) -> Set<Text> {
  var kinds_seen = Set<Text>()
  for seed in 0..theme.shifts {
    with Fs, Disk, FileInfo, FileControl = FakeDisk.new(), saved_state.Store = new_store() {
      var inspector = Inspector(), rng = random.new(u64(seed))
      for _ in 0..theme.rounds { take_round(edit inspector, edit rng, theme, seed) }
      inspector.finish_shift()
      kinds_seen.add_all(inspector.kinds_seen)
    }
  }

  kinds_seen
}

fn take_round(edit inspector: Inspector, edit rng: random.Rng, theme: Theme, seed: Int) {
  inspector.take_step(match theme {
    :general => random_step(edit rng, tampers: seed % 4 != 0)
    :picking | :correcting => random_picking_step(edit rng)
    :exchanging => random_exchanging_step(edit rng)
  })

  if theme is :correcting and rng.below(4) == 0 {
    inspector.take_step(random_correction(edit rng, inspector.waiting("FETCH")))
  }
}

test "the rules hold in long shifts, in which everything happens" {
  set_time_limit(120s)
  expect run_long_shifts(:general).has_all(Set.of<Text>([
    "FETCHED PAIRED", "FETCHED SINGLE", "MOVED", "STAND", "BOOKED", "FAILED FULL", "FAILED LOST",
    "FAILED LOCKED", "PASSED",
  ]))
}

test "the rules hold in long shifts with picks" {
  set_time_limit(120s)
  expect run_long_shifts(:picking).has_all(Set.of<Text>([
    "PICKED", "REPLACED", "ONE SHORT", "STAND", "BOOKED", "FAILED LOST", "FAILED LOCKED",
  ]))
}

test "the rules hold in long shifts with corrections" {
  set_time_limit(120s)
  expect run_long_shifts(:correcting).has_all(Set.of<Text>([
    "GOODS OK",
    "GOODS REFUSED UNKNOWN",
    "GOODS REFUSED PENDING",
    "LET GO",
    "ENDED BY GOODS",
    "STAND",
    "BOOKED",
    "FAILED LOST",
    "FAILED LOCKED",
  ]))
}

test "the rules hold in long shifts in which pallets change places" {
  set_time_limit(120s)
  expect run_long_shifts(:exchanging).has_all(Set.of<Text>([
    "SWAPPED AT F", "SWAPPED AT R", "CHANGED LANES", "WRITTEN OFF", "BOOKED ALONE", "PICKED",
  ]))
}
