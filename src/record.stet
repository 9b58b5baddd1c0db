// What the crane believes: where each pallet is, and what the caller has ordered for it. A pallet
// has one entry, so it can't be in two places or have two orders.
part proofs/record

import server/store
import ./bugs { impossible }
import ./layout { BayId, Depth, Layout, Place, Slot, SlotKey }
import ./messages { MessageNumber, StockCounts }
import ./pallet { Article, Goods, Label, Pallet }

pub type Direction = store | fetch

// Orders are taken by `turn`, and not by the message's number, since those come in any order.
pub data Order { direction: Direction, number: MessageNumber, turn: Int }

pub data Entry { pallet: Pallet, place: Place, order: Order? = none, goods: Goods? = none }

data EntryIndexes {
  slot: store.Index<SlotKey>,
  queue: store.Index<(Text, Int)>,
  forks: store.Index<Text>,
  stand: store.Index<Text>,
  ordered: store.Index<(Article, Text)>,
  unordered: store.Index<Article>,
  unordered_in_bay: store.Index<(Article, Int, Text)>,
}

EntryIndexes is store.Indexes<Label, Entry> {
  fn add_keys(edit self, _label: Label, entry: Entry) {
    match entry.place {
      :slot(slot) => @slot.add_unique(slot.key())
      :forks => @forks.add_unique("forks")
      :stand => @stand.add("stand")
      :inbound => {}
    }

    if entry.order is some(order) { @queue.add((order.direction.name, order.turn)) }

    article = entry.goods?.article else return
    if entry.order is some(order) { return @ordered.add((article, order.direction.name)) }
    @unordered.add(article)
    if entry.place is :slot(slot) { @unordered_in_bay.add(article_key(article, slot.bay)) }
  }
}

fn article_key(article: Article, bay: BayId) -> (Article, Int, Text) {
  (article, bay.number, bay.side.letter)
}

pub type Record {
  entries: store.Table<Label, Entry, store.InMemory, EntryIndexes> = store.Table(),
  locked: Set<BayId> = Set(),
  last_turn: Int = 0,
}

pub Record is store.Tables

pub fn Record.new() -> Record { Record {} }

// ## Reading

pub fn Record.find(self, label: Label) -> Entry? { @entries.get(label) }

pub fn Record.at(self, slot: Slot) -> Entry? {
  claim result == @entry_in(:slot(slot))

  (try @entries.find(it => it.slot, slot.key())).1
}

pub fn Record.in_bay(self, bay: BayId) -> List<Entry> {
  claim @has_in_bay(bay, result)

  @entries.all_by(it => it.slot).under(bay.key()).values()
}

pub fn Record.on_forks(self) -> Entry? {
  claim result == @entry_in(:forks)

  (try @entries.find(it => it.forks, "forks")).1
}

pub fn Record.on_stand(self) -> List<Entry> {
  claim every entry in result {
    entry.place is :stand and any label: Label { @entry(label) == entry }
  }

  @entries.all_with_key(it => it.stand, "stand").values()
}

// The pallet whose order has waited longest.
pub fn Record.first_order(self, direction: Direction) -> Entry? {
  claim if result is some(entry) {
    entry.order?.direction == direction and any label: Label { @entry(label) == entry }
  } else {
    every label: Label { @entry(label)?.order?.direction != direction }
  }

  claim if result is some(first) { @has_none_ahead_of(first) }

  @entries.all_by(it => it.queue).under(direction.name).limit(1).values().first()
}

// The pallets that have such an order, with the one that has waited longest first.
pub fn Record.orders(self, direction: Direction) -> List<Entry> {
  claim every entry in result {
    entry.order?.direction == direction and any label: Label { @entry(label) == entry }
  }

  claim every label: Label {
    if @entry(label) is some(entry) and entry.order?.direction == direction { result.has(entry) }
  }

  claim every i in 0..result.size {
    every j in 0..i { not result[i].is_ahead_of(result[j]) }
  }

  @entries.all_by(it => it.queue).under(direction.name).values()
}

pub fn Record.order_count(self, direction: Direction) -> Size {
  @entries.all_by(it => it.queue).under(direction.name).count()
}

pub fn Record.is_locked(self, bay: BayId) -> Bool { @locked.has(bay) }

// The article's pallets that have no order, and aren't in a locked bay.
pub fn Record.free_entries(self, article: Article) -> List<(Label, Entry)> {
  claim every pair in result {
    @entry(pair.0) == pair.1 and @is_free(pair.0) and pair.1.goods?.article == article
  }

  claim every label: Label {
    if @is_free(label) and @entry(label)?.goods?.article == article {
      any pair in result { pair.0 == label }
    }
  }

  @entries
    .all_with_key(it => it.unordered, article)
    .to_list()
    .filter(((_, entry)) => not (entry.place is :slot(slot) and @is_locked(slot.bay)))
}

// This reads no entries, so it's as quick for an article that fills the aisle.
pub fn Record.count_stock(self, article: Article) -> StockCounts {
  locked = @locked.keys()
    .sum(bay => @entries.count_by(it => it.unordered_in_bay, article_key(article, bay)))
  StockCounts {
    free: @entries.count_by(it => it.unordered, article) - locked,
    ordered: @entries.count_by(it => it.ordered, (article, Direction.fetch.name)),
    locked,
    incoming: @entries.count_by(it => it.ordered, (article, Direction.store.name)),
  }
}

// ## Editing

pub fn Record.lock(edit self, bay: BayId) { @locked.add(bay) }

pub fn Record.unlock(edit self, bay: BayId) { @locked.swap_remove(bay) }

pub fn Record.add(edit self, pallet: Pallet, place: Place, goods: Goods? = none) {
  claim old @entry(pallet.label) is none
  claim @is_edit_of(old self, pallet.label, Entry { pallet, place, goods })

  @entries.insert(pallet.label, Entry { pallet, place, goods })
}

// Records that the pallet is in this slot, wherever it was thought to be. It keeps its order and
// its goods.
pub fn Record.put_in_slot(edit self, pallet: Pallet, slot: Slot) {
  spec order = old @entry(pallet.label)?.order
  spec goods = old @entry(pallet.label)?.goods
  claim @is_edit_of(old self, pallet.label, Entry { pallet, place: :slot(slot), order, goods })

  was = @find(pallet.label)
  @entries.put(pallet.label, Entry {
    pallet,
    place: :slot(slot),
    order: was?.order,
    goods: was?.goods,
  })
}

pub fn Record.remove(edit self, label: Label) {
  claim @is_edit_of(old self, label, none)

  @entries.remove(label)
}

pub fn Record.set_place(edit self, label: Label, place: Place) {
  claim old @entry(label) is some(was) and @is_edit_of(old self, label, Entry { ..was, place })

  @update(label, entry => { entry.place = place })
}

pub fn Record.set_goods(edit self, label: Label, goods: Goods?) {
  claim old @entry(label) is some(was) and @is_edit_of(old self, label, Entry { ..was, goods })

  @update(label, entry => { entry.goods = goods })
}

pub fn Record.add_order(edit self, label: Label, direction: Direction, number: MessageNumber) {
  claim old @entry(label) is some(was) and @is_edit_of(old self, label, Entry {
    ..was,
    order: Order { direction, number, turn: @last_turn },
  })

  @set_order(label, @new_order(direction, number))
}

// Returns fetches that have the next turns, and no pallets yet.
pub fn Record.new_fetches(edit self, number: MessageNumber, count: Size) -> List<Order> {
  claim identical(self, Record { ..old self, last_turn: @last_turn })
  claim result.size == count
  claim every order in result { order.number == number and order.direction is :fetch }

  var orders = List<Order>()
  for _ in 0..count { orders.push(@new_order(:fetch, number)) }
  orders
}

fn Record.new_order(edit self, direction: Direction, number: MessageNumber) -> Order {
  @last_turn += 1
  Order { direction, number, turn: @last_turn }
}

// Gives a pallet to a pick.
pub fn Record.reserve(edit self, label: Label, order: Order) {
  // Rule 10, Rule 11: it's promised to no other order, and no pallet of its article from an older
  // lot is free.
  proved require @is_free(label) and @has_none_free_before(label)
  claim old @entry(label) is some(was) and @is_edit_of(old self, label, Entry { ..was, order })

  @set_order(label, order)
}

fn Record.set_order(edit self, label: Label, order: Order) {
  @update(label, entry => { entry.order = order })
}

// Returns the number of the message that gave the order.
pub fn Record.end_order(edit self, label: Label) -> MessageNumber {
  claim old @entry(label) is some(was)
    and was.order?.number == result
    and @is_edit_of(old self, label, Entry { ..was, order: none })

  order = @find(label)?.order else impossible("the pallet has no order")
  @update(label, entry => { entry.order = none })
  order.number
}

fn Record.update(edit self, label: Label, make_edit: fn(edit Entry)) {
  if not @entries.update(label, make_edit) { impossible("the pallet isn't in the record") }
}

// ## For claims

pub spec fn Record.entry(self, label: Label) -> Entry? { @entries.row(label) }

// The label of a pallet that's recorded in this place, if any is.
pub spec fn Record.label_in(self, place: Place) -> Label? {
  opaque

  claim if result is some(label) {
    @entry(label)?.place == place
  } else {
    every label: Label { @entry(label)?.place != place }
  }

  @entries.entries().first_where(((_, entry)) => entry.place == place)?.0
}

pub spec fn Record.entry_in(self, place: Place) -> Entry? { @entry(try @label_in(place)) }

pub spec fn Record.contents(self, slot: Slot) -> Pallet? { @entry_in(:slot(slot))?.pallet }

// The kilograms in a slot, for any number that a sum over the levels may give.
pub spec fn Record.weight_at(self, bay: BayId, level: Int, depth: Depth) -> Int {
  if 1 <= level <= 99 { @contents(Slot { bay, level, depth })?.weight else 0 } else { 0 }
}

pub spec fn Record.bay_weight(self, bay: BayId, levels: Int) -> Int {
  range_list(0, levels).sum(i => @weight_at(bay, i + 1, :front) + @weight_at(bay, i + 1, :rear))
}

// Whether each entry makes sense, and no two pallets are in one slot or on the forks.
pub spec fn Record.is_valid(self, shape: Layout) -> Bool {
  every label: Label {
    if @entry(label) is some(entry) { entry.pallet.label == label and entry.is_valid(shape) }
  }
    and every one: Label {
      every other: Label {
        if @entry(one)?.place is some(place)
            and place is :slot(_) | :forks
            and @entry(other)?.place == place {
          one == other
        }
      }
    }
}

// A pallet has an order to store it until it's first put down, and not after.
pub spec fn Entry.is_valid(self, shape: Layout) -> Bool {
  match @place {
    :inbound => @order?.direction == :store
    :forks => true
    :stand => @order?.direction != :store
    :slot(slot) => @order?.direction != :store and shape.has_slot(slot)
  }
}

// Whether both have an order of one kind, and this one's is the older.
pub spec fn Entry.is_ahead_of(self, other: Entry) -> Bool {
  @order is some(mine)
    and other.order is some(theirs)
    and mine.direction == theirs.direction
    and mine.turn < theirs.turn
}

pub spec fn Record.has_none_ahead_of(self, first: Entry) -> Bool {
  every label: Label {
    not (@entry(label) is some(entry) and entry.is_ahead_of(first))
  }
}

pub spec fn Record.is_free(self, label: Label) -> Bool {
  @entry(label) is some(entry)
    and entry.order is none
    and not (entry.place is :slot(slot) and @locked.has(slot.bay))
}

// Whether the pallet is free, and has these goods.
pub spec fn Record.offers(self, label: Label, goods: Goods) -> Bool {
  @is_free(label) and @entry(label)?.goods == goods
}

// Whether the pallet has goods, and none that's free has an older lot of its article.
pub spec fn Record.has_none_free_before(self, label: Label) -> Bool {
  @entry(label)?.goods is some(goods) and every other: Label {
    if @is_free(other)
        and @entry(other)?.goods is some(theirs)
        and theirs.article == goods.article {
      theirs.lot >= goods.lot
    }
  }
}

// Whether each order with this number is to fetch a pallet of this article.
pub spec fn Record.fetches_only(self, number: MessageNumber, article: Article) -> Bool {
  every label: Label {
    if @entry(label) is some(entry) and entry.order?.number == number {
      entry.order?.direction == :fetch and entry.goods?.article == article
    }
  }
}

pub spec fn Record.has_no_work(self) -> Bool {
  every label: Label {
    if @entry(label) is some(entry) { entry.order is none and entry.place is not :forks }
  }
}

pub spec fn Record.has_no_fetches(self) -> Bool {
  every label: Label { @entry(label)?.order?.direction != :fetch }
}

// Whether these are the record's entries for that bay.
pub spec fn Record.has_in_bay(self, bay: BayId, entries: [Entry]) -> Bool {
  every entry in entries {
    entry.place is :slot(slot) and slot.bay == bay and any label: Label { @entry(label) == entry }
  }
    and every label: Label {
      if @entry(label) is some(entry) and entry.place is :slot(slot) and slot.bay == bay {
        entries.has(entry)
      }
    }
}

// How many pallets have an open order with this number.
pub spec fn Record.open_orders(self, number: MessageNumber) -> Int {
  claim result >= 0
  claim (result == 0) == every label: Label { @entry(label)?.order?.number != number }

  @entries.entries().sum(pair => orders_in(pair.1, number))
}

pub spec fn orders_in(entry: Entry?, number: MessageNumber) -> Int {
  if entry?.order?.number == number { 1 } else { 0 }
}

// Whether this is `before` with this entry for one pallet.
pub spec fn Record.is_edit_of(self, before: Record, label: Label, entry: Entry?) -> Bool {
  identical(@locked, before.locked)
    and every other: Label {
      @entry(other) == if other == label { entry } else { before.entry(other) }
    }
    and every number: MessageNumber {
      @open_orders(number) - before.open_orders(number)
        == orders_in(entry, number) - orders_in(before.entry(label), number)
    }
}
