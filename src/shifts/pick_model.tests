// A slow model of picks: the open orders in their turns, each pallet's goods, and what's free. It's
// written from NOTES.md, and only reads the record to learn where a pallet stands.
import /src/bodies { bay_field, number_field }
import /src/layout { Slot }
import /src/pallet { Goods }
import /src/record { Record }
import ./small_aisle { in_lane_of, recorded_in, recorded_slot }

pub type Kind = store | fetch

// Which of the counts in `STOCK` a pallet belongs to, in their order.
pub type Standing = free | ordered | locked | incoming

// A pick's fetch has no label between its pallet's failure and the replacement.
type OpenOrder { number: Int, kind: Kind, label: Int? }
type OpenPick { article: Int, asked: Int, delivered: Int = 0 }

pub type PickModel {
  pub goods: Map<Int, Goods> = Map(),  // What each label in the record carries, if anything.
  pub locked: Set<Text> = Set(),       // The bays that are locked.
  pub due: List<Text> = [],            // The `PICKED` events that have to come next.
  orders: List<OpenOrder> = [],        // They're in the order of their turns.
  picks: Map<Int, OpenPick> = Map(),   // These are by number, with the oldest first.
}

pub fn PickModel.new() -> PickModel { PickModel {} }

// ## Reading

pub fn PickModel.has_no_work(self) -> Bool { @orders.is_empty() and @picks.is_empty() }

// The labels of the open orders of one kind, with the oldest first.
pub fn PickModel.waiting(self, kind: Kind) -> List<Int> {
  @orders.filter(order => order.kind == kind).filter_map(order => order.label)
}

pub fn PickModel.order_for(self, label: Int) -> Kind? {
  @orders.first_where(order => order.label == label)?.kind
}

pub fn PickModel.is_locked(self, slot: Slot) -> Bool { @locked.has(bay_field(slot.bay)) }

pub fn PickModel.pallets_of(self, record: Record, article: Int, standing: Standing) -> List<Int> {
  @goods.keys()
    .filter(label => @goods[label].article == article and @standing_of(record, label) == standing)
}

fn PickModel.standing_of(self, record: Record, label: Int) -> Standing {
  match @order_for(label) {
    some(:fetch) => :ordered
    some(:store) => :incoming
    none if recorded_slot(record, label) is some(slot) and @is_locked(slot) => :locked
    none => :free
  }
}

fn PickModel.best_free(self, record: Record, article: Int) -> Int? {
  @pallets_of(record, article, :free).min_by(label => {
    slot = recorded_slot(record, label)
    is_blocked = slot is some(rear)
      and rear.depth is :rear
      and recorded_in(record, in_lane_of(rear, :front)) is some(front)
      and @order_for(front.label) is none
    (@goods[label].lot, is_blocked, slot?.depth == :front, label)
  })
}

// Whether a pick has reserved the pallet, and these goods aren't of its article.
pub fn PickModel.would_spoil_pick(self, label: Int, goods: Goods?) -> Bool {
  @orders.any(
    order => order.label == label
      and @picks.get(order.number) is some(pick)
      and not (goods is some(given) and given.article == pick.article)
  )
}

// ## Editing

pub fn PickModel.open_order(edit self, number: Int, kind: Kind, label: Int) {
  @orders.push(OpenOrder { number, kind, label })
}

pub fn PickModel.open_pick(edit self, record: Record, number: Int, article: Int, count: Int) {
  @picks[number] = OpenPick { article, asked: count }
  for _ in 0..count {
    @orders.push(OpenOrder { number, kind: :fetch, label: @best_free(record, article) })
  }
}

pub fn PickModel.close_order(edit self, number: Int, label: Int, has_failed: Bool) {
  at = @orders.find_where(order => order.number == number and order.label == label)
    else panic("no such order is open")
  if has_failed and @picks.has(number) { return @let_go(label) }

  _ = @orders.remove(at)
  edit pick = @picks.get(number) else return
  expect @goods[label].article == pick.article
  pick.delivered += 1
  expect pick.delivered <= pick.asked
  @end_picks()
}

// The pallet's fetch keeps its turn until `replace_pallets`.
pub fn PickModel.let_go(edit self, label: Int) {
  for edit order in @orders {
    if order.label == label { order.label = none }
  }
}

// Returns whether each fetch that had lost its pallet got another.
pub fn PickModel.replace_pallets(edit self, record: Record) -> List<Bool> {
  var was_replaced = List<Bool>()
  for at in 0..@orders.size {
    if @orders[at].label is not none { continue }
    best = @best_free(record, @picks[@orders[at].number].article)
    @orders[at].label = best
    was_replaced.push(best is not none)
  }

  @orders.retain(order => order.label is not none)
  @end_picks()
  was_replaced
}

fn PickModel.end_picks(edit self) {
  ended = @picks.filter((number, _) => not @orders.any(order => order.number == number))
  @picks.retain((number, _) => not ended.has(number))
  for number, pick in ended {
    counts = "{pick.asked.zero_pad(2)} {pick.delivered.zero_pad(2)}"
    @due.push("PICKED  {number_field(number)} {pick.article.zero_pad(8)} {counts}")
  }
}
