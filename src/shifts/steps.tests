// The steps of a shift, and how the long shifts draw them. Each type has few values, so that steps
// often name the same pallet or slot.
import random { Rng }
import /src/layout { BayId, Depth, Side, Slot }
import /src/messages { Choice }
import /src/pallet { Demand, Goods, Pallet }
import ./small_aisle { all_slots, last_label }

pub type Step =
  | store(AnyPallet, AnyGoods?)
  | fetch(AnyLabel)
  | pick(article: OneOrTwo, AnyCount)
  | give_goods(AnyLabel, AnyGoods?)
  | plant(AnySlot, AnyPallet)
  | steal(AnySlot)
  | exchange(AnySlot, AnySlot, is_restacked: Bool)
  | answer(Choice)
  | unlock(AnySlot)  // This is for the slot's bay.
  | repeat(which: u16)
  | move

pub type AnyLabel = Int where 1 <= it <= last_label
pub type OneOrTwo = Int where 1 <= it <= 2
pub type AnyCount = Int where 1 <= it <= 4
pub type AnyLot = Int where 0 <= it <= 2

pub table AnyWeight | kg: Int {
  light             | 200
  medium            | 600
  heavy             | 1000
}

pub table AnyHeight | mm: Int {
  low               | 800
  medium            | 1200
  tall              | 2000
}

pub data AnyPallet { label: AnyLabel, weight: AnyWeight, height: AnyHeight, demand: Demand }
pub data AnyGoods { article: OneOrTwo, lot: AnyLot }
pub data AnySlot { side: Side, bay: OneOrTwo, level: OneOrTwo, depth: Depth }

pub fn AnyPallet.pallet(self) -> Pallet {
  Pallet { label: @label, weight: @weight.kg, height: @height.mm, demand: @demand }
}

pub fn AnyGoods.goods(self) -> Goods { Goods { article: @article, lot: @lot } }

pub fn AnySlot.slot(self) -> Slot {
  Slot { bay: BayId { side: @side, number: @bay }, level: @level, depth: @depth }
}

// ## Drawing steps

fn one_of<T: Copy>(edit rng: Rng, items: [T]) -> T { items[rng.below(items.size)] }

fn random_label(edit rng: Rng) -> AnyLabel { 1 + rng.below(last_label) }

fn random_article(edit rng: Rng) -> OneOrTwo { 1 + rng.below(2) }

fn random_slot(edit rng: Rng) -> AnySlot {
  Slot { bay, level, depth } = one_of(edit rng, all_slots)
  AnySlot { side: bay.side, bay: bay.number, level, depth }
}

pub fn random_step(edit rng: Rng, tampers: Bool) -> Step {
  pallet = AnyPallet {
    label: random_label(edit rng),
    weight: one_of(edit rng, AnyWeight.all),
    height: one_of(edit rng, AnyHeight.all),
    demand: one_of(edit rng, Demand.all),
  }

  slot = random_slot(edit rng)
  match rng.below(if tampers { 26 } else { 20 }) {
    0..=3 => :store(pallet, none)
    4..=6 => :fetch(pallet.label)
    7 => :repeat(u16(rng.below(1 << 16)))
    20 => :plant(slot, pallet)
    21 => :steal(slot)
    22..=23 => :answer(one_of(edit rng, [Choice.book, :look, :lock]))
    24..=25 => :unlock(slot)
    else => :move
  }
}

// Most pallets have goods, and most answers follow a theft, so that picks often lose pallets.
pub fn random_picking_step(edit rng: Rng) -> Step {
  (article, slot) = (random_article(edit rng), random_slot(edit rng))
  match random_step(edit rng, tampers: true) {
    :store(pallet, _) if rng.below(6) > 0 =>
      :store(AnyPallet { ..pallet, weight: :light }, AnyGoods { article, lot: rng.below(3) })
    :fetch(_) if rng.below(3) == 0 => :pick(article, 1 + rng.below(4))
    :move if rng.below(12) == 0 => :steal(slot)
    other => other
  }
}

// Half of the corrections are for a pallet that's ordered, if any is.
pub fn random_correction(edit rng: Rng, ordered: [Int]) -> Step {
  any_label = random_label(edit rng)
  label = if rng.below(2) == 0 { rng.choice(ordered) else any_label } else { any_label }
  goods = AnyGoods { article: random_article(edit rng), lot: rng.below(3) }
  :give_goods(label, if rng.below(5) == 0 { none } else { goods })
}

pub fn random_exchanging_step(edit rng: Rng) -> Step {
  match rng.below(12) {
    0 => random_exchange(edit rng)
    1..=2 => :answer(:book)
    3..=6 => random_picking_step(edit rng)
    else => random_step(edit rng, tampers: false)
  }
}

// Most exchanges are within a lane. Only an overload has the crane ask about the rear of a full
// one, so half of them add weight.
fn random_exchange(edit rng: Rng) -> Step {
  one = random_slot(edit rng)
  lane_mate = AnySlot { ..one, depth: if one.depth is :front { :rear } else { :front } }
  other = if rng.below(3) > 0 { lane_mate } else { random_slot(edit rng) }
  :exchange(one, other, is_restacked: rng.below(2) == 0)
}
