// What the caller and the crane say to each other. wire.stet has how it's spelled.
import ./layout { BayId, Place, Slot }
import ./pallet { Article, Goods, Label, Pallet }

pub type MessageNumber = Int where 1 <= it <= 9_999_999_999

// Events are numbered from 1, and 0 stands for none.
pub type EventNumber = Int where 0 <= it <= 9_999_999_999

pub type PickCount = Int where 1 <= it <= 99

pub type Request = command(Command) | query(Query) | watch(after: EventNumber)

// A request that changes something. receipts.stet has how it's saved.
pub type Command =
  | store(pallet: Pallet, goods: Goods?)
  | fetch(label: Label)
  | pick(article: Article, count: PickCount)
  | goods(label: Label, goods: Goods?)
  | answer(question: EventNumber, choice: Choice)
  | unlock(bay: BayId)
  // These two stand for a person who changes the racks, and doesn't tell the crane.
  | plant(slot: Slot, pallet: Pallet)
  | steal(slot: Slot)

// How to reconcile the record with a slot.
pub type Choice =
  | look  // The record is right, and the slot has been seen to, so look at it again.
  | book  // The slot is right, so change the record.
  | lock  // Nobody knows yet, so leave the record alone and keep out of the bay.

pub type Query = find(label: Label) | slot(slot: Slot) | status | stock(article: Article)

pub type Reply =
  | ok
  | pallet(place: Place, pallet: Pallet, goods: Goods?)
  | status(Status)
  | stock(article: Article, counts: StockCounts)
  | refused(Refusal)
  | retry  // The command may not have been saved, so the caller has to send it again.

pub type Mode = idle | moving | stopped

pub data Status {
  mode: Mode,
  load: Label?,
  question: EventNumber,
  last_event: EventNumber,
  waiting_stores: Size,
  waiting_fetches: Size,
}

// The pallets of one article. Each is in just one of these.
pub data StockCounts { free: Size, ordered: Size, locked: Size, incoming: Size }

pub type Refusal =
  | syntax     // There's no such type of message, or a field is wrong.
  | reused     // The number was used for a different command.
  | busy       // Too many orders are waiting.
  | unknown    // There's no such pallet in the record, or no such event.
  | pending    // The pallet's last order hasn't ended.
  | duplicate  // A pallet with that label is here already.
  | misfit     // The pallet is too tall or too heavy.
  | locked     // The pallet's bay is locked.
  | stale      // The crane isn't asking that question.
  | changed    // The slot has changed since the question was asked.
  | nowhere    // The aisle has no such slot or bay.
  | occupied   // The slot is full.
  | empty      // The slot is empty.
  | short      // Too few pallets of the article are free.

// What the crane reports. An `order` is the number of the message that gave it.
pub type Event =
  | stored(order: MessageNumber, label: Label, slot: Slot)
  | fetched(order: MessageNumber, label: Label, trip: Trip)
  | moved(label: Label, to: Place)  // A pallet that was in the way has a new place.
  | failed(order: MessageNumber, label: Label, reason: Failure)
  | picked(order: MessageNumber, article: Article, asked: PickCount, delivered: Size)
  | stopped(Discrepancy)
  | lost(label: Label, slot: Slot)
  | booked(slot: Slot, pallet: Pallet)
  | locked(bay: BayId)
  | resumed(question: EventNumber)

// A trip is paired if the crane stored a pallet on its way out.
pub type Trip = single | paired

// Why an order that was accepted wasn't carried out.
pub type Failure =
  | full    // No slot has room for the pallet.
  | lost    // The pallet was written off.
  | locked  // The pallet's bay was locked.

pub data Discrepancy { slot: Slot, expected: Pallet?, found: Pallet? }
