// A receipt is the saved copy of a command and its reply, by which a repeat is recognized.
//
// Receipts are kept for good, and a saved case can neither gain a value nor be dropped. The first
// ones were saved before pallets had goods, so on disk `store` and `pallet` each have one case
// without goods and one with them. No other module has to know that.
import server/store
import ./layout { BayId, Place, Slot }
import ./messages { Choice, Command, EventNumber, PickCount, Refusal, Reply, Status, StockCounts }
import ./pallet { Article, Goods, Label, Pallet }

pub type Receipt { saved_command: SavedCommand, saved_reply: SavedReply }

pub Receipt is store.Row {
  saved_command as "command"
  saved_reply as "reply"
}

pub fn Receipt.new(command: Command, reply: Reply) -> Receipt {
  // Rule 3: the saved shapes lose nothing, so a repeat matches its receipt and no other command
  // does.
  claim result.command() == command and result.reply() == reply

  Receipt { saved_command: SavedCommand.of(command), saved_reply: SavedReply.of(reply) }
}

// ## The command

type SavedCommand =
  | store(pallet: Pallet)
  | store_goods(pallet: Pallet, goods: Goods)
  | fetch(label: Label)
  | pick(article: Article, count: PickCount)
  | goods(label: Label, goods: Goods?)
  | answer(question: EventNumber, choice: Choice)
  | unlock(bay: BayId)
  | plant(slot: Slot, pallet: Pallet)
  | steal(slot: Slot)

fn SavedCommand.of(command: Command) -> SavedCommand {
  match command {
    :store(pallet, none) => :store(pallet)
    :store(pallet, some(goods)) => :store_goods(pallet, goods)
    :fetch(label) => :fetch(label)
    :pick(article, count) => :pick(article, count)
    :goods(label, goods) => :goods(label, goods)
    :answer(question, choice) => :answer(question, choice)
    :unlock(bay) => :unlock(bay)
    :plant(slot, pallet) => :plant(slot, pallet)
    :steal(slot) => :steal(slot)
  }
}

pub fn Receipt.command(self) -> Command {
  match @saved_command {
    :store(pallet) => :store(pallet, none)
    :store_goods(pallet, goods) => :store(pallet, goods)
    :fetch(label) => :fetch(label)
    :pick(article, count) => :pick(article, count)
    :goods(label, goods) => :goods(label, goods)
    :answer(question, choice) => :answer(question, choice)
    :unlock(bay) => :unlock(bay)
    :plant(slot, pallet) => :plant(slot, pallet)
    :steal(slot) => :steal(slot)
  }
}

// ## The reply

// A command is only ever answered with `ok` or `refused`, but the saved type has every case.
type SavedReply =
  | ok
  | pallet(place: Place, pallet: Pallet)
  | pallet_of_goods(place: Place, pallet: Pallet, goods: Goods)
  | status(Status)
  | stock(article: Article, counts: StockCounts)
  | refused(Refusal)
  | retry

fn SavedReply.of(reply: Reply) -> SavedReply {
  match reply {
    :ok => :ok
    :pallet(place, pallet, none) => :pallet(place, pallet)
    :pallet(place, pallet, some(goods)) => :pallet_of_goods(place, pallet, goods)
    :status(status) => :status(status)
    :stock(article, counts) => :stock(article, counts)
    :refused(reason) => :refused(reason)
    :retry => :retry
  }
}

pub fn Receipt.reply(self) -> Reply {
  match @saved_reply {
    :ok => :ok
    :pallet(place, pallet) => :pallet(place, pallet, none)
    :pallet_of_goods(place, pallet, goods) => :pallet(place, pallet, goods)
    :status(status) => :status(status)
    :stock(article, counts) => :stock(article, counts)
    :refused(reason) => :refused(reason)
    :retry => :retry
  }
}
