// All that's saved: the aisle, and a receipt for each command, by which a repeat is recognized.
// A command and its receipt are saved in one change, so a crash keeps both or neither.
import server/saved_state
import server/store
import ./aisle { Aisle }
import ./events
import ./layout { Layout }
import ./messages { Command, EventNumber, MessageNumber, PickCount, Reply }
import ./pallet { Article }
import ./receipts { Receipt }

pub type State {
  pub readonly aisle: Aisle = Aisle(),
  receipts: store.Table<MessageNumber, Receipt, store.OnDisk> = store.Table(),
}

pub State is store.Tables

pub fn State.new() -> State { State {} }

pub const database = saved_state.Database<State>.new()

pub State is saved_state.Stored {
  fn rules(before: State, after: State, edit tx: saved_state.Tx) {
    // Rule 3: a number that has been used stays used.
    receipts_are_fixed = after.receipts.all_old_rows(before.receipts, _ => false)
    kept_receipts_are_fixed =
      tx.keeps_rule("a receipt is never changed or removed", receipts_are_fixed)
    proved require kept_receipts_are_fixed

    if not tx.skips_proof {
      proved require if before.is_valid() { after.is_valid() }

      // Rule 6: what the caller was told is never changed.
      proved require after.aisle.events.follows(before.aisle.events)

      // Rule 5: no pallet leaves the record unless the caller is told.
      proved require if before.is_valid() { after.aisle.keeps_entries_of(before.aisle) }

      // Rule 2: the limits are fixed by the first command.
      proved require if before.receipts.count_in(:all) > 0 {
        after.aisle.racks.layout == before.aisle.racks.layout
      }
    }
  }
}

// What's proved of a new State, and of whatever any change makes of it. Nothing tests it as the
// server runs.
spec fn State.is_valid(self) -> Bool {
  @aisle.is_valid()
    and (if @receipts.count_in(:all) == 0 { @aisle.is_unused() })
    and @aisle.events.has_no_gaps()
    and every order: MessageNumber { @accounts_for(order) }
}

// Rule 6: an order that was accepted is open or has ended once, and never both. No other is either.
spec fn State.accounts_for(self, order: MessageNumber) -> Bool {
  if @accepted(order) is some(:pick(article, count)) {
    @aisle.has_sound_pick(order, article, count)
  } else {
    @aisle.has_no_pick(order)
      and @aisle.times_counted(order)
        == if @accepted(order) is some(:store(_, _) | :fetch(_)) { 1 } else { 0 }
  }
}

// The command that got `OK` under this number, if any did.
spec fn State.accepted(self, number: MessageNumber) -> Command? {
  receipt = @receipts.row(number) else return none
  if receipt.reply() is :ok { receipt.command() } else { none }
}

pub proof fn new_state_is_valid() { claim State {}.is_valid() }

// Rule 10, Rule 12: a customer never gets more than was asked, is never told a wrong count, and
// isn't left waiting by an idle crane.
pub proof fn pick_is_honored(
  state: State,
  order: MessageNumber,
  article: Article,
  count: PickCount,
) {
  require state.is_valid()
  require state.accepted(order) == :pick(article, count)

  spec log = state.aisle.events
  claim log.deliveries(order) <= count and log.reports(order) <= 1
  claim if state.aisle.activity is :idle { log.reports(order) == 1 }
  claim every number: EventNumber {
    if log.event(number) is some(:picked(named, told_article, asked, delivered))
        and named == order {
      told_article == article and asked == count and delivered == log.deliveries(order)
    }
  } by {
    events.one_report_is_the_only(
      log,
      order,
      :picked(order, article, count, log.deliveries(order)),
      number,
    )
  }
}

// Returns false if it's too late, because an aisle of another shape has had commands.
pub fn State.set_layout(edit self, wanted: Layout) -> Bool {
  if @receipts.size() == 0 { @aisle.set_layout(wanted) }
  @aisle.racks.layout == wanted
}

// A refusal gets a receipt too, or a late copy of a refused message could still cause a move.
pub fn State.handle(edit self, number: MessageNumber, command: Command) -> Reply {
  // Rule 3: a number that was used before changes nothing, and a true repeat gets the first reply.
  claim if (old @receipts).row(number) is some(first) {
    identical(self, old self)
      and result == if first.command() == command { first.reply() } else { :refused(:reused) }
  }

  // Rule 3: a new number is used up, and no other is.
  claim if (old @receipts).row(number) is none {
    @receipts.row(number) is some(receipt)
      and receipt.command() == command
      and receipt.reply() == result
  }

  claim @receipts.differs_only_at(old @receipts, number)

  // A caller who is told of a refusal can rely on it.
  claim if result is :refused(_) { identical(@aisle, old @aisle) }

  // The rules need this of every change, and the other orders are the hard part of it.
  claim if old @is_valid() { @is_valid() } by {
    prove every other: MessageNumber { other == number or @accounts_for(other) }
  }

  if @receipts.get(number) is some(first) {
    return if first.command() == command { first.reply() } else { :refused(:reused) }
  }

  reply = run_command(edit @aisle, number, command)
  @receipts.insert(number, Receipt(command, reply))
  reply
}

pub fn State.finish_move(edit self) {
  // Rule 10: a customer who ordered an article is never handed a pallet of another, or one with no
  // goods.
  claim if old @is_valid() {
    every number: EventNumber {
      if number > old @aisle.events.last
          and @aisle.events.event(number) is some(:fetched(order, label, _))
          and @receipts.row(order)?.command() is some(:pick(article, _)) {
        old @aisle.record.entry(label)?.goods?.article == article
      }
    }
  }

  @aisle.finish_move()
}

fn run_command(edit aisle: Aisle, number: MessageNumber, command: Command) -> Reply {
  aisle.run(number, command) catch reason { return :refused(reason) }
  :ok
}
