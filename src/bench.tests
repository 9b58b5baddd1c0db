// Helpers for tests that talk to an aisle with no network or clock. Each change is saved in a real
// store, so it has to pass the store's checks and State's rules. A test has one store, and so one
// bench.
import server/rules
import server/saved_state
import server/saved_state_disk
import server/store
import ./bodies { body_of, int_of, label_field, number_field }
import ./layout { BayLimit, BayNumber, Layout, Level }
import ./queries
import ./setups { Setup }
import ./state { State, database }
import ./wire

// A file that uses a bench provides this, on a fake disk.
pub fn new_store() -> saved_state_disk.OpenStore<State> {
  saved_state_disk.open_in(database, "data", saved_state.Options {})
}

// `state` is what was saved last.
pub type Bench {
  pub readonly state: Frozen<State>,
  pub readonly sent: Int = 0,
  pub readonly seen: Int = 0,
}

// Each level is written as in the option, such as "1800:1000".
pub fn Bench.new(bays: BayNumber, levels: [Str], bay_limit: BayLimit = 99_999) -> Bench {
  shape = Layout {
    bays_per_side: bays,
    levels: levels.map(level => Level.read(level) else panic("a bad level")),
    bay_limit,
  }

  expect database.change(rules.no_caller(), (state, _) => state.set_layout(shape))
  Bench { state: database.state() }
}

// Returns a bench on which the setup's pallets have been stored, one at a time.
pub fn stocked(setup: Setup) -> Bench {
  var bench = Bench(setup.bays, setup.levels, setup.bay_limit)
  for i, (body, slot) in setup.stores {
    bench.send_all([body])
    expect bench.run() == ["STORED  {number_field(i + 1)} {label_field(i + 1)} {slot}"]
  }

  bench
}

// Sends a message with the next number, and returns the reply without its number or padding.
pub fn Bench.send(edit self, body: Str) -> Text {
  @sent += 1
  @send_as(@sent, body)
}

pub fn Bench.send_as(edit self, number: Int, body: Str) -> Text {
  frame: wire.Frame = concat(["{number_field(number)} {body}".pad_end(79), "\n"])
  reply = match wire.parse_request(frame) {
    some(:command(command)) =>
      database.change(rules.no_caller(), (state, _) => state.handle(number, command))
    some(:query(query)) => queries.answer(@state.aisle, query)
    else => panic("a bad message")
  }

  @state = database.state()
  body_of(wire.reply_frame(number, reply))
}

// Sends messages that all have to be accepted.
pub fn Bench.send_all(edit self, bodies: [Str]) {
  for body in bodies { expect @send(body) == "OK" }
}

// Answers the question that the crane is asking, and expects that to be accepted.
pub fn Bench.answer(edit self, choice: Str) {
  :stopped(question) = @state.aisle.activity else panic("the crane hasn't stopped")
  @send_all(["ANSWER  {number_field(question.number)} {choice}"])
}

// The four counts of `STOCK`. This uses up no number.
pub fn Bench.counts_of(edit self, article: Int) -> List<Int> {
  ["STOCK", _, free, ordered, locked, incoming] =
    @send_as(0, "STOCK   {article.zero_pad(8)}").words().list()[..] else panic("a bad reply")
  [int_of(free), int_of(ordered), int_of(locked), int_of(incoming)]
}

pub fn Bench.finish_move(edit self) {
  database.change(rules.no_caller(), (state, _) => state.finish_move())
  @state = database.state()
}

// Lets the crane work until it's idle or has stopped, and returns the news.
pub fn Bench.run(edit self) -> List<Text> {
  while @state.aisle.activity is :moving(_) { @finish_move() }
  @news()
}

// Returns the events since the last call, without their numbers or padding.
pub fn Bench.news(edit self) -> List<Text> {
  news = @unread()
  @seen += news.size
  news
}

// The same, but they stay news.
pub fn Bench.unread(self) -> List<Text> {
  news = store.read_state(@state, state => state.aisle.events.after(@seen, 1_000))
  news.map(((number, event)) => body_of(wire.event_frame(number, event)))
}
