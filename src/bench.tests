// Helpers for tests that talk to an aisle with no network or clock. Each change is saved in a real
// store, so it has to pass the store's checks and State's rules. A test has one store, and so one
// bench.
import server/rules
import server/saved_state
import server/saved_state_disk
import server/store
import ./layout { BayLimit, BayNumber, Layout, Level }
import ./queries
import ./state { State, database }
import ./wire

// A file that uses a bench provides this, on a fake disk.
pub fn new_store() -> saved_state_disk.OpenStore<State> {
  saved_state_disk.open_in(database, "data", saved_state.Options {})
}

// `state` is what was saved last.
pub type Bench {
  pub readonly state: Frozen<State>,
  pub readonly sent: Int = 0,
  pub readonly seen: Int = 0,
}

// Each level is written as in the option, such as "1800:1000".
pub fn Bench.new(bays: BayNumber, levels: [Str], bay_limit: BayLimit = 99_999) -> Bench {
  shape = Layout {
    bays_per_side: bays,
    levels: levels.map(level => Level.read(level) else panic("a bad level")),
    bay_limit,
  }

  expect database.change(rules.no_caller(), (state, _) => state.set_layout(shape))
  Bench { state: database.state() }
}

// Sends a message with the next number, and returns the reply without its number or padding.
pub fn Bench.send(edit self, body: Str) -> Text {
  @sent += 1
  @send_as(@sent, body)
}

pub fn Bench.send_as(edit self, number: Int, body: Str) -> Text {
  frame: wire.Frame = concat(["{number.zero_pad(10)} {body}".pad_end(79), "\n"])
  reply = match wire.parse_request(frame) {
    some(:command(command)) =>
      database.change(rules.no_caller(), (state, _) => state.handle(number, command))
    some(:query(query)) => queries.answer(@state.aisle, query)
    else => panic("a bad message")
  }

  @state = database.state()
  wire.reply_frame(number, reply)[11..].trim_end()
}

// Sends messages that all have to be accepted.
pub fn Bench.send_all(edit self, bodies: [Str]) {
  for body in bodies { expect @send(body) == "OK" }
}

pub fn Bench.finish_move(edit self) {
  database.change(rules.no_caller(), (state, _) => state.finish_move())
  @state = database.state()
}

// Lets the crane work until it's idle or has stopped, and returns the news.
pub fn Bench.run(edit self) -> List<Text> {
  while @state.aisle.activity is :moving(_) { @finish_move() }
  @news()
}

// Returns the events since the last call, without their numbers or padding.
pub fn Bench.news(edit self) -> List<Text> {
  news = @unread()
  @seen += news.size
  news
}

// The same, but they stay news.
pub fn Bench.unread(self) -> List<Text> {
  news = store.read_state(@state, state => state.aisle.events.after(@seen, 1_000))
  news.map(((number, event)) => copy wire.event_frame(number, event)[11..].trim_end())
}

// Returns an aisle with one lane on each side, into which these pallets have been stored. They go
// to L0101R, R0101R, L0101F and R0101F, in that order.
pub fn two_lanes(pallets: Int) -> Bench {
  var bench = Bench(1, ["2000:1000"])
  for label in 1..=pallets { bench.send_all(["STORE   0000000{label} 0500 1200 A"]) }
  expect bench.run().size == pallets
  bench
}
