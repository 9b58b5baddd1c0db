// Helpers for scenes, which run the real main on a simulated network, disk and clock. A connection
// is known by a name, and stays open.
import server/scenarios { wait, write_bytes }
import ./bodies { number_field }
import ./main { with_flags }
import ./setups { Setup }

pub fn with_server(scenario: fn()) { with_flags("", scenario) }

// The scenario begins once the setup's pallets have been stored.
pub fn with_stocked(setup: Setup, speed: Int, scenario: fn()) {
  levels = setup.levels.map(level => "--level {level}").join(" ")
  with_flags("--speed {speed} --bays {setup.bays} {levels} --bay-limit {setup.bay_limit}", () => {
    for i, (body, _) in setup.stores { send_all("setup", ["{number_field(i + 1)} {body}"]) }
    wait_for_rest("setup")
    scenario()
  })
}

pub fn framed(message: Str) -> Text { "{message.pad_end(79)}\n" }

// Returns the messages in whole frames, without their padding.
pub fn unframed(bytes: [u8]) -> List<Text> {
  bytes.chunks(80).map(frame => {
    expect frame.size == 80 and frame[79] == '\n'
    frame.trim_end().utf8_lossy()
  })
}

// Returns what comes back, with a line for each message.
pub fn send(connection: Str, message: Str) -> Text {
  unframed(write_bytes(connection, framed(message), 5s).bytes()).join("\n")
}

// Sends messages that all have to be accepted.
pub fn send_all(connection: Str, messages: [Str]) {
  for message in messages {
    expect send(connection, message) == "{message.cut(' ').0} OK"
  }
}

// Returns what arrives on the connection after this much more time.
pub fn receive(connection: Str, time: Duration) -> List<Text> {
  wait(time)
  unframed(write_bytes(connection, "", 100ms).bytes())
}

// Returns all the events after that one, once the crane has done all that it can. A scene calls
// this once, after its last restart.
pub fn events_after(event: Int) -> List<Text> {
  wait_for_rest("auditor")
  watch = "0000000099 WATCH   {number_field(event)}"
  var lines = send("auditor", watch).lines().map(line => copy line)
  expect lines.remove(0) == "0000000099 OK"
  lines
}

fn wait_for_rest(connection: Str) {
  loop {
    wait(1s)
    [_, "STATUS", mode, ..] =
      send(connection, "0000000099 STATUS").words().list()[..] else panic("a bad reply")
    if mode != "MOVING" { return }
  }
}
