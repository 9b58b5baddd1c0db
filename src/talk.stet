// Handles one connection. A caller is only told of what's safely on disk.
import net
import server/listener { EndReason }
import server/rules
import server/store
import ./messages { Command, EventNumber, MessageNumber, Reply, Request }
import ./queries
import ./state { database }
import ./wire { Frame, FrameNumber }

const events_per_read = 100

// The inventory software stays connected all day, so only TCP's keepalive ends a silent connection.
pub const options: listener.Options = listener.Options {
  idle_timeout: forever,
  request_read_timeout: 30s,
  shutdown_timeout: 4s,
}

pub fn handle_connection(edit connection: listener.Connection) {
  var last_seen: EventNumber? = none  // This is none until the caller asks for events.
  loop {
    connection.mark_idle()  // A shutdown doesn't wait for a connection that is between requests.
    if last_seen is some(seen) {
      last_sent = send_events(edit connection, seen)
      last_seen = last_sent
      wait_for_input_or_event(edit connection, last_sent) catch :closed {
        return send_last_events(edit connection, last_sent)
      }

      if connection.buffered_size() < wire.frame_size { continue }
    }

    frame: Frame = connection.read_exact(wire.frame_size)

    // There's no telling where the next frame would start, so this ends the connection.
    number = wire.parse_number(frame) else return connection.send(wire.bad_frame_notice())
    reply = respond(number, wire.parse_request(frame), edit last_seen)
    connection.send(wire.reply_frame(number, reply))
  }
}

fn respond(number: FrameNumber, request: Request?, edit last_seen: EventNumber?) -> Reply {
  match request else return :refused(:syntax) {
    :command(command) => save(MessageNumber.of(number) else return :refused(:syntax), command)
    :query(query) => queries.answer(database.state().aisle, query)
    :watch(after) => {
      // Such a caller remembers some other aisle, and would silently miss this one's events.
      if after > database.state().aisle.events.last { return :refused(:unknown) }
      last_seen = after
      :ok
    }
  }
}

fn save(number: MessageNumber, command: Command) -> Reply {
  database.change(rules.no_caller(), (state, _) => state.handle(number, command)) catch e {
    Log.line("can't save message {number}: {e}")
    :retry
  }
}

// Sends some of the events after `seen`, and returns the last that the caller now has.
fn send_events(edit connection: listener.Connection, seen: EventNumber) -> EventNumber {
  news = store.read_state(
    database.state(),
    state => state.aisle.events.after(seen, events_per_read),
  ) catch e {
    Log.line("can't read the events: {e}")
    fail EndReason.aborted
  }

  connection.send(news.map(((number, event)) => wire.event_frame(number, event)).join(""))
  connection.mark_idle()
  news.last()?.0 else seen
}

// A caller that has closed its sending side may still be reading, so it gets the events so far. It
// can't be told from one that has left, so waiting for more could hold its connection for good.
fn send_last_events(edit connection: listener.Connection, seen: EventNumber) {
  last = database.state().aisle.events.last
  var last_sent = seen
  while last_sent < last { last_sent = send_events(edit connection, last_sent) }
}

fn wait_for_input_or_event(edit connection: listener.Connection, seen: EventNumber) {
  news = database.watch(state => state.aisle.events.last > seen) catch e {
    Log.line("can't wait for events: {e}")
    fail EndReason.aborted
  }

  _ = connection.wait_for_more_input_or(news.key, forever, () => news.is_due())
}

// The protocol has no message for the end of a connection.
pub fn send_goodbye(_socket: net.Conn, _reason: EndReason) {}
