// Handles one connection. A command gets its reply only once it's safely on disk.
import net
import server/listener
import server/rules
import ./messages { Command, MessageNumber, Reply }
import ./queries
import ./state { database }
import ./wire { Frame }

pub const options: listener.Options = listener.Options {
  idle_timeout: 1h,
  request_read_timeout: 30s,
  shutdown_timeout: 4s,
}

pub fn handle_connection(edit connection: listener.Connection) {
  loop {
    connection.mark_idle()  // A shutdown doesn't wait for a connection that is between requests.
    frame: Frame = connection.read_exact(wire.frame_size)

    // There's no telling where the next frame would start, so this ends the connection.
    number = wire.parse_number(frame) else return connection.send(wire.bad_frame_notice())
    reply = match wire.parse_request(frame) {
      some(:command(command)) => save(number, command)
      some(:query(query)) => queries.answer(database.state().aisle, query)
      none => Reply.refused(:syntax)
    }

    connection.send(wire.reply_frame(number, reply))
  }
}

fn save(number: MessageNumber, command: Command) -> Reply {
  database.change(rules.no_caller(), (state, _) => state.handle(number, command)) catch e {
    Log.line("can't save message {number}: {e}")
    :retry
  }
}

// The protocol has no message for the end of a connection.
pub fn send_goodbye(_socket: net.Conn, _reason: listener.EndReason) {}
