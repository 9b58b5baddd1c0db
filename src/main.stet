import cli
import net
import system
import tasks
import server/listener
import server/saved_state
import server/saved_state_disk
import ./state { database }
import ./talk

// Simulates a stacker crane in an aisle of racks that are two pallets deep.
data Options is cli.Cli {
  listen: net.Address,  // where callers connect, as HOST:PORT
  data: cli.File?,      // the folder that the aisle is saved in (data by default)
}

fn main() {
  system.private_file_modes()  // so that this machine's other users can't read what it saves
  options = cli.read<Options>("crane")
  data: Path = options.data?.path() else "data"
  with saved_state.Store = saved_state_disk.open_in(database, data, saved_state.Options {}) {
    database.upkeep().run(() => serve(options.listen))
  }
}

fn serve(address: net.Address) {
  has_listened = listener.serve(
    address.host,
    address.port,
    talk.options,
    port => Console.line("listening on {address.line_with_port(port)}"),
    connection => talk.handle_connection(edit connection),
    talk.send_goodbye,
  )
  if not has_listened { tasks.quit(1) }
}
