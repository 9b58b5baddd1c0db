import cli
import net
import system
import tasks
import server/config
import server/listener
import server/rules
import server/saved_state
import server/saved_state_disk
import ./driver { Speed }
import ./layout { BayLimit, BayNumber, Layout, Level }
import ./state { database }
import ./talk

// Simulates a stacker crane in an aisle of racks that are two pallets deep.
data Options {
  listen: net.Address,  // where callers connect, as HOST:PORT
  data: cli.File?,  // the folder that the aisle is saved in (data by default)
  speed: Speed = 1,  // how many times faster than a real crane to run
  bays: BayNumber = layout.standard.bays_per_side,  // how many bays each side has
  levels: List<Level>,  // a level's limits on a pallet, once for each level from the floor up
  bay_limit: BayLimit = layout.standard.bay_limit,  // how many kilograms a bay can carry
} where levels.size <= layout.max_levels, "there can be at most 30 levels"

Options is cli.Cli { levels as "--level MM:KG" }

fn Options.layout(self) -> Layout {
  Layout {
    bays_per_side: @bays,
    levels: if @levels.is_empty() { layout.standard.levels } else { @levels },
    bay_limit: @bay_limit,
  }
}

// README.md lists the exit codes. Most of them come from the libraries.
fn main() {
  system.private_file_modes()  // so that this machine's other users can't read what it saves
  options = cli.read<Options>("crane")
  data: Path = options.data?.path() else "data"
  with saved_state.Store = saved_state_disk.open_in(database, data, saved_state.Options {}) {
    set_layout(options.layout())
    database.upkeep().run(() => serve(options.listen, options.speed))
  }
}

fn set_layout(wanted: Layout) {
  // A restart writes nothing, so that it works on a full disk.
  if database.state().aisle.racks.layout == wanted { return }
  if database.change(rules.no_caller(), (state, _) => state.set_layout(wanted)) { return }

  saved = database.state().aisle.racks.layout
  levels = saved.levels.map(level => "--level {level}").join(" ")
  flags = "--bays {saved.bays_per_side} {levels} --bay-limit {saved.bay_limit}"
  fail config.exit_error(2, "the saved aisle has another layout, so start it with {flags}")
}

fn serve(address: net.Address, speed: Speed) {
  has_listened = listener.serve(
    address.host,
    address.port,
    talk.options,
    port => Console.line("listening on {address.line_with_port(port)}"),
    connection => talk.handle_connection(edit connection),
    talk.send_goodbye,
    background: () => driver.run(speed),
  )
  if not has_listened { tasks.quit(1) }
}
