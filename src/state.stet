// All that's saved.
import server/saved_state
import server/store
import ./messages { Command, Reply }
import ./pallet { Label, Pallet }

pub type State { arrivals: store.Table<Label, Pallet> = store.Table() }

pub State is store.Tables

pub const database = saved_state.Database<State>.new()

pub State is saved_state.Stored {
  fn rules(_before: State, _after: State, edit _tx: saved_state.Tx) {}
}

pub fn State.handle(edit self, command: Command) -> Reply {
  match command {
    :store(pallet) => {
      if @arrivals.has(pallet.label) { return :refused(:duplicate) }
      @arrivals.insert(pallet.label, pallet)
      :ok
    }
  }
}
