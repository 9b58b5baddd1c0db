// The aisle, and the commands that change it.
import server/store
import ./messages { Command, Refusal }
import ./pallet { Label, Pallet }

pub type Aisle { arrivals: store.Table<Label, Pallet> = store.Table() }

pub Aisle is store.Tables

pub fn Aisle.new() -> Aisle { Aisle {} }

pub fn Aisle.run(edit self, command: Command) fails Refusal {
  match command {
    :store(pallet) => {
      if @arrivals.has(pallet.label) { fail Refusal.duplicate }
      @arrivals.insert(pallet.label, pallet)
    }
  }
}
