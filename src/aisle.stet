// The aisle, and the commands that change it.
import server/store
import ./layout { Layout }
import ./messages { Command, Refusal }
import ./pallet { Label, Pallet }

pub type Aisle { pub readonly layout: Layout, arrivals: store.Table<Label, Pallet> = store.Table() }

pub Aisle is store.Tables

pub fn Aisle.new(take layout: Layout) -> Aisle { Aisle { layout } }

pub fn Aisle.run(edit self, command: Command) fails Refusal {
  match command {
    :store(pallet) => {
      if @arrivals.has(pallet.label) { fail Refusal.duplicate }
      @arrivals.insert(pallet.label, pallet)
    }
  }
}
