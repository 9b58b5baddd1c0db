// The aisle, and the commands that change it. A command makes all its checks before its first edit,
// because a refusal is saved like any other reply, and nothing is rolled back.
import server/store
import ./bay { Obstacle }
import ./layout { Layout, Slot }
import ./messages { Command, Refusal }
import ./pallet { Label, Pallet }
import ./racks { Racks }

pub type Aisle { pub readonly racks: Racks, arrivals: store.Table<Label, Pallet> = store.Table() }

pub Aisle is store.Tables

pub fn Aisle.new(take layout: Layout) -> Aisle { Aisle { racks: Racks(layout) } }

pub fn Aisle.run(edit self, command: Command) fails Refusal {
  // A refused command changes nothing.
  claim if fails { identical(self, old self) }

  match command {
    :store(pallet) => @accept_store(pallet)
    :plant(slot, pallet) => @plant(slot, pallet)
    :steal(slot) => @steal(slot)
  }
}

fn Aisle.accept_store(edit self, pallet: Pallet) {
  if @is_present(pallet.label) { fail Refusal.duplicate }
  if not @racks.layout.could_hold(pallet) { fail Refusal.misfit }
  @arrivals.insert(pallet.label, pallet)
}

// Whether the pallet is really here. No message may put a second one with its label in the aisle.
fn Aisle.is_present(self, label: Label) -> Bool { @racks.has_label(label) or @arrivals.has(label) }

// ## Changes behind the crane's back

fn Aisle.plant(edit self, slot: Slot, pallet: Pallet) {
  if not @racks.layout.has_slot(slot) { fail Refusal.nowhere }
  if @is_present(pallet.label) { fail Refusal.duplicate }
  @racks.plant(slot, pallet) catch obstacle { fail refusal_for(obstacle) }
}

fn Aisle.steal(edit self, slot: Slot) {
  if not @racks.layout.has_slot(slot) { fail Refusal.nowhere }
  @racks.steal(slot) catch obstacle { fail refusal_for(obstacle) }
}

table refusal_for(obstacle: Obstacle) -> Refusal {
  :occupied or :front_occupied         => :occupied
  :empty                               => :empty
  :too_tall or :too_heavy or :overload => :misfit
}
