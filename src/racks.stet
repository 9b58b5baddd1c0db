// What really stands in the racks. The crane plans by its record, and learns of this only at a
// slot.
import server/store
import ./bay { Bay, Obstacle }
import ./layout { BayId, BayKey, Layout, Slot }
import ./pallet { Label, Pallet }

data BayIndexes { label: store.Index<Label> }

BayIndexes is store.Indexes<BayKey, Bay> {
  fn add_keys(edit self, _key: BayKey, bay: Bay) {
    for lane in bay.lanes {
      if lane.front is some(pallet) { @label.add_unique(pallet.label) }
      if lane.rear is some(pallet) { @label.add_unique(pallet.label) }
    }
  }
}

pub type Racks {
  pub readonly layout: Layout = layout.standard,
  // A bay gets its row with its first pallet.
  bays: store.Table<BayKey, Bay, store.InMemory, BayIndexes> = store.Table(),
}

pub Racks is store.Tables

pub fn Racks.new() -> Racks { Racks {} }

pub fn Racks.set_layout(edit self, shape: Layout) {
  require @bays.size() == 0

  @layout = shape
}

pub fn Racks.bay(self, id: BayId) -> Bay { @bays.get(id.key()) else Bay(@layout) }

pub fn Racks.at(self, slot: Slot) -> Pallet? { @bay(slot.bay).lane(slot.level).at(slot.depth) }

// The same for claims, where a slot outside the racks is empty.
pub spec fn Racks.contents(self, slot: Slot) -> Pallet? {
  bay = @bays.row(slot.bay.key()) else return none
  lane = bay.lanes.get(slot.level - 1) else return none
  if slot.depth is :front { lane.front } else { lane.rear }
}

// Whether each rear slot that has changed had an empty slot in front of it, before and after.
pub spec fn Racks.kept_clear_since(self, before: Racks) -> Bool {
  every slot: Slot {
    if slot.depth is :rear and @contents(slot) != before.contents(slot) {
      before.contents(Slot { ..slot, depth: :front }) is none
        and @contents(Slot { ..slot, depth: :front }) is none
    }
  }
}

pub fn Racks.has_label(self, label: Label) -> Bool { @bays.count_by(it => it.label, label) > 0 }

pub fn Racks.set_down(edit self, slot: Slot, pallet: Pallet) fails Obstacle {
  claim @kept_clear_since(old self)
  claim if fails { identical(self, old self) }

  @edit_bay(slot.bay, bay => bay.set_down(slot.level, slot.depth, pallet))
}

pub fn Racks.pick_up(edit self, slot: Slot) fails Obstacle {
  claim @kept_clear_since(old self)
  claim if fails { identical(self, old self) }

  @edit_bay(slot.bay, bay => { _ = bay.pick_up(slot.level, slot.depth) })
}

pub fn Racks.plant(edit self, slot: Slot, pallet: Pallet) fails Obstacle {
  @edit_bay(slot.bay, bay => bay.plant(slot.level, slot.depth, pallet))
}

pub fn Racks.steal(edit self, slot: Slot) fails Obstacle {
  @edit_bay(slot.bay, bay => bay.steal(slot.level, slot.depth))
}

fn Racks.edit_bay(edit self, id: BayId, make_edit: fn(edit Bay) fails Obstacle) {
  var bay = @bay(id)
  make_edit(edit bay)
  @bays.put(id.key(), bay)
}
