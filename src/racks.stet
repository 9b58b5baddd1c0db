// What really stands in the racks. The crane plans by its record, and learns of this only at a
// slot.
import server/store
import ./bay { Bay, Obstacle }
import ./layout { BayId, BayKey, Depth, Layout, LevelNumber, Slot, front_of }
import ./pallet { Label, Pallet }

data BayIndexes { label: store.Index<Label> }

BayIndexes is store.Indexes<BayKey, Bay> {
  fn add_keys(edit self, _key: BayKey, bay: Bay) {
    claim every label: Label {
      @label.has(label)
        == (old @label.has(label) or any lane in bay.lanes { lane.has_label(label) })
    }

    for lane in bay.lanes {
      if lane.front is some(pallet) { @label.add_unique(pallet.label) }
      if lane.rear is some(pallet) { @label.add_unique(pallet.label) }
    }
  }
}

pub type Racks {
  pub readonly layout: Layout = layout.standard,
  // A bay gets its row with its first pallet.
  bays: store.Table<BayKey, Bay, store.InMemory, BayIndexes> = store.Table(),
}

pub Racks is store.Tables

pub fn Racks.new() -> Racks { Racks {} }

pub fn Racks.set_layout(edit self, shape: Layout) {
  require @bays.size() == 0
  claim @layout == shape and @has_layouts_limits()
  claim every slot: Slot { @contents(slot) is none }

  @layout = shape
}

pub fn Racks.bay(self, id: BayId) -> Bay { @bays.get(id.key()) else Bay(@layout) }

pub fn Racks.at(self, slot: Slot) -> Pallet? {
  claim result == @contents(slot)

  @bay(slot.bay).lane(slot.level).at(slot.depth)
}

// The same for claims, where a slot outside the racks is empty.
pub spec fn Racks.contents(self, slot: Slot) -> Pallet? {
  bay = @bays.row(slot.bay.key()) else return none
  lane = bay.lanes.get(slot.level - 1) else return none
  if slot.depth is :front { lane.front } else { lane.rear }
}

// The kilograms in a slot, for any number that a sum over the levels may give.
pub spec fn Racks.weight_at(self, bay: BayId, level: Int, depth: Depth) -> Int {
  if 1 <= level <= 99 { @contents(Slot { bay, level, depth })?.weight else 0 } else { 0 }
}

pub spec fn Racks.bay_weight(self, bay: BayId) -> Int {
  range_list(0, @layout.levels.size)
    .sum(i => @weight_at(bay, i + 1, :front) + @weight_at(bay, i + 1, :rear))
}

// Whether the slot is full, or the one in front of it is.
pub spec fn Racks.is_obstructed(self, slot: Slot) -> Bool {
  @contents(slot) is not none or @contents(front_of(slot)) is not none
}

pub spec fn Racks.would_overload(self, bay: BayId, pallet: Pallet) -> Bool {
  @bay_weight(bay) + pallet.weight > @layout.bay_limit
}

// A bay keeps its own limits, and this says that they're the right ones.
pub spec fn Racks.has_layouts_limits(self) -> Bool {
  every key: BayKey {
    if @bays.row(key) is some(bay) { bay.has_limits_of(@layout) }
  }
}

// Rule 2: no pallet is too tall or too heavy for its level of the layout.
pub proof fn every_pallet_fits(racks: Racks, slot: Slot) {
  require racks.has_layouts_limits()
  claim if racks.contents(slot) is some(pallet) { racks.layout.has_room_for(slot, pallet) }
}

// Rule 2: no bay carries more than the layout allows.
pub proof fn no_bay_is_overloaded(racks: Racks, id: BayId) {
  require racks.has_layouts_limits()
  claim racks.bay_weight(id) <= racks.layout.bay_limit

  bay_weight_is_of_lanes(racks, id)
}

proof fn bay_weight_is_of_lanes(racks: Racks, id: BayId) {
  require racks.has_layouts_limits()
  claim racks.bay_weight(id)
    == if racks.bays.row(id.key()) is some(bay) { bay.lanes.sum(lane => lane.weight()) } else { 0 }
}

// Whether this is `before` with these contents in one slot, and with the same limits.
pub spec fn Racks.is_edit_of(self, before: Racks, slot: Slot, contents: Pallet?) -> Bool {
  identical(@layout, before.layout)
    and (if before.has_layouts_limits() { @has_layouts_limits() })
    and every other: Slot {
      @contents(other) == if other == slot { contents } else { before.contents(other) }
    }
}

// Whether each rear slot that has changed had an empty slot in front of it, before and after.
pub spec fn Racks.kept_clear_since(self, before: Racks) -> Bool {
  every slot: Slot {
    if slot.depth is :rear and @contents(slot) != before.contents(slot) {
      before.contents(front_of(slot)) is none and @contents(front_of(slot)) is none
    }
  }
}

pub fn Racks.has_label(self, label: Label) -> Bool {
  claim result or every slot: Slot { @contents(slot)?.label != label }

  @bays.count_by(it => it.label, label) > 0
}

pub fn Racks.set_down(edit self, slot: Slot, pallet: Pallet) fails Obstacle {
  claim @kept_clear_since(old self)
  claim if succeeds { @is_edit_of(old self, slot, pallet) } else { identical(self, old self) }

  // It fails only for a reason that's true, and always if there's no way in or the bay is too
  // heavy.
  claim if old @is_obstructed(slot) { fails :front_occupied | :occupied }
  claim if fails :front_occupied {
    slot.depth is :rear and old @contents(front_of(slot)) is not none
  }

  claim if fails :occupied { old @contents(slot) is not none }
  claim never fails :empty
  claim if old @has_layouts_limits() {
    (if old @would_overload(slot.bay, pallet) { fails })
      and (if fails :overload { old @would_overload(slot.bay, pallet) })
      and (if fails :too_tall | :too_heavy { not @layout.has_room_for(slot, pallet) })
  }

  proof if @has_layouts_limits() { bay_weight_is_of_lanes(self, slot.bay) }
  @edit_bay(slot.bay, bay => bay.set_down(slot.level, slot.depth, pallet))
}

pub fn Racks.pick_up(edit self, slot: Slot) fails Obstacle {
  claim @kept_clear_since(old self)
  claim if succeeds { @is_edit_of(old self, slot, none) } else { identical(self, old self) }
  claim succeeds
    == (old @contents(slot) is not none
      and (slot.depth is :front or old @contents(front_of(slot)) is none))

  @edit_bay(slot.bay, bay => { _ = bay.pick_up(slot.level, slot.depth) })
}

pub fn Racks.plant(edit self, slot: Slot, pallet: Pallet) fails Obstacle {
  claim if succeeds { @is_edit_of(old self, slot, pallet) } else { identical(self, old self) }
  claim if succeeds { old @contents(slot) is none }

  @edit_bay(slot.bay, bay => bay.plant(slot.level, slot.depth, pallet))
}

pub fn Racks.steal(edit self, slot: Slot) fails Obstacle {
  claim if succeeds { @is_edit_of(old self, slot, none) } else { identical(self, old self) }

  @edit_bay(slot.bay, bay => bay.steal(slot.level, slot.depth))
}

fn Racks.edit_bay(edit self, id: BayId, make_edit: fn(edit Bay) fails Obstacle) {
  var bay = @bay(id)
  make_edit(edit bay)
  @bays.put(id.key(), bay)
}
