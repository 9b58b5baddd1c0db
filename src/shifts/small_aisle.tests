// The small, crowded aisle in which the shifts are worked. It has two bays on each side, two levels
// and 24 labels.
import /src/bench { Bench }
import /src/layout { BayId, Depth, Level, Side, Slot }
import /src/pallet { Pallet }
import /src/record { Record }

pub const last_label = 24
pub const bay_limit = 2_000

const levels = [
  Level { max_height: 2000, max_weight: 1000 },
  Level { max_height: 1200, max_weight: 600 },
]

pub fn new_bench() -> Bench {
  options = levels[..].map(level => level.text())
  Bench(2, options.map(option => option[..]), bay_limit)
}

pub fn all_bays() -> List<BayId> {
  Side.all.flat_map(side => [BayId { side, number: 1 }, BayId { side, number: 2 }])
}

pub fn slots_of(bay: BayId) -> List<Slot> {
  [1, 2].flat_map(level => Depth.all.map(depth => Slot { bay, level, depth }))
}

pub const all_slots: List<Slot> = all_bays().flat_map(bay => slots_of(bay))

pub fn level_of(slot: Slot) -> Level { levels[slot.level - 1] }

// The models have these of their own, so that they share no mistake with the crane.
pub fn in_lane_of(slot: Slot, depth: Depth) -> Slot { Slot { ..slot, depth } }

pub fn share_a_lane(one: Slot, other: Slot) -> Bool {
  one.bay == other.bay and one.level == other.level
}

pub fn recorded_in(record: Record, slot: Slot) -> Pallet? { record.at(slot)?.pallet }

pub fn recorded_slot(record: Record, label: Int) -> Slot? {
  all_slots.first_where(slot => recorded_in(record, slot)?.label == label)
}
