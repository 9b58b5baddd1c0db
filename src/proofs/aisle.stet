// A lemma for the crane's stop at an overload.
part of aisle

// A bay that's heavier than recorded has a slot that is.
proof fn extra_weight_is_in_a_slot(aisle: Aisle, bay: BayId) {
  spec levels = aisle.racks.layout.levels.size
  claim if every slot: Slot {
    if slot.bay == bay and slot.level <= levels {
      (aisle.racks.contents(slot)?.weight else 0) <= (aisle.record.contents(slot)?.weight else 0)
    }
  } {
    aisle.racks.bay_weight(bay) <= aisle.record.bay_weight(bay, levels)
  }
}
