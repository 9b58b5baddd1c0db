// Why the openings leave out no slot.
part of slotting

// Whether each open lane is offered, before this bay's number, side's index and level's index.
spec fn offers_lanes_before(
  offered: [Opening],
  shape: Layout,
  record: Record,
  next: Slot?,
  number: Int,
  side: Int,
  index: Int,
) -> Bool {
  every slot: Slot {
    is_in_earlier_bay =
      slot.bay.number < number or (slot.bay.number == number and Int(slot.bay.side) < side)
    is_lower = slot.bay.number == number and Int(slot.bay.side) == side and slot.level <= index
    if (is_in_earlier_bay or is_lower) and is_in_open_lane(shape, record, slot, next) {
      any opening in offered {
        opening.slot.bay == slot.bay and opening.slot.level == slot.level
      }
    }
  }
}

// Such openings have room for a pallet exactly when the record has a slot for it.
proof fn room_means_a_slot(offered: [Opening], shape: Layout, record: Record, next: Slot?) {
  require offers_lanes_before(offered, shape, record, next, shape.bays_per_side + 1, 0, 0)
  require every opening in offered {
    is_in_open_lane(shape, record, opening.slot, next)
      and opening.level == shape.levels[opening.slot.level - 1]
      and opening.spare_weight == spare_weight_of(shape, record, opening.slot.bay)
  }

  claim every pallet: Pallet {
    (any opening in offered { has_room(opening, pallet) })
      == has_slot_for(shape, record, pallet, next)
  }
}
