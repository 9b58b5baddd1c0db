// Lemmas about the weight that the record has in a bay.
part of record

// An edit that puts nothing in a slot and takes nothing out leaves every bay's weight as it was.
// Commands need this for `has_valid_plan`, since a `set_down` that's under way relies on that
// weight, and the prover doesn't see by itself that a sum over the slots is unchanged.
pub proof fn bay_weights_are_kept(before: Record, after: Record, shape: Layout) {
  claim if before.is_valid(shape) and every label: Label {
    if before.entry(label)?.place is some(:slot(_)) or after.entry(label)?.place is some(:slot(_)) {
      after.entry(label)?.place == before.entry(label)?.place
        and after.entry(label)?.pallet == before.entry(label)?.pallet
    }
  } {
    every bay: BayId {
      after.bay_weight(bay, shape.levels.size) == before.bay_weight(bay, shape.levels.size)
    }
  }
}

// A bay's entries weigh at least as much as its slots hold.
pub proof fn entries_cover_bay_weight(record: Record, bay: BayId, entries: [Entry], levels: Int) {
  require record.has_in_bay(bay, entries), 0 <= levels <= 99
  claim record.bay_weight(bay, levels) <= entries.sum(entry => entry.pallet.weight)

  entries_cover_levels(record, bay, entries, levels)
}

proof fn entries_cover_levels(record: Record, bay: BayId, entries: [Entry], levels: Int) {
  require record.has_in_bay(bay, entries), 0 <= levels <= 99
  claim record.bay_weight(bay, levels) <= entries.sum(entry => weight_up_to(entry, levels))
  decreases levels

  if levels > 0 {
    entries_cover_levels(record, bay, entries, levels - 1)
    prove entries.sum(entry => weight_up_to(entry, levels))
      == entries.sum(entry => weight_up_to(entry, levels - 1))
        + entries.sum(entry => weight_on(entry, levels, :front))
        + entries.sum(entry => weight_on(entry, levels, :rear))
    prove record.weight_at(bay, levels, :front)
      <= entries.sum(entry => weight_on(entry, levels, :front))
    prove record.weight_at(bay, levels, :rear)
      <= entries.sum(entry => weight_on(entry, levels, :rear))
  }
}

spec fn weight_up_to(entry: Entry, level: Int) -> Int {
  if entry.place is :slot(slot) and slot.level <= level { entry.pallet.weight } else { 0 }
}

spec fn weight_on(entry: Entry, level: Int, depth: Depth) -> Int {
  if entry.place is :slot(slot) and slot.level == level and slot.depth == depth {
    entry.pallet.weight
  } else {
    0
  }
}
