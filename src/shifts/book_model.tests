// A slow model of `BOOK`, written from README.md.
import /src/bodies { label_field, pallet_fields, slot_field }
import /src/layout { Slot }
import /src/pallet { Pallet }
import /src/record { Record }
import ./small_aisle { all_slots, recorded_in, recorded_slot, share_a_lane }

// The `LOST` and `BOOKED` events that a `BOOK` has to cause, and a name for the case.
pub data Booking { kind: Text, events: List<Text> }

// The record is as it was before the answer, and `found` is what really stands in the slot.
pub fn booking_of(record: Record, slot: Slot, found: Pallet?) -> Booking {
  expect all_slots.has(slot)
  (booked, found_from): (List<Text>, Slot?) = match found {
    some(pallet) => ([booked_event(slot, pallet)], recorded_slot(record, pallet.label))
    none => ([], none)
  }

  alone = Booking { kind: "BOOKED ALONE", events: booked }
  missing = recorded_in(record, slot) else return alone
  if found_from == slot { return alone }
  if found_from is some(from) and share_a_lane(from, slot) {
    kind = "SWAPPED AT {slot.depth.letter}"
    return Booking { kind, events: booked + [booked_event(from, missing)] }
  }

  Booking {
    kind: if found_from is none { "WRITTEN OFF" } else { "CHANGED LANES" },
    events: ["LOST    {label_field(missing.label)} {slot_field(slot)}"] + booked,
  }
}

fn booked_event(slot: Slot, pallet: Pallet) -> Text {
  "BOOKED  {slot_field(slot)} {pallet_fields(pallet)}"
}
