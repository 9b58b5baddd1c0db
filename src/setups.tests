// The stocked aisles that tests begin with, on a bench or in a scene.
import ./bodies { lot, store_of }
import ./layout { BayLimit, BayNumber }

// The pallets have the labels 1, 2 and so on. Each takes one message and one event, which have its
// label for their number.
pub data Setup {
  bays: BayNumber,
  levels: List<Str>,  // Each is written as in the option, such as "1800:1000".
  bay_limit: BayLimit = 9_000,
  stores: List<(Text, Str)>,  // Each pallet's `STORE`, and the slot that it has to get.
}

// One lane on each side, with up to four pallets that have no goods. The third blocks the first.
pub fn two_lanes(pallets: Int) -> Setup {
  slots = ["L0101R", "R0101R", "L0101F", "R0101F"]
  Setup {
    bays: 1,
    levels: ["2000:1000"],
    stores: List.filled_by(pallets, i => (store_of(i + 1, height: 1200), slots[i])),
  }
}

// Tall pallets fill the floor level, and each lane of the low level above it has one short pallet.
pub fn full_floor(bay_limit: BayLimit = 9_000) -> Setup {
  Setup {
    bays: 1,
    levels: ["2000:1000", "1200:1000"],
    bay_limit,
    stores: [
      (store_of(1, height: 1900), "L0101R"),
      (store_of(2, height: 1900), "R0101R"),
      (store_of(3, height: 1900), "L0101F"),
      (store_of(4, height: 1900), "R0101F"),
      (store_of(5), "L0102R"),
      (store_of(6), "R0102R"),
    ],
  }
}

// Three bays on each side, of one level.
pub fn three_bays(take stores: List<(Text, Str)>) -> Setup {
  Setup { bays: 3, levels: ["1200:1000"], stores }
}

// Article 41 has 3, 5 and 7 in its older lot, and 1 and 2 in the newer.
pub fn mixed_lots() -> Setup {
  three_bays([
    (store_of(1, lot(41, 2)), "L0101R"),
    (store_of(2, lot(41, 2)), "L0101F"),
    (store_of(3, lot(41, 1)), "R0101R"),
    (store_of(4, lot(42, 1)), "R0101F"),
    (store_of(5, lot(41, 1)), "L0201R"),
    (store_of(6), "R0201R"),
    (store_of(7, lot(41, 1)), "L0201F"),
  ])
}

// One lane holds a single lot, and the one opposite holds two articles.
pub fn two_full_lanes() -> Setup {
  three_bays([
    (store_of(1, lot(41, 1)), "L0101R"),
    (store_of(2, lot(41, 1)), "L0101F"),
    (store_of(3, lot(42, 1)), "R0101R"),
    (store_of(4, lot(43, 1)), "R0101F"),
  ])
}
