// The shape of the aisle. It has a row of bays on each side, numbered from the station at its head.
// A bay has one lane on each level, numbered from the floor, and a lane has a front and a rear
// slot.
import ./pallet { Height, Pallet, Weight }

pub type BayNumber = Int where 1 <= it <= 99
pub type LevelNumber = Int where 1 <= it <= 99
pub type BayLimit = Int where 1 <= it <= 9_999_999  // in kilograms

pub table Side | letter: Str {
  left         | "L"
  right        | "R"
}

pub table Depth | letter: Str {
  front         | "F"
  rear          | "R"
}

pub data BayId { side: Side, number: BayNumber }
pub data Slot { bay: BayId, level: LevelNumber, depth: Depth }

// Where a pallet can be. The inbound conveyor and the stand are at the station, and the stand is
// for a pallet that was in the way and has no other slot.
pub type Place = inbound | forks | stand | slot(Slot)

pub type BayKey = (Int, Text)
pub type SlotKey = (Int, Text, Int, Text)

pub fn BayId.key(self) -> BayKey { (@number, @side.letter) }

pub fn Slot.key(self) -> SlotKey { (@bay.number, @bay.side.letter, @level, @depth.letter) }

// The front slot of this one's lane, which may be itself.
pub fn Slot.front(self) -> Slot { Slot { ..self, depth: :front } }

pub fn Slot.other_in_lane(self) -> Slot {
  Slot { ..self, depth: if @depth is :front { :rear } else { :front } }
}

// Claims name a lane's slots by these, so that they share no mistake with the code's two above.
pub spec fn front_of(slot: Slot) -> Slot { Slot { ..slot, depth: :front } }

pub spec fn rear_of(slot: Slot) -> Slot { Slot { ..slot, depth: :rear } }

// The limits on each pallet that stands on a level.
pub data Level { max_height: Height, max_weight: Weight }

pub fn Level.holds(self, pallet: Pallet) -> Bool {
  pallet.height <= @max_height and pallet.weight <= @max_weight
}

pub Level is Shown {
  fn text(self) -> Text { "{@max_height}:{@max_weight}" }
}

pub Level is FromText {
  misfit = "must be MM:KG, each from 1 to 9999"

  fn read(text: Str) -> Level? {
    (height, weight) = text.cut(':')
    Level {
      max_height: try Height.of(try height.parse_digits(10)),
      max_weight: try Weight.of(try (try weight).parse_digits(10)),
    }
  }
}

pub const max_levels = 30  // That's as tall as such warehouses are built.

pub type Levels = List<Level> where 1 <= it.size <= max_levels

pub data Layout { bays_per_side: BayNumber, levels: Levels, bay_limit: BayLimit }

pub fn Layout.has_bay(self, bay: BayId) -> Bool { bay.number <= @bays_per_side }

pub fn Layout.has_slot(self, slot: Slot) -> Bool {
  @has_bay(slot.bay) and slot.level <= @levels.size
}

// Whether the pallet is within the limits of the slot's level.
pub spec fn Layout.has_room_for(self, slot: Slot, pallet: Pallet) -> Bool {
  @levels.get(slot.level - 1) is some(level)
    and pallet.height <= level.max_height
    and pallet.weight <= level.max_weight
}

pub fn Layout.slots_in(self, bay: BayId) -> List<Slot> {
  claim every slot in result { slot.bay == bay and slot.level <= @levels.size }
  claim every slot: Slot {
    if slot.bay == bay and slot.level <= @levels.size { result.has(slot) }
  }

  var slots = List<Slot>()
  for level in 1..=@levels.size {
    for depth in Depth.all { slots.push(Slot { bay, level, depth }) }
  }

  slots
}

// Whether the pallet would have a slot if the racks were empty.
pub fn Layout.could_hold(self, pallet: Pallet) -> Bool {
  pallet.weight <= @bay_limit and @levels.any(level => level.holds(pallet))
}

pub const standard = Layout {
  bays_per_side: 20,
  levels: [
    Level { max_height: 2000, max_weight: 1500 },
    Level { max_height: 1800, max_weight: 1200 },
    Level { max_height: 1500, max_weight: 1000 },
    Level { max_height: 1500, max_weight: 1000 },
    Level { max_height: 1200, max_weight: 750 },
    Level { max_height: 1200, max_weight: 750 },
  ],
  bay_limit: 9_000,
}
