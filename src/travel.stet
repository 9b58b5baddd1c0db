// How long the crane takes. The speeds are those of an ordinary pallet crane.
import ./bugs { impossible }
import ./layout { Depth, Layout, Slot }

const bay_width_mm = 1_400
const beam_height_mm = 200
const drive_mm_per_second = 3_000
const lift_mm_per_second = 800
const start_and_stop_ms = 2_000

// Where the forks are: along the aisle from the station, and above the floor.
pub data Position { along_mm: Size, up_mm: Size }

pub const station = Position { along_mm: 0, up_mm: 0 }

// Both sides of the aisle are served from the same position.
pub fn position_of(shape: Layout, slot: Slot) -> Position {
  if slot.level > shape.levels.size { impossible("the aisle has no such level") }
  Position {
    along_mm: slot.bay.number * bay_width_mm,
    up_mm: shape.levels[..slot.level - 1].sum(level => level.max_height + beam_height_mm),
  }
}

// The crane drives and lifts at once, so the slower of the two sets the time.
pub fn ms_between(from: Position, to: Position) -> Int {
  if from == to { return 0 }
  drive_ms = (to.along_mm - from.along_mm).abs() * 1_000 / drive_mm_per_second
  lift_ms = (to.up_mm - from.up_mm).abs() * 1_000 / lift_mm_per_second
  start_and_stop_ms + max(drive_ms, lift_ms)
}

// To reach in, lift or lower, and draw back.
pub table fork_ms(depth: Depth) -> Int {
  :front => 5_000
  :rear  => 8_000
}
