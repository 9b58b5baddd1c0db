// One real bay, whatever the record says of it. Other modules can't write its fields, so every
// pallet that enters or leaves the racks passes the checks here.
import server/store
import ./bugs { impossible }
import ./layout { BayLimit, Depth, Layout, Level, LevelNumber }
import ./pallet { Label, Pallet }

pub data Lane { level: Level, front: Pallet? = none, rear: Pallet? = none }

pub fn Lane.at(self, depth: Depth) -> Pallet? {
  if depth is :front { @front } else { @rear }
}

fn Lane.with_slot(self, depth: Depth, contents: Pallet?) -> Lane {
  if depth is :front { Lane { ..self, front: contents } } else { Lane { ..self, rear: contents } }
}

pub spec fn Lane.has_label(self, label: Label) -> Bool {
  @front?.label == label or @rear?.label == label
}

pub fn Lane.weight(self) -> Int { (@front?.weight else 0) + (@rear?.weight else 0) }

pub type Bay { pub readonly limit: BayLimit, pub readonly lanes: List<Lane> }
  // Rule 2: no pallet is too tall or too heavy for its slot.
  claim every lane in @lanes {
    (lane.front?.height else 0) <= lane.level.max_height
      and (lane.rear?.height else 0) <= lane.level.max_height
      and (lane.front?.weight else 0) <= lane.level.max_weight
      and (lane.rear?.weight else 0) <= lane.level.max_weight
  }

  // Rule 2: the bay never carries more than its limit.
  claim @lanes.sum(lane => (lane.front?.weight else 0) + (lane.rear?.weight else 0)) <= @limit

pub Bay is store.Row

pub type Obstacle = front_occupied | occupied | empty | too_tall | too_heavy | overload

pub fn Bay.new(shape: Layout) -> Bay {
  claim result.limit == shape.bay_limit and result.lanes.size == shape.levels.size
  claim every i, lane in result.lanes { lane == Lane { level: shape.levels[i] } }

  Bay { limit: shape.bay_limit, lanes: shape.levels.map(level => Lane { level }) }
}

pub fn Bay.lane(self, level: LevelNumber) -> Lane {
  @lanes.get(level - 1) else impossible("the bay has no such level")
}

pub spec fn Bay.has_limits_of(self, shape: Layout) -> Bool {
  @limit == shape.bay_limit
    and @lanes.size == shape.levels.size
    and every i, lane in @lanes { lane.level == shape.levels[i] }
}

// Whether this is `before` with these contents in one slot, and with the same limits.
pub spec fn Bay.is_edit_of(
  self,
  before: Bay,
  level: LevelNumber,
  depth: Depth,
  contents: Pallet?,
) -> Bool {
  @limit == before.limit and @lanes.size == before.lanes.size and every i, lane in @lanes {
    lane.level == before.lanes[i].level
      and lane.front
        == (if i == level - 1 and depth is :front { contents } else { before.lanes[i].front })
      and lane.rear
        == (if i == level - 1 and depth is :rear { contents } else { before.lanes[i].rear })
  }
}

spec fn Bay.has_room(self, level: LevelNumber, depth: Depth, pallet: Pallet) -> Bool {
  @lanes.get(level - 1) is some(lane)
    and lane.at(depth) is none
    and pallet.height <= lane.level.max_height
    and pallet.weight <= lane.level.max_weight
    and @lanes.sum(each => each.weight()) + pallet.weight <= @limit
}

// ## By the crane's forks

pub fn Bay.set_down(edit self, level: LevelNumber, depth: Depth, pallet: Pallet) fails Obstacle {
  // Rule 1: the forks never reach through an occupied front slot, and nothing else but a lack of
  // room stops them.
  claim succeeds
    == ((depth is :front or old @lane(level).front is none)
      and (old self).has_room(level, depth, pallet))
  claim if succeeds { @is_edit_of(old self, level, depth, pallet) } else { self == old self }

  @check_reach(level, depth)
  @add(level, depth, pallet)
}

pub fn Bay.pick_up(edit self, level: LevelNumber, depth: Depth) -> Pallet fails Obstacle {
  claim succeeds
    == ((depth is :front or old @lane(level).front is none)
      and old @lane(level).at(depth) is not none)
  claim if succeeds { @is_edit_of(old self, level, depth, none) } else { self == old self }
  claim if succeeds { old @lane(level).at(depth) == result }

  @check_reach(level, depth)
  @remove(level, depth)
}

fn Bay.check_reach(self, level: LevelNumber, depth: Depth) {
  if depth is :rear and @lane(level).front is not none { fail Obstacle.front_occupied }
}

// ## By a person, who can get at a rear slot from behind

pub fn Bay.plant(edit self, level: LevelNumber, depth: Depth, pallet: Pallet) fails Obstacle {
  claim succeeds == (old self).has_room(level, depth, pallet)
  claim if succeeds { @is_edit_of(old self, level, depth, pallet) } else { self == old self }

  @add(level, depth, pallet)
}

pub fn Bay.steal(edit self, level: LevelNumber, depth: Depth) fails Obstacle {
  claim if succeeds { @is_edit_of(old self, level, depth, none) } else { self == old self }

  _ = @remove(level, depth)
}

// ## By either

fn Bay.add(edit self, level: LevelNumber, depth: Depth, pallet: Pallet) {
  lane = @lane(level)
  if lane.at(depth) is not none { fail Obstacle.occupied }
  if pallet.height > lane.level.max_height { fail Obstacle.too_tall }
  if pallet.weight > lane.level.max_weight { fail Obstacle.too_heavy }
  if @lanes.sum(each => each.weight()) + pallet.weight > @limit { fail Obstacle.overload }
  @lanes[level - 1] = lane.with_slot(depth, pallet)
}

fn Bay.remove(edit self, level: LevelNumber, depth: Depth) -> Pallet {
  lane = @lane(level)
  pallet = lane.at(depth) else fail Obstacle.empty
  @lanes[level - 1] = lane.with_slot(depth, none)
  pallet
}
