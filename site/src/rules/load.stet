// The weight of sand that bubbles bear, and whether that's enough to part them.
import ./bubble { Bubble, cling }
import ./grid { Cell, Direction, cell_at, height_of, lane_of, place_of }

// What presses on the bubbles. `down` is the way that the sand weighs, and `push` is any other
// load: a fingertip, the syringe, or the buoyancy of a bubble that's caught out of the row.
pub data Pressure { down: Direction, push: Size = 0 }

pub fn load_on(one: Bubble, other: Bubble, cells: [Cell], pressure: Pressure) -> Int {
  weight_on(one, other, cells, pressure.down) + pressure.push
}

pub fn can_part(one: Bubble, other: Bubble, cells: [Cell], pressure: Pressure) -> Bool {
  load_on(one, other, cells, pressure) > cling(one, other)
}

// The weight of all the stacks of grains that stand on either of two bubbles. A stack in the
// crevice between them may stand on both, and it counts once.
pub fn weight_on(one: Bubble, other: Bubble, cells: [Cell], down: Direction) -> Int {
  claim result >= 0
  claim if cells.all(cell => cell is not :grain(_)) { result == 0 }

  (lane, other_lane) = (lane_of(one.x, one.y, down), lane_of(other.x, other.y, down))
  first = min(lane - one.radius, other_lane - other.radius)
  last = max(lane + one.radius, other_lane + other.radius)
  var total = 0
  for each_lane in first..last + 1 { total += weight_in_lane(each_lane, one, other, cells, down) }
  total
}

// Climbs a lane from the bubbles' underside, as far as the first cell above them that isn't sand.
fn weight_in_lane(lane: Int, one: Bubble, other: Bubble, cells: [Cell], down: Direction) -> Int {
  (middle, other_middle) = (height_of(one.x, one.y, down), height_of(other.x, other.y, down))
  top = max(middle + one.radius, other_middle + other.radius)
  var level = min(middle - one.radius, other_middle - other.radius)
  var total = 0, is_borne = false
  while is_borne or level <= top {
    (x, y) = place_of(lane, level, down)
    if cell_at(cells, x, y) is :grain(sand) {
      if is_borne { total += sand.weight }
    } else {
      is_borne = one.covers(x, y) or other.covers(x, y)
    }

    level += 1
  }

  total
}
