// Which way things fall, as seen from inside the frame.
import ../rules/grid { Direction, opposite }

// `x` and `y` make a vector of length 1. `down` is the grid's direction that's nearest to it, and
// `left` and `right` lie across that. `lean` is the angle from `down` to the vector, toward
// `right`.
pub data Gravity { x: F64, y: F64, down: Direction, left: Direction, right: Direction, lean: F64 }

// How much of a direction points at the desk, once the frame has been turned clockwise this far.
spec fn dip_of(direction: Direction, turn: F64) -> F64 {
  match direction {
    :south => turn.cos()
    :west => -turn.sin()
    :north => -turn.cos()
    :east => turn.sin()
  }
}

// Whether no other direction of the grid points more steeply at the desk.
pub spec fn is_down(direction: Direction, turn: F64) -> Bool {
  every other: Direction { not (dip_of(other, turn) > dip_of(direction, turn)) }
}

// `turn` is how far the frame has been turned clockwise, in radians.
pub fn Gravity.new(turn: F64) -> Gravity {
  claim is_down(result.down, turn)

  (x, y) = (turn.sin(), turn.cos())
  (down, right) = if y.abs() >= x.abs() {
    if y > 0.0 { (Direction.south, Direction.east) } else { (Direction.north, Direction.west) }
  } else {
    if x > 0.0 { (Direction.east, Direction.north) } else { (Direction.west, Direction.south) }
  }

  lean = (x * F64(right.dx) + y * F64(right.dy)).asin()
  Gravity { x, y, down, left: opposite(right), right, lean }
}
