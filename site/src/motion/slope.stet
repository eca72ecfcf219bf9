// How steeply sand can lie. A grain rolls if there's a drop within its reach, so a reach of two
// cells makes a slope of one in two.
import ../rules/grid { Direction }
import ../rules/sand { Sand }
import ../rules/tank { Tank }
import ./dice { roll_at }
import ./gravity { Gravity }
import ./line { Line }

const longest_reach = 10.0

// It takes a steeper slope to start a grain than to keep one rolling, so heaps build up and then
// slump.
const resting_share = 0.8

// Above the raft, the rising water keeps the sand slick, and it runs this many times as far.
const slickness = 4.0

// Each sand's reach to either side. In a tilted frame, it's longer on the side that's lower. `line`
// is the one that the row floats along.
pub type Slopes {
  pub readonly gravity: Gravity,
  to_left: List<F64>,
  to_right: List<F64>,
  pub readonly line: Line,
}

pub fn Slopes.new(gravity: Gravity, line: Line) -> Slopes {
  Slopes {
    gravity,
    line,
    to_left: Sand.all.map(sand => reach_of(sand, -gravity.lean)),
    to_right: Sand.all.map(sand => reach_of(sand, gravity.lean)),
  }
}

fn reach_of(sand: Sand, lean: F64) -> F64 {
  steepness = (1.0 / sand.run).atan() - lean
  1.0 / max(steepness.tan(), 1.0 / longest_reach)
}

// Whether a grain that's at rest here would fall or roll.
pub fn Slopes.is_unsteady(self, tank: Tank, x: Int, y: Int, sand: Sand) -> Bool {
  tank.at(x + @gravity.down.dx, y + @gravity.down.dy) == :water
    or @has_drop(tank, x, y, sand, @gravity.left, false)
    or @has_drop(tank, x, y, sand, @gravity.right, false)
}

pub fn Slopes.has_drop(
  self,
  tank: Tank,
  x: Int,
  y: Int,
  sand: Sand,
  side: Direction,
  is_rolling: Bool,
) -> Bool {
  if tank.at(x + side.dx, y + side.dy) != :water { return false }
  down = @gravity.down
  full_reach = if side == @gravity.left { @to_left[Int(sand)] } else { @to_right[Int(sand)] }
  reach = if tank.at(x + down.dx, y + down.dy) == :air {
    longest_reach  // Nothing grips on a bubble.
  } else if @line.is_south(x, y) == (@gravity.y < 0.0) {
    full_reach * slickness
  } else if is_rolling {
    full_reach
  } else {
    full_reach * resting_share
  }

  // Each place rounds the reach up or down in its own way, which makes slopes a little rough.
  for distance in 1..=(reach + roll_at(x, y)).to_int_clamped() {
    (far_x, far_y) = (x + side.dx * distance, y + side.dy * distance)
    if tank.at(far_x, far_y) != :water { return false }
    if tank.at(far_x + down.dx, far_y + down.dy) == :water { return true }
  }

  false
}
