// How one grain sinks, drifts and rolls.
import ../rules/grid { Direction, height_of, opposite }
import ../rules/sand { Sand }
import ../rules/tank { Tank }
import ./current { Current, Velocity }
import ./dice { Dice }
import ./gravity { Gravity }
import ./slope { Slopes }

// A grain leaves a heap at this speed, and then the water slows it to its own.
const launch_speed = 0.8
const drag = 0.08
const flutter = 0.35

// How hard one falling grain pulls on the water.
const wake = 0.00035

// A grain that may move. The tank only knows its cell, so the offsets say where it is within that.
// `airtime` counts the steps since it last lay on anything.
pub data Loose {
  x: Int,
  y: Int,
  offset_x: F64 = 0.0,
  offset_y: F64 = 0.0,
  speed: F64 = launch_speed,
  velocity: Velocity = Velocity { x: 0.0, y: 0.0 },
  airtime: Int = 0,
  rolling: Direction? = none,
}

// Returns false once the grain has come to rest.
pub fn Loose.move(
  edit self,
  edit tank: Tank,
  edit current: Current,
  slopes: Slopes,
  edit dice: Dice,
) -> Bool {
  spec from_x = old @x
  spec from_y = old @y
  spec from_height = height_of(from_x, from_y, old tank.down)

  claim tank.at(@x, @y) == (old tank).at(from_x, from_y)

  // A grain that falls leaves water above it, in the place that it came from.
  claim if height_of(@x, @y, tank.down) < from_height { tank.at(from_x, from_y) == :water }

  // A grain rises only if it's adrift, and the water there is rising too.
  claim if height_of(@x, @y, tank.down) > from_height {
    @is_airborne() and (old current).at(F64(from_x), F64(from_y)).is_rising(tank.down)
  }

  claim before Tank.lift(_, _, _) {
    (old current).at(F64(from_x), F64(from_y)).is_rising(old tank.down)
  }

  :grain(sand) = tank.at(@x, @y) else return false
  down = slopes.gravity.down
  if tank.at(@x + down.dx, @y + down.dy) != :water {
    return @roll(sand, edit tank, slopes, edit dice)
  }

  water = @drift(sand, edit current, slopes.gravity, edit dice)
  @follow_offsets(edit tank, water.is_rising(tank.down))
  true
}

// Returns the velocity of the water that carries it.
fn Loose.drift(
  edit self,
  sand: Sand,
  edit current: Current,
  gravity: Gravity,
  edit dice: Dice,
) -> Velocity {
  @airtime += 1
  @speed += (sand.fall_speed - @speed) * drag
  @velocity = Velocity { x: gravity.x * @speed, y: gravity.y * @speed }

  // A grain that's only settling within a heap is out of the current's reach.
  var water = Velocity { x: 0.0, y: 0.0 }
  if @is_airborne() {
    water = current.at(F64(@x), F64(@y))
    @velocity.x += water.x * sand.drift
    @velocity.y += water.y * sand.drift
    @offset_x += dice.between(-flutter, flutter) * sand.drift * sand.drift
    current.push(F64(@x), F64(@y), Velocity { x: gravity.x * wake, y: gravity.y * wake })
  }

  (@offset_x, @offset_y) = (@offset_x + @velocity.x, @offset_y + @velocity.y)
  water
}

pub fn Loose.is_airborne(self) -> Bool { @airtime >= 6 }

// Moves the grain into the next cell once its offset has crossed the edge, if there's water there.
fn Loose.follow_offsets(edit self, edit tank: Tank, is_in_updraft: Bool) {
  if @offset_y > 0.5 and @slip(edit tank, :south, is_in_updraft) { @offset_y -= 1.0 }
  if @offset_y < -0.5 and @slip(edit tank, :north, is_in_updraft) { @offset_y += 1.0 }
  if @offset_x > 0.5 and @slip(edit tank, :east, is_in_updraft) { @offset_x -= 1.0 }
  if @offset_x < -0.5 and @slip(edit tank, :west, is_in_updraft) { @offset_x += 1.0 }
  (@offset_x, @offset_y) = (@offset_x.clamp(-0.5, 0.5), @offset_y.clamp(-0.5, 0.5))
}

// Rolls a grain toward a drop that's near enough, and keeps it going the same way if it can.
fn Loose.roll(edit self, sand: Sand, edit tank: Tank, slopes: Slopes, edit dice: Dice) -> Bool {
  gravity = slopes.gravity
  first = @rolling else if dice.chance(0.5) { gravity.left } else { gravity.right }
  is_rolling = @rolling is not none
  for side in [first, opposite(first)] {
    if slopes.has_drop(tank, @x, @y, sand, side, is_rolling) {
      _ = @slip(edit tank, side, false)
      _ = @slip(edit tank, gravity.down, false)
      (@rolling, @airtime) = (side, 0)
      return true
    }
  }

  false
}

fn Loose.slip(edit self, edit tank: Tank, toward: Direction, is_in_updraft: Bool) -> Bool {
  is_lifted = is_in_updraft and toward == opposite(tank.down)
  has_moved = if is_lifted { tank.lift(@x, @y) } else { tank.slip(@x, @y, toward) }
  if not has_moved { return false }
  (@x, @y) = (@x + toward.dx, @y + toward.dy)
  true
}
