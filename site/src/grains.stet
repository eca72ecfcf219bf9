// Moves the grains. Most lie still at any moment, so only those that have come loose are visited.
import ./current { Current, Velocity }
import ./dice { Dice, roll_at }
import ./gravity { Gravity }
import ./grid { Direction, cell_count, height, index, opposite, width }
import ./line { Line }
import ./sand { Sand }
import ./seepage { seep }
import ./slope { Slopes }
import ./tank { Tank }

// Every row is searched for grains that could move, once in this many steps.
const sweep_steps = 15
const soaking_steps = 420

// The more grains are loose, the harder it is for another to join them. A range then slumps over
// some seconds, and no step has much more work than this.
const most_loose = 16_000.0

// A grain leaves a heap at this speed, and then the water slows it to its own.
const launch_speed = 0.8
const drag = 0.08
const flutter = 0.35

// How hard one falling grain pulls on the water.
const wake = 0.00035

// A grain that may move. The tank only knows its cell, so the offsets say where it is within that.
// `airtime` counts the steps since it last lay on anything.
pub data Loose {
  x: Int,
  y: Int,
  offset_x: F64 = 0.0,
  offset_y: F64 = 0.0,
  speed: F64 = launch_speed,
  velocity: Velocity = Velocity { x: 0.0, y: 0.0 },
  airtime: Int = 0,
  rolling: Direction? = none,
}

// `is_loose` says which cells are listed in `loose`, and `ease` is the chance that a grain which is
// disturbed comes loose.
pub type Grains {
  pub readonly loose: List<Loose> = [],
  is_loose: List<Bool>,
  dice: Dice,
  steps: Int = 0,
  ease: F64 = 1.0,
  packed_until: Int = 0,
  is_south_packed: Bool = false,
}

pub fn Grains.new(seed: u32) -> Grains {
  Grains { is_loose: List.filled(cell_count, false), dice: Dice(seed) }
}

pub fn Grains.step(edit self, edit tank: Tank, edit current: Current, slopes: Slopes) {
  @steps += 1
  @ease = 1.0 - (F64(@loose.size) / most_loose).powi(2)
  @search_rows(tank, slopes)
  moving = replace(edit @loose, [])
  for listed in take moving {
    var grain = listed
    (x, y) = (grain.x, grain.y)
    is_moving = @move(edit grain, edit tank, edit current, slopes)
    @is_loose[index(x, y)] = false
    if is_moving { @list(grain) }
    if grain.x != x or grain.y != y { @fill_hole(x, y, edit tank, slopes) }
  }
}

// Wet sand can't come away from a heap until water has soaked in behind it. So a range that's
// turned over hangs there for a few seconds, which gives the bubbles time to rise under it.
pub fn Grains.pack(edit self, is_south: Bool) {
  (@packed_until, @is_south_packed) = (@steps + soaking_steps, is_south)
}

fn Grains.loosen(edit self, x: Int, y: Int, raft: Line) {
  if @is_loose[index(x, y)] or not @dice.chance(@ease) { return }
  if @steps < @packed_until and raft.is_south(x, y) == @is_south_packed {
    soaked = 1.0 - F64(@packed_until - @steps) / F64(soaking_steps)
    if not @dice.chance(0.03 + soaked.powi(5)) { return }
  }

  @list(Loose { x, y })
}

// A bubble can shove a listed grain out of its cell. Another grain may then arrive there, and is
// listed already.
fn Grains.list(edit self, take grain: Loose) {
  at = index(grain.x, grain.y)
  if @is_loose[at] { return }
  @is_loose[at] = true
  @loose.push(grain)
}

// Finds the grains that were freed by something other than a neighbor, such as a tilt.
fn Grains.search_rows(edit self, tank: Tank, slopes: Slopes) {
  for y in @steps % sweep_steps..height by sweep_steps {
    for x in 0..width {
      if tank.at(x, y) is :grain(sand) and slopes.is_unsteady(tank, x, y, sand) {
        @loosen(x, y, slopes.raft)
      }
    }
  }
}

// Loosens the grains that leaned on the one that has left this cell.
fn Grains.fill_hole(edit self, x: Int, y: Int, edit tank: Tank, slopes: Slopes) {
  (hole_x, hole_y) = seep(x, y, edit tank, slopes.gravity, @steps, edit @dice)
  (down, right) = (slopes.gravity.down, slopes.gravity.right)
  for (across, up) in [(0, 1), (-1, 1), (1, 1), (-1, 0), (1, 0)] {
    near_x = hole_x + right.dx * across - down.dx * up
    near_y = hole_y + right.dy * across - down.dy * up
    if tank.at(near_x, near_y) is :grain(_) { @loosen(near_x, near_y, slopes.raft) }
  }
}

// Returns false once the grain has come to rest.
fn Grains.move(
  edit self,
  edit grain: Loose,
  edit tank: Tank,
  edit current: Current,
  slopes: Slopes,
) -> Bool {
  :grain(sand) = tank.at(grain.x, grain.y) else return false
  down = slopes.gravity.down
  if tank.at(grain.x + down.dx, grain.y + down.dy) == :water {
    grain.drift(sand, edit current, slopes.gravity, edit @dice)
    grain.follow_offsets(edit tank)
    return true
  }

  @roll(edit grain, sand, edit tank, slopes)
}

fn Loose.drift(edit self, sand: Sand, edit current: Current, gravity: Gravity, edit dice: Dice) {
  @airtime += 1
  @speed += (sand.fall_speed - @speed) * drag
  @velocity = Velocity { x: gravity.x * @speed, y: gravity.y * @speed }

  // A grain that's only settling within a heap is out of the current's reach.
  if @is_airborne() {
    water = current.at(F64(@x), F64(@y))
    @velocity.x += water.x * sand.drift
    @velocity.y += water.y * sand.drift
    @offset_x += dice.between(-flutter, flutter) * sand.drift * sand.drift
    current.push(F64(@x), F64(@y), Velocity { x: gravity.x * wake, y: gravity.y * wake })
  }

  (@offset_x, @offset_y) = (@offset_x + @velocity.x, @offset_y + @velocity.y)
}

pub fn Loose.is_airborne(self) -> Bool { @airtime >= 6 }

// Moves the grain into the next cell once its offset has crossed the edge, if there's water there.
fn Loose.follow_offsets(edit self, edit tank: Tank) {
  if @offset_y > 0.5 and @slip(edit tank, :south) { @offset_y -= 1.0 }
  if @offset_y < -0.5 and @slip(edit tank, :north) { @offset_y += 1.0 }
  if @offset_x > 0.5 and @slip(edit tank, :east) { @offset_x -= 1.0 }
  if @offset_x < -0.5 and @slip(edit tank, :west) { @offset_x += 1.0 }
  (@offset_x, @offset_y) = (@offset_x.clamp(-0.5, 0.5), @offset_y.clamp(-0.5, 0.5))
}

// Rolls a grain toward a drop that's near enough, and keeps it going the same way if it can.
fn Grains.roll(edit self, edit grain: Loose, sand: Sand, edit tank: Tank, slopes: Slopes) -> Bool {
  gravity = slopes.gravity
  first = grain.rolling else if @dice.chance(0.5) { gravity.left } else { gravity.right }
  is_rolling = grain.rolling is not none
  for side in [first, opposite(first)] {
    if slopes.has_drop(tank, grain.x, grain.y, sand, side, is_rolling) {
      _ = grain.slip(edit tank, side)
      _ = grain.slip(edit tank, gravity.down)
      (grain.rolling, grain.airtime) = (side, 0)
      return true
    }
  }

  false
}

fn Loose.slip(edit self, edit tank: Tank, toward: Direction) -> Bool {
  if not tank.slip(@x, @y, toward) { return false }
  (@x, @y) = (@x + toward.dx, @y + toward.dy)
  true
}
