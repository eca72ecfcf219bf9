// Moves the grains. Most lie still at any moment, so only those that have come loose are visited.
import ../rules/grid { cell_count, height, index, width }
import ../rules/tank { Tank }
import ./current { Current }
import ./dice { Dice }
import ./line { Line }
import ./loose { Loose }
import ./seepage { seep }
import ./slope { Slopes }

// Every row is searched for grains that could move, once in this many steps.
const sweep_steps = 15
const soaking_steps = 420

// The more grains are loose, the harder it is for another to join them. A range then slumps over
// some seconds, and no step has much more work than this.
const most_loose = 16_000.0

// `is_loose` says which cells are listed in `loose`, and `ease` is the chance that a grain which is
// disturbed comes loose.
pub type Grains {
  pub readonly loose: List<Loose> = [],
  is_loose: List<Bool>,
  dice: Dice,
  steps: Int = 0,
  ease: F64 = 1.0,
  packed_until: Int = 0,
  is_south_packed: Bool = false,
}

pub fn Grains.new(seed: u32) -> Grains {
  Grains { is_loose: List.filled(cell_count, false), dice: Dice(seed) }
}

pub fn Grains.step(edit self, edit tank: Tank, edit current: Current, slopes: Slopes) {
  @steps += 1
  @ease = 1.0 - (F64(@loose.size) / most_loose).powi(2)
  @search_rows(tank, slopes)
  moving = replace(edit @loose, [])
  for listed in take moving {
    var grain = listed
    (x, y) = (grain.x, grain.y)
    is_moving = grain.move(edit tank, edit current, slopes, edit @dice)
    @is_loose[index(x, y)] = false
    if is_moving { @list(grain) }
    if grain.x != x or grain.y != y { @fill_hole(x, y, edit tank, slopes) }
  }
}

// Wet sand can't come away from a heap until water has soaked in behind it. So a range that's
// turned over hangs there for a few seconds, which gives the bubbles time to rise under it.
pub fn Grains.pack(edit self, is_south: Bool) {
  (@packed_until, @is_south_packed) = (@steps + soaking_steps, is_south)
}

fn Grains.loosen(edit self, x: Int, y: Int, line: Line) {
  if @is_loose[index(x, y)] or not @dice.chance(@ease) { return }
  if @steps < @packed_until and line.is_south(x, y) == @is_south_packed {
    soaked = 1.0 - F64(@packed_until - @steps) / F64(soaking_steps)
    if not @dice.chance(0.03 + soaked.powi(5)) { return }
  }

  @list(Loose { x, y })
}

// A bubble can shove a listed grain out of its cell. Another grain may then arrive there, and is
// listed already.
fn Grains.list(edit self, take grain: Loose) {
  at = index(grain.x, grain.y)
  if @is_loose[at] { return }
  @is_loose[at] = true
  @loose.push(grain)
}

// Finds the grains that were freed by something other than a neighbor, such as a tilt.
fn Grains.search_rows(edit self, tank: Tank, slopes: Slopes) {
  for y in @steps % sweep_steps..height by sweep_steps {
    for x in 0..width {
      if tank.at(x, y) is :grain(sand) and slopes.is_unsteady(tank, x, y, sand) {
        @loosen(x, y, slopes.line)
      }
    }
  }
}

// Loosens the grains that leaned on the one that has left this cell.
fn Grains.fill_hole(edit self, x: Int, y: Int, edit tank: Tank, slopes: Slopes) {
  (hole_x, hole_y) = seep(x, y, edit tank, slopes.gravity, @steps, edit @dice)
  (down, right) = (slopes.gravity.down, slopes.gravity.right)
  for (across, up) in [(0, 1), (-1, 1), (1, 1), (-1, 0), (1, 0)] {
    near_x = hole_x + right.dx * across - down.dx * up
    near_y = hole_y + right.dy * across - down.dy * up
    if tank.at(near_x, near_y) is :grain(_) { @loosen(near_x, near_y, slopes.line) }
  }
}
