// Holds open the gap of a tap or a mark. In a crowded row it isn't enough to part two neighbors,
// since others lie over and under them, and the squeeze would shut it again. So a wedge goes
// through every layer. It adds no load: the tank still decides whether any two bubbles may part.
import ../../rules/grid { width }
import ../body { Body }
import ../contact { pry }

// Lengths are in cells.
const gap_width = 6.5
const narrowest_way = 3.0
const farthest_try = 34.0
pub const east_wall = F64(width - 1)

const steps_per_try = 20

// `goal_x` is where the gap is wanted, and `x` is where its middle is. `steps` is the wedge's age,
// and `tries` counts the places that wouldn't open.
pub type Wedge {
  pub readonly goal_x: F64,
  pub readonly x: F64,
  pub readonly steps: Int = 0,
  tries: Int = 0,
}

pub fn Wedge.new(x: F64) -> Wedge { Wedge { goal_x: x, x } }

// Bubbles may cling too hard to part, or have sand jammed behind them. The wedge then tries each
// other place that's near its goal, from the nearest outward.
pub fn Wedge.age(edit self, bodies: [Body]) {
  @steps += 1
  if @steps % steps_per_try != 0 or @is_open(bodies) { return }
  @tries += 1
  near = places_between(bodies)
    .filter(x => (x - @goal_x).abs() <= farthest_try)
    .sorted_by(x => (x - @goal_x).abs())
  if not near.is_empty() { @x = near[@tries % near.size] }
}

pub fn Wedge.start_again(edit self) { (@x, @tries) = (@goal_x, 0) }

pub fn Wedge.is_apart_from(self, other: Wedge) -> Bool { (@x - other.x).abs() > 1.0 }

// A place between each two bubbles, and between each wall and the bubble that's next to it.
fn places_between(bodies: [Body]) -> List<F64> {
  xs = ([0.0] + bodies.map(body => body.x) + [east_wall]).sorted()
  List.filled_by(xs.size - 1, k => (xs[k] + xs[k + 1]) / 2.0)
}

// Whether sand has a way through, though that may wind between the layers.
pub fn Wedge.is_open(self, bodies: [Body]) -> Bool {
  (west, east) = (bodies.filter(body => body.x < @x), bodies.filter(body => body.x >= @x))
  west.all(one => east.all(other => one.clearance(other) >= narrowest_way))
    and west.all(body => east_wall - body.x - body.radius >= narrowest_way)
    and east.all(body => body.x - body.radius >= narrowest_way)
}

// Pushes the two sides apart. This presses a hanging bubble down as well as aside, which frees the
// sand that's nipped on it.
pub fn Wedge.pry_sides(self, edit bodies: [Body]) {
  for one in 0..bodies.size {
    for other in 0..bodies.size {
      if bodies[one].x < @x <= bodies[other].x { pry(edit bodies, one, other, gap_width) }
    }
  }
}

// Moves to this place, and puts every bubble out of the way, on the side that it was on.
pub fn Wedge.move_to(edit self, x: F64, edit bodies: [Body]) {
  middle = within_walls(x)
  for edit body in bodies {
    reach = body.radius + gap_width / 2.0
    body.x = if body.x < @x { min(body.x, middle - reach) } else { max(body.x, middle + reach) }
  }

  @x = middle
}

// Halfway between the bubbles or walls that reach in farthest from each side.
pub fn Wedge.middle(self, bodies: [Body]) -> F64 {
  var west = 0.0, east = east_wall
  for body in bodies {
    if body.x < @x {
      west = max(west, body.x + body.radius)
    } else {
      east = min(east, body.x - body.radius)
    }
  }

  within_walls((west + east) / 2.0)
}

fn within_walls(x: F64) -> F64 { x.clamp(gap_width / 2.0, east_wall - gap_width / 2.0) }
