// The gap that a tap or a mark opens. In a crowded row it isn't enough to part two neighbors, since
// others lie over and under them, and the squeeze would shut it again. So this clears a lane
// through every layer. It adds no load: the tank still decides whether any two bubbles may part.
import ../rules/grid { width }
import ./body { Body }
import ./contact { pry }

// Lengths are in cells.
const lane_width = 6.5
const narrowest_way = 3.0
const farthest_try = 34.0
const east_wall = F64(width - 1)

const steps_per_try = 20

// These keep a peak at its mark. The speed is in cells for each round.
const leeway = 15.0
const clear_spacing = 110.0
const anchor_speed = 0.3
const steps_between_returns = 360

// `x` is the middle of the lane, `steps` is how long ago the tap was, and `tries` counts the places
// that wouldn't open.
pub type Wedge {
  pub readonly tapped_x: F64,
  pub readonly x: F64,
  pub readonly steps: Int = 0,
  tries: Int = 0,
  pub dry_reviews: Int = 0,
}

pub fn Wedge.new(x: F64) -> Wedge { Wedge { tapped_x: x, x } }

// Whether the latest review found sand running through it.
pub fn Wedge.is_running(self) -> Bool { @dry_reviews == 0 }

// Bubbles may cling too hard to part, or have sand jammed behind them. The wedge then tries each
// other place that's near the tap, from the nearest outward.
pub fn Wedge.age(edit self, bodies: [Body]) {
  @steps += 1
  if @steps % steps_per_try != 0 or @is_open(bodies) { return }
  @tries += 1
  near = places_between(bodies)
    .filter(x => (x - @tapped_x).abs() <= farthest_try)
    .sorted_by(x => (x - @tapped_x).abs())
  if not near.is_empty() { @x = near[@tries % near.size] }
}

// A lane that has been carried off, or that would only open some way off, starts again. One that's
// only a little astray is given time to be drawn back.
pub fn Wedge.return_if_astray(edit self) {
  allowed = if @steps % steps_between_returns == 0 { leeway } else { 2.0 * leeway }
  if (@x - @tapped_x).abs() > allowed { (@x, @tries) = (@tapped_x, 0) }
}

// A place between each two bubbles, and between each wall and the bubble that's next to it.
fn places_between(bodies: [Body]) -> List<F64> {
  xs = ([0.0] + bodies.map(body => body.x) + [east_wall]).sorted()
  List.filled_by(xs.size - 1, k => (xs[k] + xs[k + 1]) / 2.0)
}

// Whether sand has a way through, though that may wind between the layers.
pub fn Wedge.is_open(self, bodies: [Body]) -> Bool {
  (west, east) = (bodies.filter(body => body.x < @x), bodies.filter(body => body.x >= @x))
  west.all(one => east.all(other => one.clearance(other) >= narrowest_way))
    and west.all(body => east_wall - body.x - body.radius >= narrowest_way)
    and east.all(body => body.x - body.radius >= narrowest_way)
}

// An anchored lane draws the row along with it, toward the place that was tapped.
pub fn Wedge.drive(edit self, edit bodies: [Body], is_anchored: Bool = false) {
  // This presses a hanging bubble down as well as aside, which frees the sand that's nipped on it.
  for one in 0..bodies.size {
    for other in 0..bodies.size {
      if bodies[one].x < @x <= bodies[other].x { pry(edit bodies, one, other, lane_width) }
    }
  }

  // The lane floats with the row, so that one side can give way if the other is stuck.
  var middle = @middle(bodies)
  if is_anchored {
    middle = within_walls(middle + ((@tapped_x - middle) * 0.05).clamp(-anchor_speed, anchor_speed))
  }

  for edit body in bodies {
    reach = body.radius + lane_width / 2.0
    body.x = if body.x < @x { min(body.x, middle - reach) } else { max(body.x, middle + reach) }
  }

  @x = middle
}

// Halfway between the bubbles or walls that reach in farthest from each side.
fn Wedge.middle(self, bodies: [Body]) -> F64 {
  var west = 0.0, east = east_wall
  for body in bodies {
    if body.x < @x {
      west = max(west, body.x + body.radius)
    } else {
      east = min(east, body.x - body.radius)
    }
  }

  within_walls((west + east) / 2.0)
}

fn within_walls(x: F64) -> F64 { x.clamp(lane_width / 2.0, east_wall - lane_width / 2.0) }

// Where to open a mark's gap. Two streams that are close together draw each other in, and would
// make just one peak, so each is aimed a little away from the other.
pub fn aim_for(mark: F64, marks: [F64]) -> F64 {
  var aim = mark
  for other in marks {
    shift = ((clear_spacing - (mark - other).abs()) / 2.0).clamp(0.0, leeway)
    if other < mark { aim += shift }
    if other > mark { aim -= shift }
  }

  aim.clamp(0.0, east_wall)
}
