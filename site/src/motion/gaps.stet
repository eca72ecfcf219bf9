// Chooses where the sand breaks through the row. Any two bubbles could part under a deep load, but
// each gap squeezes the rest of the row tighter, so only a few are open at once.
import ../rules/bubble { cling }
import ../rules/load { weight_on }
import ../rules/tank { Tank }
import ./body { Body }
import ./dice { Dice }

const longest_gap_steps = 14_000
const hand_reach = 16.0
const most_dry_reviews = 8
const relief_reach = 70.0

// The places of two bubbles that are next to each other in the row.
pub data Joint { west: Int, east: Int }

pub fn joints_of(bodies: [Body]) -> List<Joint> {
  order = List.filled_by(bodies.size, k => k).sorted_by(k => bodies[k].x)
  List.filled_by(max(order.size - 1, 0), k => Joint { west: order[k], east: order[k + 1] })
}

pub fn review_gaps(edit bodies: [Body], tank: Tank, is_held: Bool, edit dice: Dice) {
  close_dry_gaps(edit bodies, tank)
  close_extra_gap(edit bodies)
  open_weakest_joint(edit bodies, tank, is_held, edit dice)
}

// Only the stream keeps a gap wedged, so it closes soon after that has run out or clogged.
fn close_dry_gaps(edit bodies: [Body], tank: Tank) {
  for joint in joints_of(bodies) {
    edit west = bodies[joint.west]
    is_dry = west.gap_steps > 0 and not is_pouring(joint, tank)
    west.dry_reviews = if is_dry { west.dry_reviews + 1 } else { 0 }
    if west.dry_reviews > most_dry_reviews { west.gap_steps = 0 }
  }
}

// If the row has room for another gap, this opens one where the load most outweighs the cling.
// But that joint may be in a knot that can't open. So once the sand `is_held`, every joint whose
// load beats its cling has the same chance.
fn open_weakest_joint(edit bodies: [Body], tank: Tank, is_held: Bool, edit dice: Dice) {
  open = bodies.filter(body => body.gap_steps > 0)
  if open.size >= most_gaps(bodies.size) { return }
  joints = joints_of(bodies)
  excesses = joints.map(joint => excess_load(joint, tank))

  // No two films are quite alike, so the most heavily loaded isn't always the first to give.
  var weakest: Int? = none, greatest_strain = 0.0
  for k, joint in joints {
    excess = if is_held { min(excesses[k], 1) } else { excesses[k] }
    strain = F64(excess) * dice.between(0.5, 1.0) * seclusion(bodies[joint.west], open)
    if strain > greatest_strain { (weakest, greatest_strain) = (k, strain) }
  }

  // A heavier load wedges a gap open for longer.
  if weakest is some(k) {
    steps = F64(min(excesses[k], longest_gap_steps)) * dice.between(0.6, 1.0)
    edit body = bodies[joints[k].west]
    body.gap_steps = 60 + steps.to_int_clamped()
    body.gap_width = 4.2 + dice.roll().powi(2) * 4.5
  }
}

// Wedges open the joint that's nearest to a place, if one is near. It takes the place of the gap
// that had the least time left, and outlasts any that the sand opens by itself.
pub fn open_by_hand(edit bodies: [Body], x: F64, y: F64) {
  nearest = joints_of(bodies).min_by(joint => distance_to_joint(joint, bodies, x, y)) else return
  if distance_to_joint(nearest, bodies, x, y) > hand_reach { return }
  (bodies[nearest.west].gap_steps, bodies[nearest.west].gap_width) = (longest_gap_steps + 600, 7.5)

  close_extra_gap(edit bodies)
}

// The more bubbles are squeezed into the row, the fewer gaps it has room for.
table most_gaps(bubbles: Size) -> Int {
  0..=30  => 4
  31..=32 => 3
  33..=34 => 2
  else    => 1
}

fn close_extra_gap(edit bodies: [Body]) {
  open = List.filled_by(bodies.size, k => k).filter(k => bodies[k].gap_steps > 0)
  if open.size > most_gaps(bodies.size) and open.min_by(k => bodies[k].gap_steps) is some(oldest) {
    bodies[oldest].gap_steps = 0
  }
}

fn distance_to_joint(joint: Joint, bodies: [Body], x: F64, y: F64) -> F64 {
  (west, east) = (bodies[joint.west], bodies[joint.east])
  (west.distance_to(x, y) - west.radius + east.distance_to(x, y) - east.radius) / 2.0
}

// A gap eases the strain on the row near it. This runs from 0.0 at a gap to 1.0 far from any.
fn seclusion(body: Body, open: [Body]) -> F64 {
  min((open.map(other => (other.x - body.x).abs()).min() else relief_reach) / relief_reach, 1.0)
}

// Whether more than a trickle of sand is sinking just under a joint. Sand that's caught there, on
// other bubbles, doesn't count.
fn is_pouring(joint: Joint, tank: Tank) -> Bool {
  (west, down) = (tank.bubbles[joint.west], tank.down)
  var grains = 0
  for depth in 16..30 {
    for x in west.x..west.x + west.radius + 16 {
      y = west.y + depth * down.dy
      grains += Int(tank.at(x, y) is :grain(_) and tank.at(x + down.dx, y + down.dy) == :water)
    }
  }

  grains >= 3
}

fn excess_load(joint: Joint, tank: Tank) -> Int {
  (west, east) = (tank.bubbles[joint.west], tank.bubbles[joint.east])
  weight_on(west, east, tank.cells, tank.down) - cling(west, east)
}
