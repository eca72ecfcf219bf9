// Chooses where the sand breaks through the row. Any two bubbles could part under a deep load, but
// each gap squeezes the rest of the row tighter, so only a few are open at once.
import ../rules/bubble { cling }
import ../rules/grid { width }
import ../rules/load { weight_on }
import ../rules/tank { Tank }
import ./body { Body }
import ./contact { Joint, joints_of }
import ./dice { Dice }
import ./line { Line, nearest_cell }
import ./wedge { Wedge }

const longest_gap_steps = 14_000
const hand_reach = 16.0
const most_dry_reviews = 8
const relief_reach = 70.0

// A tap's gap outlasts any that the sand opens by itself. For its first five seconds, not even
// another tap takes its place.
const wedge_steps = longest_gap_steps + 600
const sheltered_steps = 300

// `spouts` are the gaps of the live marks. They have their places first, and no review closes one.
pub fn review_gaps(
  edit bodies: [Body],
  edit wedges: List<Wedge>,
  spouts: [Wedge],
  tank: Tank,
  is_held: Bool,
  edit dice: Dice,
) {
  close_dry_gaps(edit bodies, tank)
  drop_spent_wedges(edit wedges, bodies, tank)
  merge_gaps(edit bodies, edit wedges, spouts)
  close_extra_gap(edit bodies, edit wedges, most_gaps(bodies.size) - spouts.size)
  if spouts.is_empty() {
    open_weakest_joint(edit bodies, wedges, tank, is_held, edit dice)
  }
}

// Only the stream keeps a gap wedged, so it closes soon after that has run out or clogged.
fn close_dry_gaps(edit bodies: [Body], tank: Tank) {
  for joint in joints_of(bodies) {
    edit west = bodies[joint.west]
    bubble = tank.bubbles[joint.west]
    is_dry =
      west.gap_steps > 0 and not is_pouring(bubble.x, bubble.x + bubble.radius + 16, bubble.y, tank)
    west.dry_reviews = if is_dry { west.dry_reviews + 1 } else { 0 }
    if west.dry_reviews > most_dry_reviews { west.gap_steps = 0 }
  }
}

fn drop_spent_wedges(edit wedges: List<Wedge>, bodies: [Body], tank: Tank) {
  for edit wedge in wedges {
    x = nearest_cell(wedge.x)
    is_running = wedge.is_open(bodies)
      and tank.bubbles.min_by(bubble => (bubble.x - x).abs()) is some(lip)
      and is_pouring(x - 13, x + 13, lip.y, tank)
    wedge.dry_reviews = if is_running { 0 } else { wedge.dry_reviews + 1 }
  }

  wedges.retain(wedge => wedge.dry_reviews <= most_dry_reviews and wedge.steps < wedge_steps)
}

// A tap on a stream takes that gap over, so that it isn't counted twice. But a mark keeps its own.
fn merge_gaps(edit bodies: [Body], edit wedges: List<Wedge>, spouts: [Wedge]) {
  wedges.retain(wedge => spouts.all(spout => (spout.x - wedge.x).abs() > 1.0))
  for wedge in wedges.filter(it => it.is_running()) {
    wedges.retain(other => other.steps <= wedge.steps or (other.x - wedge.x).abs() > 1.0)
    for joint in joints_of(bodies) {
      if bodies[joint.west].x < wedge.x < bodies[joint.east].x { bodies[joint.west].gap_steps = 0 }
    }
  }
}

// If the row has room for another gap, this opens one where the load most outweighs the cling.
// But that joint may be in a knot that can't open. So once the sand `is_held`, every joint whose
// load beats its cling has the same chance.
pub fn open_weakest_joint(
  edit bodies: [Body],
  wedges: [Wedge],
  tank: Tank,
  is_held: Bool,
  edit dice: Dice,
) {
  open = bodies.filter(body => body.gap_steps > 0).map(body => body.x) + wedges.map(it => it.x)
  if open.size >= most_gaps(bodies.size) { return }
  joints = joints_of(bodies)
  excesses = joints.map(joint => excess_load(joint, tank))

  // No two films are quite alike, so the most heavily loaded isn't always the first to give.
  var weakest: Int? = none, greatest_strain = 0.0
  for k, joint in joints {
    excess = if is_held { min(excesses[k], 1) } else { excesses[k] }
    strain = F64(excess) * dice.between(0.5, 1.0) * seclusion(bodies[joint.west], open)
    if strain > greatest_strain { (weakest, greatest_strain) = (k, strain) }
  }

  // A heavier load wedges a gap open for longer.
  if weakest is some(k) {
    steps = F64(min(excesses[k], longest_gap_steps)) * dice.between(0.6, 1.0)
    edit body = bodies[joints[k].west]
    body.gap_steps = 60 + steps.to_int_clamped()
    body.gap_width = 4.2 + dice.roll().powi(2) * 4.5
  }
}

// Whether a place is near a bubble, or near the row's line, which bubbles may have sagged from.
pub fn is_on_row(x: F64, y: F64, bodies: [Body], line: Line) -> Bool {
  bodies.any(body => body.distance_to(x, y) - body.radius <= hand_reach)
    or (0.0 <= x <= F64(width) and (y - line.y_at(x)).abs() <= hand_reach)
}

// The more bubbles are squeezed into the row, the fewer gaps it has room for.
pub table most_gaps(bubbles: Size) -> Int {
  0..=30  => 4
  31..=32 => 3
  33..=34 => 2
  else    => 1
}

// Closes the gap that has the least time left. A wedge only counts while sand is running through
// it, so a tap that starts nothing stops nothing.
fn close_extra_gap(edit bodies: [Body], edit wedges: List<Wedge>, room: Int) {
  open = List.filled_by(bodies.size, k => k).filter(k => bodies[k].gap_steps > 0)
  if open.size + wedges.count(wedge => wedge.is_running()) <= room { return }
  oldest = open.min_by(k => bodies[k].gap_steps)
  steps_left = oldest.map(k => bodies[k].gap_steps) else wedge_steps - sheltered_steps
  if wedges.first() is some(wedge) and wedge_steps - wedge.steps < steps_left {
    wedges.remove(0)
  } else if oldest is some(k) {
    bodies[k].gap_steps = 0
  }
}

// A gap eases the strain on the row near it. This runs from 0.0 at a gap to 1.0 far from any.
fn seclusion(body: Body, open: [F64]) -> F64 {
  min((open.map(x => (x - body.x).abs()).min() else relief_reach) / relief_reach, 1.0)
}

// Whether more than a trickle of sand is sinking between two columns, just under a bubble whose
// middle is at this level. Sand that's caught there, on other bubbles, doesn't count.
fn is_pouring(west: Int, east: Int, level: Int, tank: Tank) -> Bool {
  down = tank.down
  var grains = 0
  for depth in 16..30 {
    for x in west..east {
      y = level + depth * down.dy
      grains += Int(tank.at(x, y) is :grain(_) and tank.at(x + down.dx, y + down.dy) == :water)
    }
  }

  grains >= 3
}

fn excess_load(joint: Joint, tank: Tank) -> Int {
  (west, east) = (tank.bubbles[joint.west], tank.bubbles[joint.east])
  weight_on(west, east, tank.cells, tank.down) - cling(west, east)
}
