// Chooses where the sand breaks through the row. Any two bubbles could part under a deep load, but
// each gap squeezes the rest of the row tighter, so only a few are open at once.
import ../rules/bubble { cling }
import ../rules/grid { width }
import ../rules/load { weight_on }
import ../rules/tank { Tank }
import ./body { Body }
import ./contact { Joint, joints_of }
import ./dice { Dice }
import ./gaps/mark_gap { MarkGap }
import ./gaps/stream { is_pouring }
import ./gaps/tap_gap { TapGap }
import ./line { Line }

pub const longest_gap_steps = 14_000
const hand_reach = 16.0
const relief_reach = 70.0

// The marks' gaps have their places first, and no review closes one.
pub fn review_gaps(
  edit bodies: [Body],
  edit by_taps: List<TapGap>,
  by_marks: [MarkGap],
  tank: Tank,
  is_held: Bool,
  edit dice: Dice,
) {
  close_dry_gaps(edit bodies, tank)
  for edit gap in by_taps { gap.review(bodies, tank) }
  by_taps.retain(gap => not gap.is_spent())
  merge_gaps(edit bodies, edit by_taps, by_marks)
  close_extra_gap(edit bodies, edit by_taps, most_gaps(bodies.size) - by_marks.size)
  if by_marks.is_empty() {
    open_weakest_joint(edit bodies, by_taps, tank, is_held, edit dice)
  }
}

fn close_dry_gaps(edit bodies: [Body], tank: Tank) {
  for joint in joints_of(bodies) {
    edit west = bodies[joint.west]
    bubble = tank.bubbles[joint.west]
    is_dry =
      west.gap_steps > 0 and not is_pouring(bubble.x, bubble.x + bubble.radius + 16, bubble.y, tank)
    west.stream.review(is_dry)
    if west.stream.has_ended() { west.gap_steps = 0 }
  }
}

// A tap on a stream takes that gap over, so that it isn't counted twice. But a mark keeps its own.
fn merge_gaps(edit bodies: [Body], edit by_taps: List<TapGap>, by_marks: [MarkGap]) {
  by_taps.retain(tapped => by_marks.all(marked => marked.wedge.is_apart_from(tapped.wedge)))
  for wedge in by_taps.filter(gap => gap.stream.is_running()).map(gap => gap.wedge) {
    by_taps.retain(other => other.wedge.steps <= wedge.steps or other.wedge.is_apart_from(wedge))
    for joint in joints_of(bodies) {
      if bodies[joint.west].x < wedge.x < bodies[joint.east].x { bodies[joint.west].gap_steps = 0 }
    }
  }
}

// If the row has room for another gap, this opens one where the load most outweighs the cling.
// But that joint may be in a knot that can't open. So once the sand `is_held`, every joint whose
// load beats its cling has the same chance.
pub fn open_weakest_joint(
  edit bodies: [Body],
  by_taps: [TapGap],
  tank: Tank,
  is_held: Bool,
  edit dice: Dice,
) {
  open =
    bodies.filter(body => body.gap_steps > 0).map(body => body.x) + by_taps.map(it => it.wedge.x)
  if open.size >= most_gaps(bodies.size) { return }
  joints = joints_of(bodies)
  excesses = joints.map(joint => excess_load(joint, tank))

  // No two films are quite alike, so the most heavily loaded isn't always the first to give.
  var weakest: Int? = none, greatest_strain = 0.0
  for k, joint in joints {
    excess = if is_held { min(excesses[k], 1) } else { excesses[k] }
    strain = F64(excess) * dice.between(0.5, 1.0) * seclusion(bodies[joint.west], open)
    if strain > greatest_strain { (weakest, greatest_strain) = (k, strain) }
  }

  // A heavier load wedges a gap open for longer.
  if weakest is some(k) {
    steps = F64(min(excesses[k], longest_gap_steps)) * dice.between(0.6, 1.0)
    edit body = bodies[joints[k].west]
    body.gap_steps = 60 + steps.to_int_clamped()
    body.gap_width = 4.2 + dice.roll().powi(2) * 4.5
  }
}

// Whether a place is near a bubble, or near the row's line, which bubbles may have sagged from.
pub fn is_on_row(x: F64, y: F64, bodies: [Body], line: Line) -> Bool {
  bodies.any(body => body.distance_to(x, y) - body.radius <= hand_reach)
    or (0.0 <= x <= F64(width) and (y - line.y_at(x)).abs() <= hand_reach)
}

// The more bubbles are squeezed into the row, the fewer gaps it has room for.
pub table most_gaps(bubbles: Size) -> Int {
  0..=30  => 4
  31..=32 => 3
  33..=34 => 2
  else    => 1
}

// Closes the gap that has the least time left. A tap's only counts while sand is running through
// it, so a tap that starts nothing stops nothing.
fn close_extra_gap(edit bodies: [Body], edit by_taps: List<TapGap>, room: Int) {
  open = List.filled_by(bodies.size, k => k).filter(k => bodies[k].gap_steps > 0)
  if open.size + by_taps.count(gap => gap.stream.is_running()) <= room { return }
  is_a_taps_turn = by_taps.first() is some(oldest)
    and not oldest.is_sheltered()
    and open.all(k => oldest.steps_left() < bodies[k].gap_steps)
  if is_a_taps_turn {
    by_taps.remove(0)
  } else if open.min_by(k => bodies[k].gap_steps) is some(k) {
    bodies[k].gap_steps = 0
  }
}

// A gap eases the strain on the row near it. This runs from 0.0 at a gap to 1.0 far from any.
fn seclusion(body: Body, open: [F64]) -> F64 {
  min((open.map(x => (x - body.x).abs()).min() else relief_reach) / relief_reach, 1.0)
}

fn excess_load(joint: Joint, tank: Tank) -> Int {
  (west, east) = (tank.bubbles[joint.west], tank.bubbles[joint.east])
  weight_on(west, east, tank.cells, tank.down) - cling(west, east)
}
