// The row of bubbles. They float up as one raft until the sand holds them down, cling to their
// neighbors, and are parted here and there by gaps.
import ../rules/bubble { Bubble }
import ../rules/grid { width }
import ../rules/push { Sources }
import ../rules/tank { Tank }
import ./body { Body }
import ./contact { draw_together, hold, joints_of, jostle, keep_inside, strained_bonds }
import ./gaps { Gaps }
import ./gravity { Gravity }
import ./hand { Hand }
import ./line { Line }
import ./shove { Effort }
import ./syringe { BubbleCount, adjust_air, bubble_to_draw }

// Lengths are in cells, and speeds are in cells for each step.
const rise_speed = 1.1
const greatest_lag = 4.0
const tap_reach = 16.0

// A push travels one bubble along the row in each round.
const rounds_per_step = 3

// `bodies` is in the same order as the tank's bubbles.
pub type Raft { pub readonly bodies: List<Body>, pub readonly line: Line, pub readonly gaps: Gaps }
  claim @gaps.by_sand.size == @bodies.size

pub fn Raft.new(bubbles: [Bubble], level: Int, seed: u32) -> Raft {
  Raft {
    bodies: bubbles.map(Body.of),
    line: Line { level: F64(level) },
    gaps: Gaps(bubbles.size, seed),
  }
}

// `is_held` says that the sand has stopped short of the end of its fall.
pub fn Raft.step(edit self, edit tank: Tank, gravity: Gravity, hand: Hand?, is_held: Bool = false) {
  claim @bodies.size == (old @bodies).size and tank.bubbles.size == (old tank.bubbles).size
  claim @gaps.by_marks.size == (old @gaps.by_marks).size

  @gaps.step(@bodies, tank, is_held)
  @float(gravity)
  joints = joints_of(@bodies)
  bonds = strained_bonds(@bodies, tank)
  seams = @gaps.seams(@bodies)
  for _ in 0..rounds_per_step {
    @line_up(gravity)
    if hand is some(fingertip) {
      for edit body in @bodies { fingertip.nudge(edit body) }
    }

    jostle(edit @bodies)
    for joint in joints { hold(edit @bodies, joint, @gaps.width_at(joint)) }
    for seam in seams { seam.close(edit @bodies) }
    for (one, other) in bonds { draw_together(edit @bodies, one, other) }
    @gaps.hold_wedges_open(edit @bodies)
    keep_inside(edit @bodies)
  }

  // Bubbles try harder to get through the sand while there's a leak to mend.
  effort = if seams.any(seam => seam.is_open(tank.bubbles)) { Effort.dig } else { Effort.push }
  for which, edit body in @bodies {
    body.swell()
    body.lead(which, edit tank, effort)
  }
}

pub fn Raft.adjust_air(edit self, edit tank: Tank, wanted: BubbleCount, gravity: Gravity) {
  adjust_air(edit @bodies, edit tank, wanted, @line, gravity)
  @gaps.fit_to(@bodies.size)
}

pub fn Raft.pour_at(edit self, marks: [F64]) { @gaps.keep_at(marks) }

// A tap opens a gap if it's near a bubble, or near the line, which bubbles may have sagged from.
pub fn Raft.tap(edit self, x: F64, y: F64) {
  is_on_row = @bodies.any(body => body.distance_to(x, y) - body.radius <= tap_reach)
    or (0.0 <= x <= F64(width) and (y - @line.y_at(x)).abs() <= tap_reach)
  if is_on_row { @gaps.tap(x) }
}

// What may push on the bubbles, while this many are wanted.
pub fn Raft.sources(self, hand: Hand?, wanted: BubbleCount) -> Sources {
  Sources { fingertip: hand?.spot(), sucked: bubble_to_draw(@bodies, wanted), row: @line.ends() }
}

// The raft rises until about a tenth of its top layer is held back. In a tilted frame, it also
// turns part of the way toward level.
fn Raft.float(edit self, gravity: Gravity) {
  downward = if gravity.y > 0.0 { 1.0 } else { -1.0 }
  front = @bodies.filter(body => not body.is_tucked_under(@bodies, downward))
  allowed_lag = max(lag_of(front, @line, downward), greatest_lag)
  @line.slope += (gravity.x * gravity.y * -0.25 - @line.slope) * 0.02
  lag = lag_of(front, @line, downward)

  // If the rising end is held back, the line turns about that end, and doesn't leave it behind.
  sinking = max(lag - allowed_lag, 0.0)
  rising = (greatest_lag - lag).clamp(0.0, gravity.y.abs() * rise_speed)
  @line.level += (sinking - rising) * downward
}

// How far the deepest tenth of these bubbles trail the line.
fn lag_of(bodies: [Body], line: Line, downward: F64) -> F64 {
  lags = bodies.map(body => (body.y - line.y_at(body.x)) * downward).sorted()
  lags[lags.size * 9 / 10]
}

// Draws each bubble toward the raft's line, and a little toward the frame's higher end.
fn Raft.line_up(edit self, gravity: Gravity) {
  for edit body in @bodies {
    if body.swelling_steps > 0 { continue }  // It's still on the syringe.
    body.y += ((@line.y_at(body.x) - body.y) * 0.2).clamp(-0.7, 0.7)
    body.x -= gravity.x * 0.02
  }
}
