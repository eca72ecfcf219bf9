// The row of bubbles. They float up as one raft until the sand holds them down, cling to their
// neighbors, and are wedged apart here and there by the load.
import ../rules/bubble { Bubble }
import ../rules/push { Sources }
import ../rules/tank { Tank }
import ./body { Body }
import ./contact { draw_together, hold, joints_of, jostle, keep_inside, strained_bonds }
import ./dice { Dice }
import ./gaps { is_on_row, open_weakest_joint, review_gaps }
import ./gaps/mark_gap { MarkGap, aim_for }
import ./gaps/tap_gap { TapGap }
import ./gravity { Gravity }
import ./hand { Hand }
import ./line { Line }
import ./seams { seams_of }
import ./shove { Effort }
import ./syringe { BubbleCount, adjust_air, bubble_to_draw }

// Lengths are in cells, and speeds are in cells for each step.
const rise_speed = 1.1
const greatest_lag = 4.0

// A push travels one bubble along the row in each round.
const rounds_per_step = 3
const steps_between_reviews = 20

// `bodies` is in the same order as the tank's bubbles, and `by_taps` has the oldest gap first.
pub type Raft {
  pub readonly bodies: List<Body>,
  pub readonly line: Line,
  by_taps: List<TapGap> = [],
  pub readonly by_marks: List<MarkGap> = [],
  dice: Dice,
  steps: Int = 0,
}

pub fn Raft.new(bubbles: [Bubble], level: Int, seed: u32) -> Raft {
  Raft { bodies: bubbles.map(Body.of), line: Line { level: F64(level) }, dice: Dice(seed) }
}

// `is_held` says that the sand has stopped short of the end of its fall.
pub fn Raft.step(edit self, edit tank: Tank, gravity: Gravity, hand: Hand?, is_held: Bool = false) {
  claim @bodies.size == (old @bodies).size and tank.bubbles.size == (old tank.bubbles).size
  claim @by_marks.size == (old @by_marks).size
  claim before open_weakest_joint(_, _, _, _, _) { (old @by_marks).is_empty() }

  @steps += 1
  for edit gap in @by_taps { gap.age(@bodies) }
  for edit gap in @by_marks { gap.age(@bodies) }
  if @steps % steps_between_reviews == 0 {
    review_gaps(edit @bodies, edit @by_taps, @by_marks, tank, is_held, edit @dice)
  }

  @float(gravity)
  joints = joints_of(@bodies)
  bonds = strained_bonds(@bodies, tank)
  seams = if @by_marks.is_empty() {
    []
  } else {
    seams_of(@bodies, @by_marks.map(gap => gap.wedge.x) + @by_taps.map(gap => gap.wedge.x))
  }

  // Bubbles try harder to get through the sand while there's a leak to mend.
  effort = if seams.any(seam => seam.is_open(tank.bubbles)) { Effort.dig } else { Effort.push }
  for _ in 0..rounds_per_step {
    @line_up(gravity)
    if hand is some(fingertip) {
      for edit body in @bodies { fingertip.nudge(edit body) }
    }

    jostle(edit @bodies)
    for joint in joints { hold(edit @bodies, joint) }
    for seam in seams { seam.close(edit @bodies) }
    for (one, other) in bonds { draw_together(edit @bodies, one, other) }
    for edit gap in @by_taps { gap.hold_open(edit @bodies) }
    for edit gap in @by_marks { gap.hold_open(edit @bodies) }
    keep_inside(edit @bodies)
  }

  for which, edit body in @bodies {
    body.age()
    body.lead(which, edit tank, effort)
  }
}

pub fn Raft.adjust_air(edit self, edit tank: Tank, wanted: BubbleCount, gravity: Gravity) {
  adjust_air(edit @bodies, edit tank, wanted, @line, gravity)
}

// Keeps a gap at each of these places, and lets go of any that the sand opened by itself.
pub fn Raft.pour_at(edit self, marks: [F64]) {
  claim @by_marks.size == marks.size
  claim if not marks.is_empty() {
    every body in @bodies { body.gap_steps == 0 }
  }

  @by_marks = marks
    .map(x => aim_for(x, marks))
    .map(x => @by_marks.first_where(gap => gap.wedge.goal_x == x) else MarkGap(x))
  if marks.is_empty() { return }
  for edit body in @bodies { body.gap_steps = 0 }
}

pub fn Raft.open_gap_near(edit self, x: F64, y: F64) {
  if is_on_row(x, y, @bodies, @line) { @by_taps.push(TapGap(x)) }
}

// What may push on the bubbles, while this many are wanted.
pub fn Raft.sources(self, hand: Hand?, wanted: BubbleCount) -> Sources {
  Sources { fingertip: hand?.spot(), sucked: bubble_to_draw(@bodies, wanted), row: @line.ends() }
}

// The raft rises until about a tenth of its top layer is held back. In a tilted frame, it also
// turns part of the way toward level.
fn Raft.float(edit self, gravity: Gravity) {
  downward = if gravity.y > 0.0 { 1.0 } else { -1.0 }
  front = @bodies.filter(body => not body.is_tucked_under(@bodies, downward))
  allowed_lag = max(lag_of(front, @line, downward), greatest_lag)
  @line.slope += (gravity.x * gravity.y * -0.25 - @line.slope) * 0.02
  lag = lag_of(front, @line, downward)

  // If the rising end is held back, the line turns about that end, and doesn't leave it behind.
  sinking = max(lag - allowed_lag, 0.0)
  rising = (greatest_lag - lag).clamp(0.0, gravity.y.abs() * rise_speed)
  @line.level += (sinking - rising) * downward
}

// How far the deepest tenth of these bubbles trail the line.
fn lag_of(bodies: [Body], line: Line, downward: F64) -> F64 {
  lags = bodies.map(body => (body.y - line.y_at(body.x)) * downward).sorted()
  lags[lags.size * 9 / 10]
}

// Draws each bubble toward the raft's line, and a little toward the frame's higher end.
fn Raft.line_up(edit self, gravity: Gravity) {
  for edit body in @bodies {
    if body.swelling_steps > 0 { continue }  // It's still on the syringe.
    body.y += ((@line.y_at(body.x) - body.y) * 0.2).clamp(-0.7, 0.7)
    body.x -= gravity.x * 0.02
  }
}
