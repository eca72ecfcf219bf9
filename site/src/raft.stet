// The row of bubbles. They float up as one raft until the sand holds them down, cling to their
// neighbors, and are wedged apart here and there by the load.
import ./body { Body }
import ./bubble { Bubble }
import ./dice { Dice }
import ./gaps { Joint, joints_of, review_gaps }
import ./gravity { Gravity }
import ./grid { height, width }
import ./load { Pressure }
import ./tank { Tank }

const middle = F64(width) / 2.0

// Lengths are in cells, and speeds are in cells for each step.
const rise_speed = 1.1
const resting_overlap = 2.0
const wedged_gap = 5.1
const cling_reach = 6.0
const cling_speed = 0.06
const stiffness = 0.22

// A push travels one bubble along the row in each round.
const rounds_per_step = 3
const steps_between_reviews = 20

// `bodies` is in the same order as the tank's bubbles. They're drawn toward a line that crosses the
// middle of the frame at the height `level`.
pub type Raft {
  pub readonly bodies: List<Body>,
  pub readonly level: F64,
  dice: Dice,
  steps: Int = 0,
}

pub fn Raft.new(bubbles: [Bubble], level: Int, seed: u32) -> Raft {
  Raft { bodies: bubbles.map(Body.of), level: F64(level), dice: Dice(seed) }
}

pub fn Raft.step(edit self, edit tank: Tank, gravity: Gravity) {
  @steps += 1
  if @steps % steps_between_reviews == 0 {
    review_gaps(edit @bodies, tank, gravity.down, edit @dice)
  }

  @float(gravity)
  joints = joints_of(@bodies)
  for _ in 0..rounds_per_step {
    @line_up(gravity)
    @jostle()
    for joint in joints { @hold(joint) }
    @keep_inside()
  }

  for which, edit body in @bodies {
    body.gap_steps = max(body.gap_steps - 1, 0)
    body.lead(which, edit tank, Pressure { down: gravity.down })
  }
}

// The raft rises until about a fifth of its bubbles are held back.
fn Raft.float(edit self, gravity: Gravity) {
  if @bodies.is_empty() { return }
  upright = if gravity.y > 0.0 { 1.0 } else { -1.0 }
  slope = slope_under(gravity)
  depths = @bodies.map(body => (body.y - (body.x - middle) * slope) * upright).sorted()
  held_at = depths[depths.size * 4 / 5]
  @level = max((@level - gravity.y * rise_speed) * upright, held_at - 4.0) * upright
}

// In a tilted frame, the row turns part of the way toward level.
fn slope_under(gravity: Gravity) -> F64 { gravity.x * gravity.y * -0.25 }

// Draws each bubble toward the raft's line, and a little toward the frame's higher end.
fn Raft.line_up(edit self, gravity: Gravity) {
  for edit body in @bodies {
    line = @level + (body.x - middle) * slope_under(gravity)
    body.y += ((line - body.y) * 0.2).clamp(-0.7, 0.7)
    body.x -= gravity.x * 0.02
  }
}

// Bubbles that are squeezed together push each other away.
fn Raft.jostle(edit self) {
  for one in 0..@bodies.size {
    for other in 0..one {
      squeeze = -resting_overlap - @bodies[one].clearance(@bodies[other])
      if squeeze > 0.0 { @spread(one, other, squeeze * stiffness) }
    }
  }
}

// Neighbors are wedged apart if sand is pouring between them, and otherwise drawn together.
fn Raft.hold(edit self, joint: Joint) {
  clearance = @bodies[joint.west].clearance(@bodies[joint.east])
  if @bodies[joint.west].gap_steps > 0 {
    @spread(joint.west, joint.east, (wedged_gap - clearance).clamp(0.0, 6.0) * stiffness)
  } else if -resting_overlap < clearance < cling_reach {
    @spread(joint.west, joint.east, -cling_speed)
  }
}

fn Raft.spread(edit self, one: Int, other: Int, distance: F64) {
  (dx, dy) = (@bodies[other].x - @bodies[one].x, @bodies[other].y - @bodies[one].y)
  share = distance / max((dx * dx + dy * dy).sqrt(), 0.1)
  @bodies[one].x -= dx * share
  @bodies[one].y -= dy * share
  @bodies[other].x += dx * share
  @bodies[other].y += dy * share
}

fn Raft.keep_inside(edit self) {
  for edit body in @bodies {
    margin = max(body.radius - resting_overlap, 0.0)
    body.x = body.x.clamp(margin, F64(width - 1) - margin)
    body.y = body.y.clamp(margin, F64(height - 1) - margin)
  }
}
