// The gap that the sand opens by itself, where its load parts two neighbors.
import ../../rules/bubble { Bubble, cling }
import ../../rules/load { weight_on }
import ../../rules/tank { Tank }
import ../body { Body }
import ../contact { Joint, joints_of }
import ../dice { Dice }
import ./stream { Stream, is_pouring }

pub const longest_gap_steps = 14_000
const relief_reach = 70.0

// Each bubble has one on its east side, which is shut unless it has steps left. `width` is how wide
// it would be if the rest of the row didn't push back.
pub type SandGap {
  pub readonly steps_left: Int = 0,
  pub readonly width: F64 = 0.0,
  stream: Stream = Stream(),
}

pub fn SandGap.new() -> SandGap { SandGap {} }

pub fn SandGap.is_open(self) -> Bool { @steps_left > 0 }

pub fn SandGap.close(edit self) { @steps_left = 0 }

pub fn SandGap.age(edit self) { @steps_left = max(@steps_left - 1, 0) }

// Looks for its stream, beside the bubble on its west.
pub fn SandGap.review(edit self, west: Bubble, tank: Tank) {
  is_dry = @is_open() and not is_pouring(west.x, west.x + west.radius + 16, west.y, tank)
  @stream.review(is_dry)
  if @stream.has_ended() { @close() }
}

// Opens a gap where the load most outweighs the cling, away from the places that are `open`
// already. But that joint may be in a knot that can't open. So once the sand `is_held`, every joint
// whose load beats its cling has the same chance.
pub fn open_weakest_joint(
  edit gaps: [SandGap],
  open: [F64],
  bodies: [Body],
  tank: Tank,
  is_held: Bool,
  edit dice: Dice,
) {
  joints = joints_of(bodies)
  excesses = joints.map(joint => excess_load(joint, tank))

  // No two films are quite alike, so the most heavily loaded isn't always the first to give.
  var weakest: Int? = none, greatest_strain = 0.0
  for k, joint in joints {
    excess = if is_held { min(excesses[k], 1) } else { excesses[k] }
    strain = F64(excess) * dice.between(0.5, 1.0) * seclusion(bodies[joint.west], open)
    if strain > greatest_strain { (weakest, greatest_strain) = (k, strain) }
  }

  // A heavier load keeps a gap open for longer.
  if weakest is some(k) {
    steps = F64(min(excesses[k], longest_gap_steps)) * dice.between(0.6, 1.0)
    edit gap = gaps[joints[k].west]
    gap.steps_left = 60 + steps.to_int_clamped()
    gap.width = 4.2 + dice.roll().powi(2) * 4.5
  }
}

// A gap eases the strain on the row near it. This runs from 0.0 at a gap to 1.0 far from any.
fn seclusion(body: Body, open: [F64]) -> F64 {
  min((open.map(x => (x - body.x).abs()).min() else relief_reach) / relief_reach, 1.0)
}

fn excess_load(joint: Joint, tank: Tank) -> Int {
  (west, east) = (tank.bubbles[joint.west], tank.bubbles[joint.east])
  weight_on(west, east, tank.cells, tank.down) - cling(west, east)
}
