// How the frame stands. It rests either way up, perhaps at a tilt, and swings smoothly between.
import math { pi }

pub const steepest_degrees = 25

// The swing is a spring with just enough damping not to overshoot.
const spring = 0.0036
const damping = 0.12

// Angles are clockwise, and in radians unless they say otherwise.
pub type Pose {
  pub readonly angle: F64 = 0.0,
  pub readonly half_turns: Int = 0,
  pub readonly tilt: F64 = 0.0,
  swing: F64 = 0.0,
}

pub fn Pose.new() -> Pose { Pose {} }

pub fn Pose.turn_over(edit self, is_clockwise: Bool) {
  @half_turns += if is_clockwise { 1 } else { -1 }
}

pub fn Pose.tilt_to(edit self, degrees: Int) {
  @tilt = F64(degrees.clamp(-steepest_degrees, steepest_degrees)) * pi / 180.0
}

// This is how the frame will come to rest, which it may not have done yet.
pub fn Pose.is_upside_down(self) -> Bool { @half_turns % 2 != 0 }

pub fn Pose.step(edit self) {
  @swing += (F64(@half_turns) * pi + @tilt - @angle) * spring - @swing * damping
  @angle += @swing
}
