// The gap of a live mark. It's kept at the mark for as long as that's live, even if it's dry.
import ../body { Body }
import ./wedge { Wedge, east_wall }

// These keep a peak at its mark. Lengths are in cells, and the speed is in cells for each round.
const leeway = 15.0
const clear_spacing = 110.0
const return_speed = 0.3
const steps_between_returns = 360

pub type MarkGap { pub readonly wedge: Wedge }

pub fn MarkGap.new(x: F64) -> MarkGap { MarkGap { wedge: Wedge(x) } }

// A gap that has been carried off, or that would only open some way off, starts again. One that's
// only a little astray is given time to be drawn back.
pub fn MarkGap.age(edit self, bodies: [Body]) {
  @wedge.age(bodies)
  allowed = if @wedge.steps % steps_between_returns == 0 { leeway } else { 2.0 * leeway }
  if (@wedge.x - @wedge.goal_x).abs() > allowed { @wedge.start_again() }
}

// It draws the row along with it, toward the mark.
pub fn MarkGap.hold_open(edit self, edit bodies: [Body]) {
  @wedge.pry_sides(edit bodies)
  middle = @wedge.middle(bodies)
  pull = ((@wedge.goal_x - middle) * 0.05).clamp(-return_speed, return_speed)
  @wedge.move_to(middle + pull, edit bodies)
}

// Where to open a mark's gap. Two streams that are close together draw each other in, and would
// make just one peak, so each is aimed a little away from the other.
pub fn aim_for(mark: F64, marks: [F64]) -> F64 {
  var aim = mark
  for other in marks {
    shift = ((clear_spacing - (mark - other).abs()) / 2.0).clamp(0.0, leeway)
    if other < mark { aim += shift }
    if other > mark { aim -= shift }
  }

  aim.clamp(0.0, east_wall)
}
