// The gap that a tap opens.
import ../../rules/tank { Tank }
import ../body { Body }
import ../line { nearest_cell }
import ./sand_gap { longest_gap_steps }
import ./stream { Stream, is_pouring }
import ./wedge { Wedge }

// It outlasts any that the sand opens by itself. For its first five seconds, not even another tap
// takes its place.
const lasting_steps = longest_gap_steps + 600
const sheltered_steps = 300

pub type TapGap { pub readonly wedge: Wedge, pub readonly stream: Stream = Stream() }

pub fn TapGap.new(x: F64) -> TapGap { TapGap { wedge: Wedge(x) } }

pub fn TapGap.steps_left(self) -> Int { lasting_steps - @wedge.steps }

pub fn TapGap.is_sheltered(self) -> Bool { @wedge.steps <= sheltered_steps }

pub fn TapGap.is_spent(self) -> Bool { @stream.has_ended() or @steps_left() <= 0 }

pub fn TapGap.age(edit self, bodies: [Body]) { @wedge.age(bodies) }

// Looks for its stream, under the nearest bubble.
pub fn TapGap.review(edit self, bodies: [Body], tank: Tank) {
  x = nearest_cell(@wedge.x)
  is_running = @wedge.is_open(bodies)
    and tank.bubbles.min_by(bubble => (bubble.x - x).abs()) is some(lip)
    and is_pouring(x - 13, x + 13, lip.y, tank)
  @stream.review(not is_running)
}

// It floats with the row, so that one side can give way if the other is stuck.
pub fn TapGap.hold_open(edit self, edit bodies: [Body]) {
  @wedge.pry_sides(edit bodies)
  @wedge.move_to(@wedge.middle(bodies), edit bodies)
}
