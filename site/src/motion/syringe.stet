// Adds air or takes it out, a bubble at a time. More air leaves room for fewer gaps, and less
// leaves holes in the row.
import ../rules/bubble { Bubble, Column, Row, usual_radius }
import ../rules/grid { width }
import ../rules/load { Pressure }
import ../rules/tank { Tank }
import ./body { Body }
import ./gaps { joints_of }
import ./gravity { Gravity }
import ./line { Line }

pub const fewest_bubbles = 22
pub const usual_bubbles = 30
pub const most_bubbles = 36
pub type BubbleCount = Int where fewest_bubbles <= it <= most_bubbles

// The syringe's suction is a greater load than any two bubbles can bear.
pub const suction = 1000

// Only the newest bubble is ever changed, so the same count always means the same amount of air.
pub fn adjust_air(
  edit bodies: List<Body>,
  edit tank: Tank,
  wanted: BubbleCount,
  line: Line,
  gravity: Gravity,
) {
  newest = bodies.size - 1
  if bodies.size > wanted {
    bodies[newest].full_radius = 0.0
    if tank.bubbles[newest].radius <= 2
        and tank.draw_out(newest, Pressure { down: gravity.down, push: suction }) {
      bodies.truncate(newest)
    }

    return
  }

  bodies[newest].full_radius = F64(usual_radius(newest))
  if bodies.size < wanted and tank.bubbles[newest].radius >= 6 {
    blow(edit bodies, edit tank, line, gravity)
  }
}

// A new bubble starts in open water under the row's widest opening, and swells as it rises.
fn blow(edit bodies: List<Body>, edit tank: Tank, line: Line, gravity: Gravity) {
  widest =
    joints_of(bodies).max_by(joint => bodies[joint.west].clearance(bodies[joint.east])) else return
  x = (bodies[widest.west].x + bodies[widest.east].x) / 2.0
  for depth in [60.0, 40.0, 25.0, 12.0] {
    y = Row.of((line.y_at(x) + gravity.y * depth).to_int_clamped()) else continue
    bubble = Bubble { x: x.to_int_clamped(0, width - 1), y, radius: 1 }
    if tank.blow_in(bubble) {
      bodies.push(Body { ..Body.of(bubble), full_radius: F64(usual_radius(bodies.size)) })
      return
    }
  }
}
