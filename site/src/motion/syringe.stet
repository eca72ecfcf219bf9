// Adds air or takes it out, a bubble at a time. More air leaves room for fewer gaps, and less
// leaves holes in the row.
import ../rules/bubble { Bubble, Column, Row, usual_radius }
import ../rules/grid { width }
import ../rules/tank { Tank }
import ./body { Body }
import ./contact { joints_of }
import ./gravity { Gravity }
import ./line { Line }

pub const fewest_bubbles = 22
pub const usual_bubbles = 30
pub const most_bubbles = 36
pub type BubbleCount = Int where fewest_bubbles <= it <= most_bubbles

// The largest bubble fills in under 30 steps, unless sand is shut in against it.
const most_swelling_steps = 45

// A new bubble is kept this many cells from the others, so that no sand is shut in between them.
const elbow_room = 10.0

// Only the newest bubble is ever changed, and it's filled before the next is begun, so the same
// count always means the same amount of air. One that won't fill is drawn out, and blown again.
pub fn adjust_air(
  edit bodies: List<Body>,
  edit tank: Tank,
  wanted: BubbleCount,
  line: Line,
  gravity: Gravity,
) {
  claim bodies.size - tank.bubbles.size == (old bodies).size - (old tank.bubbles).size

  newest = bodies.size - 1
  if bubble_to_draw(bodies, wanted) == newest {
    bodies[newest].full_radius = 0.0
    if tank.bubbles[newest].radius <= 2 and tank.draw_out(newest) { bodies.truncate(newest) }

    return
  }

  bodies[newest].full_radius = F64(usual_radius(newest))
  is_full = tank.bubbles[newest].radius == usual_radius(newest)
  bodies[newest].swelling_steps = if is_full { 0 } else { bodies[newest].swelling_steps + 1 }
  if bodies.size < wanted and is_full { blow(edit bodies, edit tank, line, gravity) }
}

pub fn bubble_to_draw(bodies: [Body], wanted: BubbleCount) -> Int? {
  newest = bodies.size - 1
  if bodies.size > wanted or bodies[newest].swelling_steps > most_swelling_steps {
    newest
  } else {
    none
  }
}

// A new bubble is filled in open water, under the row's widest opening that has room for it.
fn blow(edit bodies: List<Body>, edit tank: Tank, line: Line, gravity: Gravity) {
  claim bodies.size - tank.bubbles.size == (old bodies).size - (old tank.bubbles).size

  joints = joints_of(bodies).sorted_by(joint => -opening(bodies[joint.west], bodies[joint.east]))
  for depth in [60.0, 40.0, 25.0] {
    for joint in joints {
      x = (bodies[joint.west].x + bodies[joint.east].x) / 2.0
      y = Row.of((line.y_at(x) + gravity.y * depth).to_int_clamped()) else continue
      full = Bubble { x: x.to_int_clamped(0, width - 1), y, radius: usual_radius(bodies.size) }
      if has_room(full, bodies, tank) and tank.blow_in(Bubble { ..full, radius: 1 }) {
        bodies.push(Body { ..Body.of(full), radius: 1.0 })
        return
      }
    }
  }
}

// This is measured along the row, so a bubble that's rising toward an opening already fills it.
fn opening(west: Body, east: Body) -> F64 { east.x - east.radius - west.x - west.radius }

// A swelling bubble can push falling grains aside, so its place only has to be mostly water.
fn has_room(bubble: Bubble, bodies: [Body], tank: Tank) -> Bool {
  if bodies.any(other => other.clearance(Body.of(bubble)) < elbow_room) { return false }
  var water = 0
  for y in bubble.y - bubble.radius..=bubble.y + bubble.radius {
    for x in bubble.x - bubble.radius..=bubble.x + bubble.radius {
      water += Int(tank.at(x, y) == :water)
    }
  }

  water * 5 >= (2 * bubble.radius + 1).pow(2) * 4
}
