// How bubbles push and pull on each other, and on the frame.
import ../rules/grid { height, width }
import ../rules/tank { Tank }
import ./body { Body }

// Lengths are in cells, and speeds are in cells for each round.
const resting_overlap = 2.0
const cling_reach = 6.0
const cling_speed = 0.06
const stiffness = 0.22

// The places of two bubbles that are next to each other in the row.
pub data Joint { west: Int, east: Int }

pub fn joints_of(bodies: [Body]) -> List<Joint> {
  order = List.filled_by(bodies.size, k => k).sorted_by(k => bodies[k].x)
  List.filled_by(max(order.size - 1, 0), k => Joint { west: order[k], east: order[k + 1] })
}

// Bubbles that are squeezed together push each other away.
pub fn jostle(edit bodies: [Body]) {
  for one in 0..bodies.size {
    for other in 0..one {
      squeeze = -resting_overlap - bodies[one].clearance(bodies[other])
      if squeeze > 0.0 { spread(edit bodies, one, other, squeeze * stiffness) }
    }
  }
}

// Neighbors are pushed apart if the sand has opened a gap between them, and otherwise they cling.
pub fn hold(edit bodies: [Body], joint: Joint, gap_width: F64?) {
  if gap_width is some(wanted) {
    pry(edit bodies, joint.west, joint.east, wanted)
  } else if -resting_overlap < bodies[joint.west].clearance(bodies[joint.east]) < cling_reach {
    spread(edit bodies, joint.west, joint.east, -cling_speed)
  }
}

// Pushes two bubbles apart if there's less than this much water between them.
pub fn pry(edit bodies: [Body], one: Int, other: Int, gap_width: F64) {
  lack = (gap_width - bodies[one].clearance(bodies[other])).clamp(0.0, 6.0)
  spread(edit bodies, one, other, lack * stiffness)
}

// The pairs that are close to parting, but haven't the load for it. The tank won't let them go, so
// each has to pull the other along, or both would be stuck.
pub fn strained_bonds(bodies: [Body], tank: Tank) -> List<(Int, Int)> {
  var bonds = List<(Int, Int)>()
  for one, bubble in tank.bubbles {
    for other, neighbor in tank.bubbles[..one] {
      is_strained =
        bubble.touches(neighbor) and bodies[one].clearance(bodies[other]) > -resting_overlap
      if is_strained and not tank.can_part(bubble, neighbor) { bonds.push((one, other)) }
    }
  }

  bonds
}

// Brings two bubbles nearer to resting against each other, however far apart they are.
pub fn draw_together(edit bodies: [Body], one: Int, other: Int, top_speed: F64 = F64.infinity()) {
  stretch = bodies[one].clearance(bodies[other]) + resting_overlap
  if stretch > 0.0 {
    spread(edit bodies, one, other, -min(stretch * 0.5, top_speed))
  }
}

fn spread(edit bodies: [Body], one: Int, other: Int, distance: F64) {
  (dx, dy) = (bodies[other].x - bodies[one].x, bodies[other].y - bodies[one].y)
  share = distance / max((dx * dx + dy * dy).sqrt(), 0.1)
  bodies[one].x -= dx * share
  bodies[one].y -= dy * share
  bodies[other].x += dx * share
  bodies[other].y += dy * share
}

pub fn keep_inside(edit bodies: [Body]) {
  for edit body in bodies {
    margin = max(body.radius - resting_overlap, 0.0)
    body.x = body.x.clamp(margin, F64(width - 1) - margin)
    body.y = body.y.clamp(margin, F64(height - 1) - margin)
  }
}
