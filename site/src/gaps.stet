// Chooses where the sand breaks through the row. Any two bubbles could part under a deep load, but
// each gap squeezes the rest of the row tighter, so only a few are open at once.
import ./body { Body }
import ./bubble { cling }
import ./dice { Dice }
import ./grid { Direction }
import ./load { Pressure, load_on }
import ./tank { Tank }

pub const most_gaps = 4

// The places of two bubbles that are next to each other in the row.
pub data Joint { west: Int, east: Int }

pub fn joints_of(bodies: [Body]) -> List<Joint> {
  order = List.filled_by(bodies.size, k => k).sorted_by(k => bodies[k].x)
  List.filled_by(max(order.size - 1, 0), k => Joint { west: order[k], east: order[k + 1] })
}

// Lets the gaps close that have run dry, and opens one where the load most outweighs the cling.
pub fn review_gaps(edit bodies: [Body], tank: Tank, down: Direction, edit dice: Dice) {
  var open_count = 0, weakest: Joint? = none, greatest_excess = 0.0
  for joint in joints_of(bodies) {
    excess = excess_load(joint, tank, down)
    if excess <= 0 { bodies[joint.west].gap_steps = 0 }
    if bodies[joint.west].gap_steps > 0 {
      open_count += 1
      continue
    }

    // No two films are quite alike, so the most heavily loaded isn't always the first to give.
    felt = F64(excess) * dice.between(0.6, 1.0)
    if felt > greatest_excess { (weakest, greatest_excess) = (joint, felt) }
  }

  if open_count < most_gaps and weakest is some(joint) {
    bodies[joint.west].gap_steps = dice.between(2400.0, 9000.0).to_int_clamped()
  }
}

fn excess_load(joint: Joint, tank: Tank, down: Direction) -> Int {
  (west, east) = (tank.bubbles[joint.west], tank.bubbles[joint.east])
  load_on(west, east, tank.cells, Pressure { down }) - cling(west, east)
}
