// The owner's fingertip, which nudges bubbles and stirs the water.
import ../rules/push { Spot, fingertip_radius }
import ./body { Body }
import ./current { Current, Velocity }
import ./line { nearest_cell }

const top_speed = 4.0

// It glides toward its goal, so that it can't jump over a bubble. Places are in cells.
pub data Hand {
  x: F64,
  y: F64,
  goal_x: F64,
  goal_y: F64,
  velocity: Velocity = Velocity { x: 0.0, y: 0.0 },
}

pub fn Hand.new(x: F64, y: F64) -> Hand { Hand { x, y, goal_x: x, goal_y: y } }

pub fn Hand.glide(edit self) {
  @velocity = Velocity { x: speed_to(@goal_x - @x), y: speed_to(@goal_y - @y) }
  (@x, @y) = (@x + @velocity.x, @y + @velocity.y)
}

fn speed_to(distance: F64) -> F64 { (distance * 0.25).clamp(-top_speed, top_speed) }

pub fn Hand.stir(self, edit current: Current) {
  force = Velocity { x: @velocity.x * 0.04, y: @velocity.y * 0.04 }
  for (dx, dy) in [(-6.0, -6.0), (6.0, -6.0), (-6.0, 6.0), (6.0, 6.0)] {
    current.push(@x + dx, @y + dy, force)
  }
}

// Moves a bubble out from under the fingertip.
pub fn Hand.nudge(self, edit body: Body) {
  distance = body.distance_to(@x, @y)
  overlap = body.radius + F64(fingertip_radius) - distance
  if overlap <= 0.0 { return }
  share = min(overlap * 0.4, 1.5) / max(distance, 0.5)
  body.x += (body.x - @x) * share
  body.y += (body.y - @y) * share
}

// The cell that it's over.
pub fn Hand.spot(self) -> Spot { Spot { x: nearest_cell(@x), y: nearest_cell(@y) } }
