// The smooth motion of one bubble. The tank has the bubble in whole cells and has the last word, so
// a body only ever gets a little ahead of it.
import ../rules/bubble { Bubble, Column, Radius, Row }
import ../rules/tank { Tank }
import ./shove { Effort, make_room }

// A bubble steps once its body is this many cells ahead, and the body can't go beyond the leash.
const lead = 0.6
const leash = 0.9

// A bubble swells or shrinks toward its `full_radius`. `swelling_steps` is how long the syringe has
// been filling it, and is 0 once it's full.
pub data Body { x: F64, y: F64, radius: F64, full_radius: F64, swelling_steps: Int = 0 }

pub fn Body.of(bubble: Bubble) -> Body {
  Body {
    x: F64(bubble.x),
    y: F64(bubble.y),
    radius: F64(bubble.radius),
    full_radius: F64(bubble.radius),
  }
}

pub fn Body.distance_to(self, x: F64, y: F64) -> F64 {
  ((x - @x) * (x - @x) + (y - @y) * (y - @y)).sqrt()
}

// The water between two bubbles, which is negative where they're squeezed together.
pub fn Body.clearance(self, other: Body) -> F64 {
  @distance_to(other.x, other.y) - @radius - other.radius
}

// Whether it's held down by other bubbles, and not by sand: it's either right under one, or nestled
// between two, with at most a seam of sand between. `downward` is 1.0 if y runs down, and -1.0 if
// the frame is upside down.
pub fn Body.is_tucked_under(self, others: [Body], downward: F64) -> Bool {
  above = others.filter(other => (@y - other.y) * downward > 4.0 and @clearance(other) < 4.0)
  above.size >= 2 or above.any(other => (@y - other.y).abs() > (@x - other.x).abs() * 1.5)
}

pub fn Body.swell(edit self) { @radius += (@full_radius - @radius).clamp(-0.4, 0.5) }

// Brings the tank's bubble along, as far as the tank allows.
pub fn Body.lead(edit self, which: Int, edit tank: Tank, effort: Effort) {
  for _ in 0..2 {
    dx = step_to(@x, tank.bubbles[which].x)
    is_jammed = step_by(dx, 0, 0, which, edit tank, effort)

    // One grain that's nipped between two bubbles pins them both, until one of them backs off.
    if effort == :dig and is_jammed { @x = F64(tank.bubbles[which].x - dx) }
    _ = step_by(0, step_to(@y, tank.bubbles[which].y), 0, which, edit tank, effort)
  }

  _ = step_by(0, 0, step_to(@radius, tank.bubbles[which].radius), which, edit tank, effort)
  bubble = tank.bubbles[which]
  (@x, @y, @radius) =
    (on_leash(@x, bubble.x), on_leash(@y, bubble.y), on_leash(@radius, bubble.radius))
}

fn step_to(wanted: F64, actual: Int) -> Int {
  ahead = wanted - F64(actual)
  if ahead > lead { 1 } else if ahead < -lead { -1 } else { 0 }
}

fn on_leash(wanted: F64, actual: Int) -> F64 {
  wanted.clamp(F64(actual) - leash, F64(actual) + leash)
}

// Returns whether sand stopped it.
fn step_by(dx: Int, dy: Int, growth: Int, which: Int, edit tank: Tank, effort: Effort) -> Bool {
  if dx == 0 and dy == 0 and growth == 0 { return false }
  bubble = tank.bubbles[which]
  next = Bubble {
    x: Column.of(bubble.x + dx) else return false,
    y: Row.of(bubble.y + dy) else return false,
    radius: Radius.of(bubble.radius + growth) else return false,
  }

  // There's no use in disturbing the sand for a bubble that its neighbors won't let go.
  if not tank.can_leave(which, next) { return false }
  make_room(edit tank, which, next, effort)
  not tank.reshape(which, next)
}
