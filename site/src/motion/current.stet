// The water's currents. Falling sand drags water down with it, and just as much has to rise
// somewhere else, so each stream has a slow eddy on either side.
//
// They're worked out on a coarse mesh. `spin` is how fast the water turns at each node. `flow` is
// the stream function: water runs along its contours, and so never piles up or thins out.
import ../rules/grid { Direction, height, width }
import ../rules/tank { Tank }

const spacing = 12
const columns = width / spacing + 1
const rows = height / spacing + 1

// The panes are close together, and rub this share of the spin away at each step.
const friction = 0.012
const warmth = 0.0034
const fastest = 1.6

pub data Velocity { x: F64, y: F64 }

pub fn Velocity.is_rising(self, down: Direction) -> Bool {
  claim result
    == ((down.dx > 0 and @x < 0.0)
      or (down.dx < 0 and @x > 0.0)
      or (down.dy > 0 and @y < 0.0)
      or (down.dy < 0 and @y > 0.0))

  match down {
    :south => @y < 0.0
    :west => @x > 0.0
    :north => @y > 0.0
    :east => @x < 0.0
  }
}

pub type Current { spin: List<F64>, flow: List<F64>, seconds: F64 = 0.0 }

pub fn Current.new() -> Current {
  Current { spin: List.filled(columns * rows, 0.0), flow: List.filled(columns * rows, 0.0) }
}

// The water's velocity at a place in the tank, in cells for each step.
pub fn Current.at(self, x: F64, y: F64) -> Velocity {
  (across, down) = (x / F64(spacing), y / F64(spacing))
  Velocity {
    x: (sample(@flow, across, down + 0.5) - sample(@flow, across, down - 0.5)).clamp(
      -fastest,
      fastest,
    ),
    y: (sample(@flow, across - 0.5, down) - sample(@flow, across + 0.5, down)).clamp(
      -fastest,
      fastest,
    ),
  }
}

// A push makes the water turn one way on its left, and the other way on its right.
pub fn Current.push(edit self, x: F64, y: F64, force: Velocity) {
  // Nothing that's outside the glass moves the water.
  claim if x < 0.0 or x > F64(width) or y < 0.0 or y > F64(height) { identical(self, old self) }

  if not (0.0 <= x < F64(width) and 0.0 <= y < F64(height)) { return }
  column = (x / F64(spacing)).to_int_clamped(0, columns - 2)
  row = (y / F64(spacing)).to_int_clamped(0, rows - 2)
  at = row * columns + column
  @spin[at] += force.y - force.x
  @spin[at + 1] -= force.y + force.x
  @spin[at + columns] += force.y + force.x
  @spin[at + columns + 1] += force.x - force.y
}

pub fn Current.step(edit self, tank: Tank, seconds: F64) {
  @seconds = seconds
  @spin = List.filled_by(columns * rows, at => @carried_spin(at % columns, at / columns))
  is_open = List.filled_by(columns * rows, at => is_open_water(tank, at % columns, at / columns))
  for _ in 0..4 { @relax(is_open) }
}

// The spin that the water brings to a node, from just upstream of it.
fn Current.carried_spin(self, column: Int, row: Int) -> F64 {
  velocity = @at(F64(column * spacing), F64(row * spacing))
  upstream =
    sample(@spin, F64(column) - velocity.x / F64(spacing), F64(row) - velocity.y / F64(spacing))
  upstream * (1.0 - friction) + convection(F64(column), F64(row), @seconds)
}

// The lamp behind the frame warms the water, which turns over in broad and slowly shifting rolls.
fn convection(across: F64, down: F64, seconds: F64) -> F64 {
  (down * 0.36 + seconds * 0.21 + (across * 0.17 - seconds * 0.13).sin() * 2.2).sin() * warmth
}

// Water flows around heaps and bubbles, but through a stream of loose grains.
fn is_open_water(tank: Tank, column: Int, row: Int) -> Bool {
  (x, y) = (column * spacing, row * spacing)
  0 < x < width
    and 0 < y < height
    and (tank.at(x, y) == :water
      or tank.at(x - 3, y + 1) == :water
      or tank.at(x + 3, y - 1) == :water)
}

// Brings the flow closer to the one that has this spin. It starts from the last step's, which is
// close.
fn Current.relax(edit self, is_open: [Bool]) {
  for at, is_water in is_open {
    if not is_water {
      (@flow[at], @spin[at]) = (0.0, 0.0)
      continue
    }

    around = @flow[at - 1] + @flow[at + 1] + @flow[at - columns] + @flow[at + columns]
    @flow[at] += ((around + @spin[at]) / 4.0 - @flow[at]) * 1.5
  }
}

// Blends the four nodes around a place, which is measured in nodes.
fn sample(field: [F64], across: F64, down: F64) -> F64 {
  (column, row) = (across.to_int_clamped(0, columns - 2), down.to_int_clamped(0, rows - 2))
  (right, lower) = ((across - F64(column)).clamp(0.0, 1.0), (down - F64(row)).clamp(0.0, 1.0))
  at = row * columns + column
  above = field[at] + (field[at + 1] - field[at]) * right
  below = field[at + columns] + (field[at + columns + 1] - field[at + columns]) * right
  above + (below - above) * lower
}
