// The loads on a bubble that aren't sand. Nobody can hand the tank a push. It's told where the
// things are that could push, and it works out whether they do.
import ./bubble { Bubble }
import ./grid { Direction, height, is_inside, width }

pub const fingertip_radius = 7

// A fingertip or the syringe is a greater load than any two bubbles can bear.
const firm_push = 1000

// A bubble may trail the row by this many cells. Any deeper and it strains to get back, which is
// what undoes knots.
const slack = 5
const strain_per_cell = 100

// Anything that's this far out is well clear of the glass.
pub const farthest = 10_000
pub type Coordinate = Int where -farthest <= it <= farthest

pub data Spot { x: Coordinate, y: Coordinate }

// The line that the row floats along, by its y at each end of the frame.
pub data RowLine { west: Coordinate, east: Coordinate }

// `sucked` is the place in the tank's list of the bubble that the syringe is drawing out.
pub data Sources { fingertip: Spot? = none, sucked: Int? = none, row: RowLine? = none }

// Whether there's no more than a cell of water between the fingertip and the bubble.
spec fn is_pressed(bubble: Bubble, sources: Sources) -> Bool {
  tip = sources.fingertip else return false
  reach = bubble.radius + 8
  (tip.x - bubble.x) * (tip.x - bubble.x) + (tip.y - bubble.y) * (tip.y - bubble.y) <= reach * reach
}

// Whether the bubble's middle is at least this many cells under the row, and the frame leaves it
// room to rise that far.
spec fn hangs_by(depth: Int, bubble: Bubble, sources: Sources, down: Direction) -> Bool {
  row = sources.row else return false
  row_y = (row.west * (width - bubble.x) + row.east * bubble.x) / width
  (down == :south and bubble.y - depth >= max(row_y, bubble.radius))
    or (down == :north and bubble.y + depth <= min(row_y, height - 1 - bubble.radius))
}

// Whether there are no more than five cells between the bubble and the frame above it.
spec fn is_at_the_top(bubble: Bubble, down: Direction) -> Bool {
  reach = bubble.radius + 6
  not is_inside(bubble.x - down.dx * reach, bubble.y - down.dy * reach)
}

pub fn Sources.push_on(self, which: Int, bubble: Bubble, down: Direction) -> Size {
  spec is_handled = is_pressed(bubble, self) or @sucked == which

  // There's a push only from a fingertip, from the syringe, or on a bubble that's under the row.
  claim (result > 0) == (is_handled or hangs_by(6, bubble, self, down))
  claim if is_handled { result == 1000 } else { result <= 1000 }

  // Buoyancy gives 100 for each cell past the fifth.
  claim if not is_handled {
    every cells in 1..=10 {
      (result >= 100 * cells) == hangs_by(5 + cells, bubble, self, down)
    }
  }

  claim result % 100 == 0

  // Wherever the row is said to be, a bubble that has nowhere to rise doesn't strain to get there.
  claim if not is_handled and is_at_the_top(bubble, down) { result == 0 }

  if @sucked == which or (@fingertip is some(tip) and tip.touches(bubble)) { return firm_push }
  row = @row else return 0
  depth = (bubble.y - row.y_at(bubble.x)) * down.dy
  headroom = (if down == :north { height - 1 - bubble.y } else { bubble.y }) - bubble.radius
  ((min(depth, headroom) - slack) * strain_per_cell).clamp(0, firm_push)
}

fn Spot.touches(self, bubble: Bubble) -> Bool {
  (across, down, reach) = (@x - bubble.x, @y - bubble.y, bubble.radius + fingertip_radius + 1)
  across * across + down * down <= reach * reach
}

fn RowLine.y_at(self, x: Int) -> Int { (@west * (width - x) + @east * x) / width }
