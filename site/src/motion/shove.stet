// Makes room for a bubble by pushing grains ahead of it. A whole line of grains shifts by one cell,
// so layers keep their order, and no grain has to cross the bubble.
import ../rules/bubble { Bubble }
import ../rules/grid { Direction, opposite }
import ../rules/tank { Tank }

// A grain in a corner looks this many cells around it for water.
const widest_search = 24

// One grain's part in a shove. The moves of a shove begin with the grain that's next to the water.
data Move { x: Int, y: Int, toward: Direction }

// Clears the grains from where `next` would be. If any of them is stuck, it leaves them all alone.
// With `keeps_headroom`, it won't pack a tall stack against the frame.
pub fn make_room(edit tank: Tank, next: Bubble, keeps_headroom: Bool) {
  blocked = cells_in_the_way(tank, next)
  if blocked.any(((x, y)) => way_out(tank, x, y, next, keeps_headroom) is none) { return }
  for (x, y) in blocked {
    moves = way_out(tank, x, y, next, false) else return
    for move in moves {
      is_upward = move.toward == opposite(tank.down)
      _ = if is_upward { tank.lift(move.x, move.y) } else { tank.slip(move.x, move.y, move.toward) }
    }
  }
}

// Those nearest the bubble's middle row come first, since each is pushed away from that row.
fn cells_in_the_way(tank: Tank, next: Bubble) -> List<(Int, Int)> {
  var cells = List<(Int, Int)>()
  for y in next.y - next.radius..=next.y + next.radius {
    for x in next.x - next.radius..=next.x + next.radius {
      if tank.at(x, y) is :grain(_) and next.covers(x, y) { cells.push((x, y)) }
    }
  }

  cells.sorted_by(((_, y)) => (y - next.y).abs())
}

fn way_out(tank: Tank, x: Int, y: Int, next: Bubble, keeps_headroom: Bool) -> List<Move>? {
  outward = if y < next.y { Direction.north } else { Direction.south }
  var length = 0
  while tank.at(x, y + outward.dy * length) is :grain(_) { length += 1 }

  // Sand that's packed solid would pin the bubbles, and they'd never be able to part.
  headroom = if keeps_headroom { min(length / 4, 6) } else { 0 }
  is_open = tank.at(x, y + outward.dy * length) == :water
    and tank.at(x, y + outward.dy * (length + headroom)) != :frame
  if not is_open { return detour(tank, x, y, next) }

  List.filled_by(length, k => Move { x, y: y + outward.dy * (length - 1 - k), toward: outward })
}

// A cell that a search has reached, by a move from the one at `from` in its list.
data Reached { x: Int, y: Int, from: Int, toward: Direction }

// The shortest winding way to some water that the bubble won't cover.
fn detour(tank: Tank, x: Int, y: Int, next: Bubble) -> List<Move>? {
  var reached: List<Reached> = [Reached { x, y, from: 0, toward: :south }]
  for from in 0..widest_search {
    here = copy (try reached.get(from))
    for toward in Direction.all {
      step = Reached { x: here.x + toward.dx, y: here.y + toward.dy, from, toward }
      if next.covers(step.x, step.y) or reached.any(seen => seen.x == step.x and seen.y == step.y) {
        continue
      }

      match tank.at(step.x, step.y) {
        :water => return moves_to(step, reached)
        :grain(_) => reached.push(step)
        else => {}
      }
    }
  }

  none
}

fn moves_to(end: Reached, reached: [Reached]) -> List<Move> {
  var moves = List<Move>(), step = end
  loop {
    before = reached[step.from]
    moves.push(Move { x: before.x, y: before.y, toward: step.toward })
    if step.from == 0 { return moves }
    step = before
  }
}
