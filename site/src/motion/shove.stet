// Makes room for a bubble by pushing grains ahead of it. A whole line of grains shifts by one cell,
// so layers keep their order, and no grain has to cross the bubble.
import ../rules/bubble { Bubble }
import ../rules/grid { Direction, opposite }
import ../rules/tank { Tank }

// A grain in a corner looks this many cells around it for water.
const widest_search = 24

// One grain's part in a shove. The moves of a shove begin with the grain that's next to the water.
data Move { x: Int, y: Int, toward: Direction }

// Clears the grains from where `next` would be. If any of them is stuck, it leaves them all alone.
// With `keeps_headroom`, it won't pack a tall stack against the frame.
// If it `digs`, a grain in a corner can also leave by way of the cells that the bubble is about to
// cover, or by lifting a stack that's near it.
pub fn make_room(edit tank: Tank, next: Bubble, keeps_headroom: Bool, digs: Bool = false) {
  blocked = cells_in_the_way(tank, next)
  if blocked.any(((x, y)) => way_out(tank, x, y, next, keeps_headroom, digs) is none) { return }
  for (x, y) in blocked {
    moves = way_out(tank, x, y, next, false, digs) else return
    for move in moves {
      is_upward = move.toward == opposite(tank.down)
      _ = if is_upward { tank.lift(move.x, move.y) } else { tank.slip(move.x, move.y, move.toward) }
    }
  }
}

// Those nearest the bubble's middle row come first, since each is pushed away from that row.
fn cells_in_the_way(tank: Tank, next: Bubble) -> List<(Int, Int)> {
  var cells = List<(Int, Int)>()
  for y in next.y - next.radius..=next.y + next.radius {
    for x in next.x - next.radius..=next.x + next.radius {
      if tank.at(x, y) is :grain(_) and next.covers(x, y) { cells.push((x, y)) }
    }
  }

  cells.sorted_by(((_, y)) => (y - next.y).abs())
}

fn way_out(
  tank: Tank,
  x: Int,
  y: Int,
  next: Bubble,
  keeps_headroom: Bool,
  digs: Bool,
) -> List<Move>? {
  outward = if y < next.y { Direction.north } else { Direction.south }
  if straight_way(tank, x, y, outward, keeps_headroom) is some(moves) { return moves }
  detour(tank, x, y, next, keeps_headroom, digs)
}

fn straight_way(tank: Tank, x: Int, y: Int, way: Direction, keeps_headroom: Bool) -> List<Move>? {
  length = grains_in_line(tank, x, y, way)
  (end_x, end_y) = (x + way.dx * length, y + way.dy * length)

  // Sand that's packed solid would pin the bubbles, and they'd never be able to part.
  headroom = if keeps_headroom { min(length / 4, 6) } else { 0 }
  is_open = tank.at(end_x, end_y) == :water and tank.at(end_x, end_y + way.dy * headroom) != :frame
  if is_open { moves_in_line(x, y, way, length) } else { none }
}

fn grains_in_line(tank: Tank, x: Int, y: Int, way: Direction) -> Int {
  var length = 0
  while tank.at(x + way.dx * length, y + way.dy * length) is :grain(_) { length += 1 }
  length
}

fn moves_in_line(x: Int, y: Int, way: Direction, length: Int) -> List<Move> {
  (last_x, last_y) = (x + way.dx * (length - 1), y + way.dy * (length - 1))
  List.filled_by(length, k => Move { x: last_x - way.dx * k, y: last_y - way.dy * k, toward: way })
}

// A cell that a search has reached, by a move from the one at `from` in its list.
data Reached { x: Int, y: Int, from: Int, toward: Direction, is_water: Bool = false }

// The shortest winding way to some water that the bubble won't cover.
fn detour(
  tank: Tank,
  x: Int,
  y: Int,
  next: Bubble,
  keeps_headroom: Bool,
  digs: Bool,
) -> List<Move>? {
  var reached: List<Reached> = [Reached { x, y, from: 0, toward: :south }]
  for from in 0..widest_search {
    here = copy (try reached.get(from))
    for toward in Direction.all {
      step = Reached { x: here.x + toward.dx, y: here.y + toward.dy, from, toward }
      is_covered = next.covers(step.x, step.y)
      if (is_covered and not digs) or reached.any(seen => seen.x == step.x and seen.y == step.y) {
        continue
      }

      match tank.at(step.x, step.y) {
        :water if is_covered => reached.push(Reached { ..step, is_water: true })
        :water => return moves_to(step, reached)
        :grain(_) => reached.push(step)
        else => {}
      }
    }
  }

  // While the frame is on end, no sand is on top of the row.
  if not digs or tank.down.dy == 0 { return none }
  for foot in reached[1..] {
    is_under = (foot.x - next.x).abs() <= next.radius and (foot.y - next.y) * tank.down.dy > 0
    if foot.is_water or is_under { continue }
    if way_up(tank, foot.x, foot.y, keeps_headroom) is some(moves) {
      return moves + moves_to(foot, reached)
    }
  }

  none
}

// Lifts a stack. If that's packed against the frame, the grains along the top make way for it.
fn way_up(tank: Tank, x: Int, y: Int, keeps_headroom: Bool) -> List<Move>? {
  up = opposite(tank.down)
  if straight_way(tank, x, y, up, keeps_headroom) is some(moves) { return moves }
  if keeps_headroom { return none }
  rise = grains_in_line(tank, x, y, up) - 1
  asides =
    [Direction.west, :east].filter_map(side => straight_way(tank, x, y + up.dy * rise, side, false))
  (try asides.min_by(moves => moves.size)) + moves_in_line(x, y, up, rise)
}

// A grain crosses any water that's on the way before the one behind it follows.
fn moves_to(end: Reached, reached: [Reached]) -> List<Move> {
  var moves = List<Move>(), step = end, settled = 0
  loop {
    before = reached[step.from]
    moves.insert(settled, Move { x: before.x, y: before.y, toward: step.toward })
    if not before.is_water { settled = moves.size }
    if step.from == 0 { return moves }
    step = before
  }
}
