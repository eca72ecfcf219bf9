// Makes room for a bubble by pushing grains ahead of it. A whole line of grains shifts by one cell,
// so layers keep their order, and no grain has to cross the bubble.
import ../rules/bubble { Bubble }
import ../rules/grid { Direction, opposite }
import ../rules/tank { Tank }

// A grain in a corner looks this many cells around it for water.
const widest_search = 24

// How hard a bubble tries to get through the sand. If it digs, a grain in a corner can also leave
// by way of the cells that the bubble is about to cover, or by lifting a stack that's near it.
pub type Effort = push | dig

// A bubble's wish to be at `next`. If it `keeps_headroom`, it won't pack a tall stack against the
// frame.
data Shove { next: Bubble, effort: Effort, keeps_headroom: Bool }

// One grain's part in a shove. The moves of a shove begin with the grain that's next to the water.
data Move { x: Int, y: Int, toward: Direction }

// Clears the grains from where this bubble would be `next`. If any of them is stuck, it leaves them
// all alone.
pub fn make_room(edit tank: Tank, which: Int, next: Bubble, effort: Effort) {
  blocked = cells_in_the_way(tank, next)

  // A bubble that rises or sinks has to leave headroom. That's judged before any grain moves.
  trial = Shove { next, effort, keeps_headroom: next.y != tank.bubbles[which].y }
  if blocked.any(((x, y)) => trial.way_out(tank, x, y) is none) { return }

  shove = Shove { ..trial, keeps_headroom: false }
  for (x, y) in blocked {
    moves = shove.way_out(tank, x, y) else return
    for move in moves {
      is_upward = move.toward == opposite(tank.down)
      _ = if is_upward { tank.lift(move.x, move.y) } else { tank.slip(move.x, move.y, move.toward) }
    }
  }
}

// Those nearest the bubble's middle row come first, since each is pushed away from that row.
fn cells_in_the_way(tank: Tank, next: Bubble) -> List<(Int, Int)> {
  var cells = List<(Int, Int)>()
  for y in next.y - next.radius..=next.y + next.radius {
    for x in next.x - next.radius..=next.x + next.radius {
      if tank.at(x, y) is :grain(_) and next.covers(x, y) { cells.push((x, y)) }
    }
  }

  cells.sorted_by(((_, y)) => (y - next.y).abs())
}

// A grain goes straight out if it can, or else by a winding way, or else by lifting a stack.
fn Shove.way_out(self, tank: Tank, x: Int, y: Int) -> List<Move>? {
  outward = if y < @next.y { Direction.north } else { Direction.south }
  if @straight_way(tank, x, y, outward) is some(moves) { return moves }
  match @search_around(tank, x, y) {
    :water(moves) => moves
    :more_sand(reached) if @effort == :dig => @way_by_a_stack(tank, reached)
    :more_sand(_) | :dead_end => none
  }
}

fn Shove.straight_way(self, tank: Tank, x: Int, y: Int, way: Direction) -> List<Move>? {
  length = grains_in_line(tank, x, y, way)
  (end_x, end_y) = (x + way.dx * length, y + way.dy * length)

  // Sand that's packed solid would pin the bubbles, and they'd never be able to part.
  headroom = if @keeps_headroom { min(length / 4, 6) } else { 0 }
  is_open = tank.at(end_x, end_y) == :water and tank.at(end_x, end_y + way.dy * headroom) != :frame
  if is_open { moves_in_line(x, y, way, length) } else { none }
}

fn grains_in_line(tank: Tank, x: Int, y: Int, way: Direction) -> Int {
  var length = 0
  while tank.at(x + way.dx * length, y + way.dy * length) is :grain(_) { length += 1 }
  length
}

fn moves_in_line(x: Int, y: Int, way: Direction, length: Int) -> List<Move> {
  (last_x, last_y) = (x + way.dx * (length - 1), y + way.dy * (length - 1))
  List.filled_by(length, k => Move { x: last_x - way.dx * k, y: last_y - way.dy * k, toward: way })
}

// A cell that a search has reached, by a move from the one at `from` in its list.
data Reached { x: Int, y: Int, from: Int, toward: Direction, is_water: Bool = false }

// A search ends at some water, or runs out of cells, or stops with more sand ahead of it.
type Finding = water(List<Move>) | dead_end | more_sand(List<Reached>)

// Looks for the shortest winding way to some water that the bubble won't cover.
fn Shove.search_around(self, tank: Tank, x: Int, y: Int) -> Finding {
  var reached: List<Reached> = [Reached { x, y, from: 0, toward: :south }]
  for from in 0..widest_search {
    here = copy (reached.get(from) else return :dead_end)
    for toward in Direction.all {
      step = Reached { x: here.x + toward.dx, y: here.y + toward.dy, from, toward }
      is_covered = @next.covers(step.x, step.y)
      if is_covered and @effort != :dig { continue }
      if reached.any(seen => seen.x == step.x and seen.y == step.y) { continue }

      match tank.at(step.x, step.y) {
        :water if is_covered => reached.push(Reached { ..step, is_water: true })
        :water => return :water(moves_to(step, reached))
        :grain(_) => reached.push(step)
        else => {}
      }
    }
  }

  :more_sand(reached)
}

// Lifts the nearest stack that stands on one of these cells, unless that's under the bubble.
fn Shove.way_by_a_stack(self, tank: Tank, reached: [Reached]) -> List<Move>? {
  // While the frame is on end, no sand is on top of the row.
  if tank.down.dy == 0 { return none }
  for foot in reached[1..] {
    is_under = (foot.x - @next.x).abs() <= @next.radius and (foot.y - @next.y) * tank.down.dy > 0
    if foot.is_water or is_under { continue }
    if @way_up(tank, foot.x, foot.y) is some(moves) { return moves + moves_to(foot, reached) }
  }

  none
}

// Lifts a stack. If that's packed against the frame, the grains along the top make way for it.
fn Shove.way_up(self, tank: Tank, x: Int, y: Int) -> List<Move>? {
  up = opposite(tank.down)
  if @straight_way(tank, x, y, up) is some(moves) { return moves }
  if @keeps_headroom { return none }
  rise = grains_in_line(tank, x, y, up) - 1
  asides =
    [Direction.west, :east].filter_map(side => @straight_way(tank, x, y + up.dy * rise, side))
  (try asides.min_by(moves => moves.size)) + moves_in_line(x, y, up, rise)
}

// A grain crosses any water that's on the way before the one behind it follows.
fn moves_to(end: Reached, reached: [Reached]) -> List<Move> {
  var moves = List<Move>(), step = end, settled = 0
  loop {
    before = reached[step.from]
    moves.insert(settled, Move { x: before.x, y: before.y, toward: step.toward })
    if not before.is_water { settled = moves.size }
    if step.from == 0 { return moves }
    step = before
  }
}
