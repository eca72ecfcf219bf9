// Makes room for a bubble by pushing grains ahead of it. A whole line of grains shifts by one cell,
// so layers keep their order, and no grain has to cross the bubble.
import ./bubble { Bubble }
import ./grid { Direction }
import ./tank { Tank }

// A push along a line of `length` grains, of which the first is at (x, y).
data Shove { x: Int, y: Int, toward: Direction, length: Int }

// Clears the grains from where `next` would be. If any of them is stuck, it leaves them all alone.
// With `keeps_headroom`, it won't pack a tall stack against the frame.
pub fn make_room(edit tank: Tank, next: Bubble, keeps_headroom: Bool) {
  blocked = cells_in_the_way(tank, next)
  if blocked.any(((x, y)) => way_out(tank, x, y, next, keeps_headroom) is none) { return }
  for (x, y) in blocked {
    shove = way_out(tank, x, y, next, false) else return
    (dx, dy) = (shove.toward.dx, shove.toward.dy)
    for k in reverse 0..shove.length { _ = tank.slip(x + dx * k, y + dy * k, shove.toward) }
  }
}

// Those nearest the bubble's middle row come first, since each is pushed away from that row.
fn cells_in_the_way(tank: Tank, next: Bubble) -> List<(Int, Int)> {
  var cells = List<(Int, Int)>()
  for y in next.y - next.radius..=next.y + next.radius {
    for x in next.x - next.radius..=next.x + next.radius {
      if tank.at(x, y) is :grain(_) and next.covers(x, y) { cells.push((x, y)) }
    }
  }

  cells.sorted_by(((_, y)) => (y - next.y).abs())
}

fn way_out(tank: Tank, x: Int, y: Int, next: Bubble, keeps_headroom: Bool) -> Shove? {
  outward = if y < next.y { Direction.north } else { Direction.south }
  if line_to_water(tank, x, y, outward, keeps_headroom) is some(shove) { return shove }

  sideways = if x < next.x { Direction.west } else { Direction.east }
  shove = try line_to_water(tank, x, y, sideways, false)
  if shove.length <= 6 { shove } else { none }
}

fn line_to_water(tank: Tank, x: Int, y: Int, toward: Direction, keeps_headroom: Bool) -> Shove? {
  var length = 0
  while tank.at(x + toward.dx * length, y + toward.dy * length) is :grain(_) { length += 1 }

  // Sand that's packed solid would pin the bubbles, and they'd never be able to part.
  headroom = if keeps_headroom { min(length / 4, 6) } else { 0 }
  if tank.at(x + toward.dx * length, y + toward.dy * length) != :water { return none }
  if tank.at(x + toward.dx * (length + headroom), y + toward.dy * (length + headroom)) == :frame {
    return none
  }

  Shove { x, y, toward, length }
}
