// What's sealed between the panes. Other modules decide what ought to move, but they can only move
// it through the methods here, so these rules hold whatever they ask for.
import ./air { is_clear, is_in_bubble, refill }
import ./bubble { Bubble, cling }
import ./grid { Cell, Direction, cell_at, cell_count, grains_of, index }
import ./load { Pressure, can_part, load_on }
import ./sand { Sand }

// `amounts` has the number of grains of each sand that were sealed in, and never changes.
pub type Tank {
  pub readonly cells: List<Cell>,
  pub readonly bubbles: List<Bubble>,
  pub readonly amounts: List<Int>,
} where cells.size == cell_count
  // Every sand keeps the count that it had when the tank was sealed.
  claim @amounts.size == Sand.all.size
  claim every sand: Sand { grains_of(sand, @cells) == @amounts[Int(sand)] }
  // The bubbles hold air and nothing else, so no grain is ever inside one.
  claim every at in 0..cell_count { (@cells[at] == :air) == is_in_bubble(@bubbles, at) }

// Seals a tank that has this sand in it, and water everywhere else.
pub fn Tank.new(filling: [Sand?]) -> Tank {
  require filling.size == cell_count
  claim every sand: Sand {
    result.amounts[Int(sand)] == filling.count(it => it == some(sand))
  }

  cells = filling.map(it => if it is some(sand) { Cell.grain(sand) } else { Cell.water })
  Tank { cells, bubbles: [], amounts: Sand.all.map(sand => grains_of(sand, cells)) }
}

pub fn Tank.at(self, x: Int, y: Int) -> Cell { cell_at(@cells, x, y) }

// Moves a grain to the next cell, if that holds water.
pub fn Tank.slip(edit self, x: Int, y: Int, toward: Direction) -> Bool {
  spec from = index(x, y)
  spec to = index(x + toward.dx, y + toward.dy)

  claim result == (old @at(x, y) is :grain(_) and old @at(x + toward.dx, y + toward.dy) == :water)

  // The grain and one cell of water change places, so water rises just as far as a grain falls.
  claim if result { @cells[to] == (old @cells)[from] and @cells[from] == :water }
  claim @cells.count(cell => cell == :water) == (old @cells).count(cell => cell == :water)
  claim every at in 0..cell_count {
    (result and (at == from or at == to)) or @cells[at] == (old @cells)[at]
  }

  claim @bubbles == old @bubbles and @amounts == old @amounts

  (next_x, next_y) = (x + toward.dx, y + toward.dy)
  if @at(x, y) is not :grain(_) or @at(next_x, next_y) != :water { return false }
  @cells.swap(index(x, y), index(next_x, next_y))
  true
}

// Lets a grain sink below a lighter one that it lies on, as happens in sand that's stirred.
pub fn Tank.sift(edit self, x: Int, y: Int, down: Direction) {
  spec upper = index(x, y)
  spec lower = index(x + down.dx, y + down.dy)

  claim if is_heavier(old @at(x, y), old @at(x + down.dx, y + down.dy)) {
    @cells == (old @cells)
      .with_item_at(upper, (old @cells)[lower])
      .with_item_at(lower, (old @cells)[upper])
  } else {
    @cells == old @cells
  }

  claim @bubbles == old @bubbles and @amounts == old @amounts

  (next_x, next_y) = (x + down.dx, y + down.dy)
  if is_heavier(@at(x, y), @at(next_x, next_y)) { @cells.swap(index(x, y), index(next_x, next_y)) }
}

fn is_heavier(one: Cell, other: Cell) -> Bool {
  one is :grain(sand) and other is :grain(other_sand) and sand.weight > other_sand.weight
}

// Moves, swells or shrinks a bubble by one cell. That's refused if a grain is in the way, or if the
// bubble would let go of another without enough load on them.
pub fn Tank.reshape(edit self, which: Int, next: Bubble, pressure: Pressure) -> Bool {
  require 0 <= which < @bubbles.size
  spec was = (old @bubbles)[which]

  claim result
    == (was.is_step_from(next)
      and is_clear(old @cells, next)
      and (old self).can_leave(which, next, pressure))
  claim if result {
    @bubbles == (old @bubbles).with_item_at(which, next)
  } else {
    identical(self, old self)
  }

  // A bubble can't jump, so it can't get to the other side of a grain without moving it.
  claim (@bubbles[which].x - was.x).abs() + (@bubbles[which].y - was.y).abs() <= 1

  // Two bubbles part only when the load on them beats their cling.
  claim every k, other in old @bubbles {
    if k != which and was.touches(other) and not @bubbles[which].touches(@bubbles[k]) {
      load_on(was, other, old @cells, pressure) > cling(was, other)
    }
  }

  claim has_same_grains(@cells, old @cells) and @amounts == old @amounts

  before = @bubbles[which]
  if not before.is_step_from(next) or not is_clear(@cells, next) { return false }
  if not @can_leave(which, next, pressure) { return false }
  @bubbles[which] = next
  refill(edit @cells, before, @bubbles)
  refill(edit @cells, next, @bubbles)
  true
}

// Adds a bubble, unless a grain is in the way.
pub fn Tank.blow_in(edit self, bubble: Bubble) -> Bool {
  claim result == is_clear(old @cells, bubble)
  claim if result { @bubbles == old @bubbles + [bubble] } else { identical(self, old self) }
  claim has_same_grains(@cells, old @cells) and @amounts == old @amounts

  if not is_clear(@cells, bubble) { return false }
  @bubbles.push(bubble)
  refill(edit @cells, bubble, @bubbles)
  true
}

// Takes a bubble out, unless another clings to it too hard.
pub fn Tank.draw_out(edit self, which: Int, pressure: Pressure) -> Bool {
  require 0 <= which < @bubbles.size
  spec was = (old @bubbles)[which]

  claim result == every k, other in old @bubbles {
    if k != which and was.touches(other) {
      load_on(was, other, old @cells, pressure) > cling(was, other)
    }
  }

  claim if result {
    @bubbles == (old @bubbles)[..which] + (old @bubbles)[which + 1..]
  } else {
    identical(self, old self)
  }

  claim has_same_grains(@cells, old @cells) and @amounts == old @amounts

  if not @can_leave(which, none, pressure) { return false }
  gone = @bubbles.remove(which)
  refill(edit @cells, gone, @bubbles)
  true
}

// Whether a bubble can part from each one that it touches now, and wouldn't touch as `next`.
pub fn Tank.can_leave(self, which: Int, next: Bubble?, pressure: Pressure) -> Bool {
  bubble = @bubbles[which]
  for k, other in @bubbles {
    is_kept = next is some(moved) and moved.touches(other)
    if k == which or is_kept or not bubble.touches(other) { continue }
    if not can_part(bubble, other, @cells, pressure) { return false }
  }

  true
}

spec fn has_same_grains(cells: [Cell], before: [Cell]) -> Bool {
  every at in 0..cell_count {
    if cells[at] is :grain(_) or before[at] is :grain(_) { cells[at] == before[at] }
  }
}
