// What's sealed between the panes. Other modules decide what ought to move, but they can only move
// it through the methods here, so these rules hold whatever they ask for.
import ./air { is_clear, is_in_bubble, refill }
import ./bubble { Bubble, cling }
import ./grid { Cell, Direction, cell_at, cell_count, grains_of, height_of, index, opposite, width }
import ./load { sand_on, weight_of, weight_on }
import ./push { Sources }
import ./sand { Sand }

// `amounts` has the number of grains of each sand that were sealed in, and never changes.
// `down` is the way that the sand weighs, and `sources` has all else that may press on a bubble.
pub type Tank {
  pub readonly cells: List<Cell>,
  pub readonly bubbles: List<Bubble>,
  pub readonly amounts: List<Int>,
  pub readonly down: Direction = :south,
  pub readonly sources: Sources = Sources {},
} where cells.size == cell_count
  // Every sand keeps the count that it had when the tank was sealed.
  claim @amounts.size == Sand.all.size
  claim every sand: Sand { grains_of(sand, @cells) == @amounts[Int(sand)] }
  // The bubbles hold air and nothing else, so no grain is ever inside one.
  claim every at in 0..cell_count { (@cells[at] == :air) == is_in_bubble(@bubbles, at) }
  // The rest are rules of every method, so they hold of any that's added later.
  claim every pub method { @amounts == old @amounts }
  // A grain only ever changes places with what's in the next cell, so it can't jump a bubble.
  claim every pub method {
    every at in 0..cell_count {
      if @cells[at] != (old @cells)[at]
          and (@cells[at] is :grain(_) or (old @cells)[at] is :grain(_)) {
        any way: Direction { has_changed_places(at, way, @cells, old @cells) }
      }
    }
  }
  // Unless a grain is lifted, the water that it displaces goes straight up, or to one side.
  claim every pub method except [lift] {
    every at in 0..cell_count {
      if (old @cells)[at] == :water and @cells[at] is :grain(_) {
        any way: Direction {
          way != @down and has_changed_places(at, way, @cells, old @cells)
        }
      }
    }
  }
  // No bubble jumps, and two part only when the load on them beats their cling. draw_out renumbers
  // the bubbles, so it has a claim of its own.
  claim every pub method except [draw_out] {
    @bubbles.size >= (old @bubbles).size and every k, one in old @bubbles {
      (@bubbles[k].x - one.x).abs() + (@bubbles[k].y - one.y).abs() <= 1
        and every j, other in old @bubbles {
          if one.touches(other) and not @bubbles[k].touches(@bubbles[j]) {
            (old self).load_beats_cling(one, other) or (old self).load_beats_cling(other, one)
          }
        }
    }
  }
  claim every pub method except [turn_to] { @down == old @down }
  claim every pub method except [expose_to] { @sources == old @sources }

// Whether a cell now has what its neighbor had, and the neighbor has what it had.
spec fn has_changed_places(at: Int, way: Direction, cells: [Cell], before: [Cell]) -> Bool {
  require 0 <= at < cell_count, cells.size == cell_count, before.size == cell_count

  (x, y) = (at % width + way.dx, at / width + way.dy)
  cells[at] == cell_at(before, x, y) and cell_at(cells, x, y) == before[at]
}

// Seals a tank that has this sand in it, and water everywhere else.
pub fn Tank.new(filling: [Sand?]) -> Tank {
  require filling.size == cell_count
  claim every sand: Sand {
    result.amounts[Int(sand)] == filling.count(it => it == some(sand))
  }

  cells = filling.map(it => if it is some(sand) { Cell.grain(sand) } else { Cell.water })
  Tank { cells, bubbles: [], amounts: Sand.all.map(sand => grains_of(sand, cells)) }
}

pub fn Tank.at(self, x: Int, y: Int) -> Cell { cell_at(@cells, x, y) }

pub fn Tank.turn_to(edit self, down: Direction) {
  claim identical(self, Tank { ..old self, down })

  @down = down
}

pub fn Tank.expose_to(edit self, sources: Sources) {
  claim identical(self, Tank { ..old self, sources })

  @sources = sources
}

// Lets a grain fall or roll to the next cell, if that holds water. It can't go up this way.
pub fn Tank.slip(edit self, x: Int, y: Int, toward: Direction) -> Bool {
  spec rise = height_of(x, y, old @down) - height_of(x + toward.dx, y + toward.dy, old @down)

  claim result == (toward != opposite(@down) and (old self).can_trade(x, y, toward))
  claim if result { has_traded(x, y, toward, @cells, old @cells) } else { @cells == old @cells }

  // The water rises by one cell if the grain falls, and stays level if it rolls.
  claim if result {
    rise == if toward == @down { 1 } else { 0 }
  }

  claim @cells.count(cell => cell == :water) == (old @cells).count(cell => cell == :water)
  claim @bubbles == old @bubbles and @amounts == old @amounts

  if toward == opposite(@down) or not @can_trade(x, y, toward) { return false }
  @cells.swap(index(x, y), index(x + toward.dx, y + toward.dy))
  true
}

// Raises a grain to the cell above, if that holds water. world.stet says what may do this.
pub fn Tank.lift(edit self, x: Int, y: Int) -> Bool {
  claim result == (old self).can_trade(x, y, opposite(@down))
  claim if result {
    has_traded(x, y, opposite(@down), @cells, old @cells)
  } else {
    @cells == old @cells
  }

  claim @cells.count(cell => cell == :water) == (old @cells).count(cell => cell == :water)
  claim @bubbles == old @bubbles and @amounts == old @amounts

  up = opposite(@down)
  if not @can_trade(x, y, up) { return false }
  @cells.swap(index(x, y), index(x + up.dx, y + up.dy))
  true
}

fn Tank.can_trade(self, x: Int, y: Int, toward: Direction) -> Bool {
  claim result
    == (cell_at(@cells, x, y) is :grain(_)
      and cell_at(@cells, x + toward.dx, y + toward.dy) == :water)

  @at(x, y) is :grain(_) and @at(x + toward.dx, y + toward.dy) == :water
}

// Whether a grain and the water in the next cell have changed places, and no other cell has
// changed.
spec fn has_traded(x: Int, y: Int, toward: Direction, cells: [Cell], before: [Cell]) -> Bool {
  require cells.size == cell_count, before.size == cell_count

  (to_x, to_y) = (x + toward.dx, y + toward.dy)
  cell_at(before, x, y) is :grain(_)
    and cell_at(before, to_x, to_y) == :water
    and cell_at(cells, to_x, to_y) == cell_at(before, x, y)
    and cell_at(cells, x, y) == :water
    and every at in 0..cell_count {
      at == index(x, y) or at == index(to_x, to_y) or cells[at] == before[at]
    }
}

// Lets a grain sink below a lighter one that it lies on, as happens in sand that's stirred.
pub fn Tank.sift(edit self, x: Int, y: Int) {
  spec down = old @down
  spec upper = index(x, y)
  spec lower = index(x + down.dx, y + down.dy)

  claim if is_heavier(old @at(x, y), old @at(x + down.dx, y + down.dy)) {
    @cells == (old @cells)
      .with_item_at(upper, (old @cells)[lower])
      .with_item_at(lower, (old @cells)[upper])
  } else {
    @cells == old @cells
  }

  // The heavier grain never ends up on top.
  claim weight_of(@at(x, y)) <= weight_of(old @at(x, y))
  claim @bubbles == old @bubbles and @amounts == old @amounts

  (next_x, next_y) = (x + @down.dx, y + @down.dy)
  if is_heavier(@at(x, y), @at(next_x, next_y)) { @cells.swap(index(x, y), index(next_x, next_y)) }
}

fn is_heavier(one: Cell, other: Cell) -> Bool {
  one is :grain(sand) and other is :grain(other_sand) and sand.weight > other_sand.weight
}

// Moves, swells or shrinks a bubble by one cell. That's refused if a grain is in the way, or if the
// bubble would let go of another without enough load on them.
pub fn Tank.reshape(edit self, which: Int, next: Bubble) -> Bool {
  require 0 <= which < @bubbles.size
  spec was = (old @bubbles)[which]

  claim result
    == (was.is_step_from(next) and is_clear(old @cells, next) and (old self).can_leave(which, next))
  claim if result {
    @bubbles == (old @bubbles).with_item_at(which, next)
  } else {
    identical(self, old self)
  }

  // A bubble can't jump, so it can't get to the other side of a grain without moving it.
  claim (@bubbles[which].x - was.x).abs() + (@bubbles[which].y - was.y).abs() <= 1

  // Two bubbles part only when the load on them beats their cling.
  claim every k, other in old @bubbles {
    if k != which and was.touches(other) and not @bubbles[which].touches(@bubbles[k]) {
      (old self).load_beats_cling(was, other)
    }
  }

  claim has_same_grains(@cells, old @cells) and @amounts == old @amounts

  before = @bubbles[which]
  if not before.is_step_from(next) or not is_clear(@cells, next) { return false }
  if not @can_leave(which, next) { return false }
  @bubbles[which] = next
  refill(edit @cells, before, @bubbles)
  refill(edit @cells, next, @bubbles)
  true
}

// Adds a bubble, unless a grain is in the way.
pub fn Tank.blow_in(edit self, bubble: Bubble) -> Bool {
  claim result == is_clear(old @cells, bubble)
  claim if result { @bubbles == old @bubbles + [bubble] } else { identical(self, old self) }
  claim has_same_grains(@cells, old @cells) and @amounts == old @amounts

  if not is_clear(@cells, bubble) { return false }
  @bubbles.push(bubble)
  refill(edit @cells, bubble, @bubbles)
  true
}

// Takes a bubble out, unless another clings to it too hard.
pub fn Tank.draw_out(edit self, which: Int) -> Bool {
  require 0 <= which < @bubbles.size
  spec was = (old @bubbles)[which]

  claim result == every k, other in old @bubbles {
    if k != which and was.touches(other) { (old self).load_beats_cling(was, other) }
  }

  claim if result {
    @bubbles == (old @bubbles)[..which] + (old @bubbles)[which + 1..]
  } else {
    identical(self, old self)
  }

  claim has_same_grains(@cells, old @cells) and @amounts == old @amounts

  if not @can_leave(which, none) { return false }
  gone = @bubbles.remove(which)
  refill(edit @cells, gone, @bubbles)
  true
}

// Whether a bubble can part from each one that it touches now, and wouldn't touch as `next`.
pub fn Tank.can_leave(self, which: Int, next: Bubble?) -> Bool {
  require 0 <= which < @bubbles.size
  claim result == every k, other in @bubbles {
    if k != which
        and @bubbles[which].touches(other)
        and not (next is some(moved) and moved.touches(other)) {
      @load_beats_cling(@bubbles[which], other)
    }
  }

  bubble = @bubbles[which]
  for k, other in @bubbles {
    is_kept = next is some(moved) and moved.touches(other)
    if k == which or is_kept or not bubble.touches(other) { continue }
    if not @can_part(bubble, other) { return false }
  }

  true
}

pub fn Tank.can_part(self, one: Bubble, other: Bubble) -> Bool {
  claim result == @load_beats_cling(one, other)

  spare = cling(one, other) - weight_on(one, other, @cells, @down)
  if spare < 0 { return true }
  for k, bubble in @bubbles {
    is_involved = bubble.touches(one) and bubble.touches(other)
    if is_involved and @sources.push_on(k, bubble, @down) > spare { return true }
  }

  false
}

// The load on two bubbles that touch is the sand on them, and at most one push. That has to be on
// a bubble that touches both: one of the two, or a third that's wedged between them.
spec fn Tank.load_beats_cling(self, one: Bubble, other: Bubble) -> Bool {
  sand = sand_on(one, other, @cells, @down)
  sand > cling(one, other) or any k, pusher in @bubbles {
    pusher.touches(one)
      and pusher.touches(other)
      and sand + @sources.push_on(k, pusher, @down) > cling(one, other)
  }
}

spec fn has_same_grains(cells: [Cell], before: [Cell]) -> Bool {
  every at in 0..cell_count {
    if cells[at] is :grain(_) or before[at] is :grain(_) { cells[at] == before[at] }
  }
}
