// What's sealed between the panes. Other modules decide what ought to move, but they can only move
// it through the methods here, so these rules hold whatever they ask for.
import ./bubble { Bubble, cling }
import ./grid { Cell, Direction, cell_count, index, is_inside, width }
import ./sand { Sand }

// `poured` is the cells as they were when the tank was sealed.
pub type Tank {
  pub readonly cells: List<Cell>,
  pub readonly bubbles: List<Bubble>,
  pub readonly amounts: List<Int>,
} where cells.size == cell_count
  // Every sand keeps the count that it had when the tank was sealed.
  claim @amounts.size == 6
  claim every sand: Sand { grains_of(sand, @cells) == @amounts[Int(sand)] }
  // The bubbles hold air and nothing else, so no grain is ever inside one.
  claim every at in 0..cell_count { (@cells[at] == :air) == is_in_bubble(@bubbles, at) }

pub fn grains_of(sand: Sand, cells: [Cell]) -> Int { cells.count(cell => cell == :grain(sand)) }

fn is_in_bubble(bubbles: [Bubble], at: Int) -> Bool {
  bubbles.any(bubble => bubble.covers(at % width, at / width))
}

// Seals a tank that has this sand in it, and water everywhere else.
pub fn Tank.new(filling: [Sand?]) -> Tank {
  require filling.size == cell_count
  claim every sand: Sand {
    result.amounts[Int(sand)] == filling.count(it => it == some(sand))
  }

  cells = filling.map(it => if it is some(sand) { Cell.grain(sand) } else { Cell.water })
  Tank { cells, bubbles: [], amounts: Sand.all.map(sand => grains_of(sand, cells)) }
}

pub fn Tank.at(self, x: Int, y: Int) -> Cell {
  if is_inside(x, y) { @cells[index(x, y)] } else { :frame }
}

// Moves a grain to the next cell, if that holds water. This is the only way that a grain moves.
pub fn Tank.slip(edit self, x: Int, y: Int, toward: Direction) -> Bool {
  spec from = index(x, y)
  spec to = index(x + toward.dx, y + toward.dy)

  claim result == (old @at(x, y) is :grain(_) and old @at(x + toward.dx, y + toward.dy) == :water)

  // The grain and one cell of water change places, so water rises just as far as a grain falls.
  claim if result { @cells[to] == (old @cells)[from] and @cells[from] == :water }
  claim every at in 0..cell_count {
    (result and (at == from or at == to)) or @cells[at] == (old @cells)[at]
  }

  claim @bubbles == old @bubbles and @amounts == old @amounts

  (next_x, next_y) = (x + toward.dx, y + toward.dy)
  if @at(x, y) is not :grain(_) or @at(next_x, next_y) != :water { return false }
  @cells.swap(index(x, y), index(next_x, next_y))
  true
}
