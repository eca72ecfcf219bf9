// The space between the panes is a grid of cells, each the size of one grain. x runs right and y
// runs down, as the frame first stands, and both turn with the frame.
import ./sand { Sand }

pub const width = 576
pub const height = 360
pub const cell_count = width * height

// `frame` is what lies beyond the edges.
pub type Cell = water | air | frame | grain(Sand)

pub table Direction | dx: Int | dy: Int {
  south             | 0       | 1
  west              | -1      | 0
  north             | 0       | -1
  east              | 1       | 0
}

// Each direction leads to the next cell, so a grain can't jump over anything.
claim every direction: Direction { direction.dx.abs() + direction.dy.abs() == 1 }

// Going down loses one cell of height, going up gains one, and the other two ways are level.
claim every down: Direction {
  every way: Direction {
    height_of(way.dx, way.dy, down)
      == if way == down { -1 } else if way == opposite(down) { 1 } else { 0 }
  }
}

pub table opposite(direction: Direction) -> Direction {
  :south => :north
  :west  => :east
  :north => :south
  :east  => :west
}

// How high a place is, if this direction is down. Only the difference of two heights has a meaning.
pub fn height_of(x: Int, y: Int, down: Direction) -> Int {
  match down {
    :south => -y
    :west => x
    :north => y
    :east => -x
  }
}

// A lane is a line of cells that runs straight down.
pub fn lane_of(x: Int, y: Int, down: Direction) -> Int {
  if down is :south | :north { x } else { y }
}

// The x and y of the place that's at this height in this lane.
pub fn place_of(lane: Int, level: Int, down: Direction) -> (Int, Int) {
  match down {
    :south => (lane, -level)
    :west => (level, lane)
    :north => (lane, level)
    :east => (-level, lane)
  }
}

pub fn is_inside(x: Int, y: Int) -> Bool { 0 <= x < width and 0 <= y < height }

// Cells are listed in rows from the top.
pub fn index(x: Int, y: Int) -> Int { y * width + x }

pub fn cell_at(cells: [Cell], x: Int, y: Int) -> Cell {
  if is_inside(x, y) { cells[index(x, y)] } else { :frame }
}

pub fn grains_of(sand: Sand, cells: [Cell]) -> Int { cells.count(cell => cell == :grain(sand)) }
