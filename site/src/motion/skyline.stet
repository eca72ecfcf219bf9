// The outline of the heaps on the floor, as the viewer sees it.
import ../rules/grid { height, index, width }
import ./line { Line }

pub type Height = Int where 0 <= it <= height

// No two neighboring columns differ by more than this many cells.
const steepest_step = 12

// A column of settled sand may be this many cells out of line with those around it.
const roughness = 2

// Drops of water climb through a heap while sand is pouring onto it. A column has left the heap
// once it has met this many more cells of water than of sand.
const deepest_drop = 8

// Sand that's solid from the floor to the row is pouring down, and hides the heap's own height.
const in_stream = height

// The height of each column, from the viewer's left to right. `shades` is a snapshot's, which is 0
// wherever there's no sand, or only a grain that's sinking.
pub fn skyline_of(shades: [u8], line: Line, is_upside_down: Bool) -> List<Height> {
  claim result.size == width
  claim every x in 1..width { (result[x] - result[x - 1]).abs() <= 12 }

  heights = List.filled_by(width, column => heap_height(column, shades, line, is_upside_down))
  without_cliffs(without_needles(heights))
}

fn heap_height(column: Int, shades: [u8], line: Line, is_upside_down: Bool) -> Height {
  x = if is_upside_down { width - 1 - column } else { column }
  var top: Height = 0, water = 0
  for up in 0..height {
    y = if is_upside_down { up } else { height - 1 - up }
    water = if shades[index(x, y)] > 0 { max(water - 1, 0) } else { water + 1 }
    if water > deepest_drop { break }
    if water > 0 { continue }
    if line.is_south(x, y) == is_upside_down { return in_stream }
    top = up + 1
  }

  top
}

// A column that stands out from the five around it takes their middle height. Slopes and summits
// stay as they are.
fn without_needles(heights: [Height]) -> List<Height> {
  List.filled_by(heights.size, x => {
    around = heights[max(x - 2, 0)..min(x + 3, heights.size)].sorted()
    usual = around[around.size / 2]
    if (heights[x] - usual).abs() <= roughness { heights[x] } else { usual }
  })
}

// Cuts back whatever is steeper than a skyline may be. A stream rises no higher than the heap on
// either side of it.
fn without_cliffs(heights: [Height]) -> List<Height> {
  claim result.size == heights.size
  claim every x in 1..result.size { (result[x] - result[x - 1]).abs() <= 12 }

  // It adds nothing, and takes nothing from heaps that have no cliff and no stream.
  claim every x, cells in heights { result[x] <= cells }
  claim if is_gentle(heights) {
    every x, cells in heights { result[x] == cells }
  }

  var cut = heights.map(cells => cells)
  for x in 1..cut.size {
    invariant every k in 1..x { cut[k] <= cut[k - 1] + 12 }

    cut[x] = min(cut[x], cut[x - 1] + rise_to(heights[x]))
  }

  for x in reverse 1..cut.size {
    invariant every k in 1..cut.size { cut[k] <= cut[k - 1] + 12 }
    invariant every k in x + 1..cut.size { cut[k - 1] <= cut[k] + 12 }

    cut[x - 1] = min(cut[x - 1], cut[x] + rise_to(heights[x - 1]))
  }

  cut
}

spec fn is_gentle(heights: [Height]) -> Bool {
  (every cells in heights { cells != in_stream })
    and every x in 1..heights.size { (heights[x] - heights[x - 1]).abs() <= 12 }
}

fn rise_to(cells: Height) -> Int {
  if cells == in_stream { 0 } else { steepest_step }
}
