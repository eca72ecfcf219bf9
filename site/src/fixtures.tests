// Helpers that several files of tests share.
import ./rules/bubble { Bubble }
import ./rules/grid { Cell, Direction, cell_at, cell_count, width }
import ./rules/sand { Sand }
import ./rules/tank { Tank }

pub fn tank_with(sand_at: fn(Int, Int) -> Sand?) -> Tank {
  Tank.new(List.filled_by(cell_count, at => sand_at(at % width, at / width)))
}

// Where the grains of a sand are, from the top row down.
pub fn places_of(sand: Sand, tank: Tank) -> List<(Int, Int)> {
  var places = List<(Int, Int)>()
  for at, cell in tank.cells {
    if cell == :grain(sand) { places.push((at % width, at / width)) }
  }

  places
}

// A slow model of the sand on two bubbles. It asks of every grain what it finally rests on.
pub fn plain_weight_on(one: Bubble, other: Bubble, cells: [Cell], down: Direction) -> Int {
  var total = 0
  for at, cell in cells {
    :grain(sand) = cell else continue
    var x = at % width, y = at / width
    if not is_in_line(one, x, y, down) and not is_in_line(other, x, y, down) { continue }
    while cell_at(cells, x, y) is :grain(_) { (x, y) = (x + down.dx, y + down.dy) }
    if is_within(one, x, y) or is_within(other, x, y) { total += sand.weight }
  }

  total
}

fn is_in_line(bubble: Bubble, x: Int, y: Int, down: Direction) -> Bool {
  ((x - bubble.x) * down.dy + (y - bubble.y) * down.dx).abs() <= bubble.radius + 1
}

// Whether a place is less than half a cell outside a bubble's radius.
fn is_within(bubble: Bubble, x: Int, y: Int) -> Bool {
  F64((x - bubble.x).pow(2) + (y - bubble.y).pow(2)).sqrt() < F64(bubble.radius) + 0.5
}
