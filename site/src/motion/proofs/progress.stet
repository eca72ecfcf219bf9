// The steps of the proof that the right grains are counted as fallen.
part of progress

spec fn shares_of(tank: Tank, line: Line, is_upside_down: Bool) -> [Int] {
  range_list(0, cell_count).map(at => Int(has_fallen(at, tank, line, is_upside_down)))
}

spec fn floor_side(is_upside_down: Bool) -> Direction {
  if is_upside_down { :north } else { :south }
}

// The y and the level of a cell that's this far up from the floor.
spec fn row_at(up: Int, is_upside_down: Bool) -> Int {
  if is_upside_down { up } else { height - 1 - up }
}

spec fn level_at(up: Int, is_upside_down: Bool) -> Int {
  if is_upside_down { up } else { up + 1 - height }
}

// Nothing has fallen that's above the raft's line, or above a bubble.
proof fn column_ends(x: Column, up: Int, tank: Tank, line: Line, is_upside_down: Bool) {
  spec y = row_at(up, is_upside_down)
  spec shares = shares_of(tank, line, is_upside_down)
  spec down = floor_side(is_upside_down)

  require 0 <= up < height
  require line.is_south(x, y) == is_upside_down or tank.at(x, y) == :air

  claim sum_passed(shares, x, level_at(up, is_upside_down), down)
    == sum_passed(shares, x + 1, lowest_level, down)

  prove every at in 0..cell_count {
    if at % width == x and (if is_upside_down { at / width >= y } else { at / width <= y }) {
      not has_fallen(at, tank, line, is_upside_down)
    }
  } by {
    nothing_higher_has_fallen(at, x, y, tank, line, is_upside_down)
  }
}

proof fn nothing_higher_has_fallen(
  at: Int,
  x: Column,
  y: Row,
  tank: Tank,
  line: Line,
  is_upside_down: Bool,
) {
  require 0 <= at < cell_count, at % width == x
  require if is_upside_down { at / width >= y } else { at / width <= y }
  require line.is_south(x, y) == is_upside_down or tank.at(x, y) == :air
  claim not has_fallen(at, tank, line, is_upside_down)

  if tank.at(x, y) == :air {
    prove is_in_bubble(tank.bubbles, index(x, y))
    prove at == index(x, y) or is_over_a_bubble(x, at / width, tank, is_upside_down)
  } else if is_upside_down {
    south_goes_on(y, Row(at / width), line.y_at(F64(x)))
  } else {
    south_goes_on(Row(at / width), y, line.y_at(F64(x)))
  }
}

proof fn south_goes_on(y: Row, further: Row, line_y: F64) {
  require y <= further
  claim if F64(y) > line_y { F64(further) > line_y }
}

proof fn held_and_fallen_are_apart(end: Int, tank: Tank, line: Line, is_upside_down: Bool) {
  require 0 <= end <= cell_count
  claim range_list(0, end).count(at => is_held_up(at, tank, is_upside_down))
      + range_list(0, end).count(at => has_fallen(at, tank, line, is_upside_down))
    <= count_grains(tank.cells[..end])

  if end > 0 {
    held_and_fallen_are_apart(end - 1, tank, line, is_upside_down)
  }
}

proof fn amounts_add_up(tank: Tank) {
  claim tank.amounts.sum() == count_grains(tank.cells)

  sands_add_up(tank.cells)
  prove tank.amounts == Sand.all.map(sand => grains_of(sand, tank.cells))
}

proof fn sands_add_up(cells: [Cell]) {
  claim count_grains(cells) == Sand.all.sum(sand => grains_of(sand, cells))

  if cells.size > 0 { sands_add_up(cells[..cells.size - 1]) }
}
