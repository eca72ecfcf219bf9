// How far a fall has got, and whether it's over.
import ../rules/air { is_in_bubble }
import ../rules/bubble { Column, Row }
import ../rules/grid { Cell, Direction, cell_count, grains_of, height, index, width }
import ../rules/proofs/scan {
  scan_climbs, scan_ends, scan_skips, scan_starts, lowest_level, sum_passed,
}
import ../rules/sand { Sand }
import ../rules/tank { Tank }
import ./line { Line }

part proofs/progress

// The sand is judged by how much the count of fallen grains has changed in this long.
const watched_seconds = 6

// A last few grains may trickle for a long time, so fewer than this don't count as movement. It
// takes more to start the sand again, or a trickle of about that size would keep stopping and
// starting.
const least_movement = 40
const least_restart = 100
const finished_percent = 95

// `counts` has how many grains had fallen at each measurement of the last six seconds, oldest
// first.
pub type Progress {
  pub readonly percent: Int = 0,
  pub readonly counts: List<Size> = [],
  pub readonly has_stopped: Bool = false,
}
  claim @counts.size <= 7

pub fn Progress.new() -> Progress { Progress {} }

// A grain has fallen if it's under the raft's line, and there's no bubble between it and the floor.
spec fn has_fallen(at: Int, tank: Tank, line: Line, is_upside_down: Bool) -> Bool {
  if not (0 <= at < cell_count) or tank.cells[at] is not :grain(_) { return false }
  (x, y) = (at % width, at / width)
  (F64(y) > line.y_at(F64(x))) != is_upside_down
    and not is_over_a_bubble(x, y, tank, is_upside_down)
}

spec fn is_over_a_bubble(x: Int, y: Int, tank: Tank, is_upside_down: Bool) -> Bool {
  require 0 <= x < width

  any row in 0..height {
    (if is_upside_down { row < y } else { row > y }) and is_in_bubble(tank.bubbles, index(x, row))
  }
}

spec fn count_fallen(tank: Tank, line: Line, is_upside_down: Bool) -> Int {
  range_list(0, cell_count).count(at => has_fallen(at, tank, line, is_upside_down))
}

spec fn count_grains(cells: [Cell]) -> Int { cells.count(cell => cell is :grain(_)) }

// Whether no more than 5% of the grains in the tank have yet to fall.
pub spec fn has_run_out(tank: Tank, line: Line, is_upside_down: Bool) -> Bool {
  total = count_grains(tank.cells)
  (total - count_fallen(tank, line, is_upside_down)) * 100 <= total * 5
}

// However wrong the raft's line might be, sand that the bubbles hold up can't pass for fallen.
pub proof fn held_sand_has_not_fallen(tank: Tank, line: Line, is_upside_down: Bool) {
  require has_run_out(tank, line, is_upside_down)
  claim range_list(0, cell_count).count(at => is_held_up(at, tank, is_upside_down)) * 100
    <= count_grains(tank.cells) * 5

  held_and_fallen_are_apart(cell_count, tank, line, is_upside_down)
}

spec fn is_held_up(at: Int, tank: Tank, is_upside_down: Bool) -> Bool {
  0 <= at < cell_count
    and tank.cells[at] is :grain(_)
    and is_over_a_bubble(at % width, at / width, tank, is_upside_down)
}

// Whether any two of these counts are at least this far apart.
pub spec fn has_changed_by(grains: Int, counts: [Size]) -> Bool {
  any one in counts {
    any other in counts { one - other >= grains }
  }
}

// Call this once a second.
pub fn Progress.measure(edit self, tank: Tank, line: Line, is_upside_down: Bool) {
  spec total = count_grains(tank.cells)

  claim if total > 0 {
    @percent == count_fallen(tank, line, is_upside_down) * 100 / total
  }

  // Six seconds have seven counts, with one at each end.
  spec earlier = (old @counts)[max((old @counts).size - 6, 0)..]
  claim @counts.size == earlier.size + 1 and @counts[..earlier.size] == earlier
  claim @counts[earlier.size] == count_fallen(tank, line, is_upside_down)
  claim if not old @has_stopped {
    @has_stopped == (@counts.size == 7 and not has_changed_by(40, @counts))
  }

  claim if old @has_stopped { @has_stopped == not has_changed_by(100, @counts) }
  claim @is_finished() == (@has_stopped and total > 0 and has_run_out(tank, line, is_upside_down))

  proof amounts_add_up(tank)
  below = grains_fallen(tank, line, is_upside_down)
  @percent = below * 100 / max(tank.amounts.sum(), 1)
  if @counts.size > watched_seconds { @counts.remove(0) }
  @counts.push(below)
  change = (@counts.max() else below) - (@counts.min() else below)
  @has_stopped = if @has_stopped {
    change < least_restart
  } else {
    @counts.size > watched_seconds and change < least_movement
  }
}

fn grains_fallen(tank: Tank, line: Line, is_upside_down: Bool) -> Size {
  spec shares = shares_of(tank, line, is_upside_down)
  spec down = floor_side(is_upside_down)

  claim result == count_fallen(tank, line, is_upside_down)

  var fallen: Size = 0
  proof scan_starts(shares, 0, lowest_level, down)
  for x in 0..width {
    // The count so far is that of the columns to the west.
    invariant fallen == sum_passed(shares, x, lowest_level, down)

    fallen += fallen_in_column(x, tank, line, is_upside_down)
  }

  proof scan_ends(shares, width, lowest_level, down)
  fallen
}

// Climbs from the floor, as far as the raft's line or the first bubble.
fn fallen_in_column(x: Column, tank: Tank, line: Line, is_upside_down: Bool) -> Size {
  spec shares = shares_of(tank, line, is_upside_down)
  spec down = floor_side(is_upside_down)
  spec earlier = sum_passed(shares, x, lowest_level, down)

  claim earlier + result == sum_passed(shares, x + 1, lowest_level, down)

  var fallen: Size = 0
  proof scan_skips(shares, x, lowest_level, x, level_at(0, is_upside_down), down)
  for up in 0..height {
    invariant earlier + fallen == sum_passed(shares, x, level_at(up, is_upside_down), down)
    invariant not is_over_a_bubble(x, row_at(up, is_upside_down), tank, is_upside_down)

    y = if is_upside_down { up } else { height - 1 - up }
    if line.is_south(x, y) == is_upside_down or tank.at(x, y) == :air {
      proof column_ends(x, up, tank, line, is_upside_down)
      return fallen
    }

    proof scan_climbs(shares, x, level_at(up, is_upside_down), x, y, down)
    if tank.at(x, y) is :grain(_) { fallen += 1 }
  }

  proof scan_skips(shares, x, level_at(height, is_upside_down), x + 1, lowest_level, down)
  fallen
}

pub fn Progress.is_finished(self) -> Bool { @has_stopped and @percent >= finished_percent }

// Whether the sand has stopped short of the end.
pub fn Progress.is_held(self) -> Bool { @has_stopped and @percent < finished_percent }
