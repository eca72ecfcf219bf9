// Keeps the cells that hold air in step with the bubbles.
import ./bubble { Bubble }
import ./grid { Cell, cell_count, grains_of, height, index, width }
import ./sand { Sand }

pub fn is_in_bubble(bubbles: [Bubble], at: Int) -> Bool {
  bubbles.any(bubble => bubble.covers(at % width, at / width))
}

// Whether there's no grain under the disk.
pub fn is_clear(cells: [Cell], disk: Bubble) -> Bool {
  require cells.size == cell_count
  claim result == every at in 0..cell_count {
    not (disk.covers(at % width, at / width) and cells[at] is :grain(_))
  }

  for y in max(disk.y - disk.radius, 0)..min(disk.y + disk.radius + 1, height) {
    for x in max(disk.x - disk.radius, 0)..min(disk.x + disk.radius + 1, width) {
      if cells[index(x, y)] is :grain(_) and disk.covers(x, y) { return false }
    }
  }

  true
}

// Fills each cell under the disk with air if it's in one of the bubbles, and otherwise with water.
pub fn refill(edit cells: List<Cell>, disk: Bubble, bubbles: [Bubble]) {
  require cells.size == cell_count
  proved require is_clear(cells, disk)
  claim cells.size == cell_count
  claim every sand: Sand { grains_of(sand, cells) == grains_of(sand, old cells) }
  claim every at in 0..cell_count {
    cells[at]
      == if disk.covers(at % width, at / width) { fluid_at(bubbles, at) } else { (old cells)[at] }
  }

  left = max(disk.x - disk.radius, 0)
  for y in max(disk.y - disk.radius, 0)..min(disk.y + disk.radius + 1, height) {
    for x in left..min(disk.x + disk.radius + 1, width) {
      invariant is_refilled_before(index(x, y), cells, old cells, disk, bubbles)

      if disk.covers(x, y) { cells[index(x, y)] = fluid_at(bubbles, index(x, y)) }
    }
  }
}

spec fn is_refilled_before(
  end: Int,
  cells: [Cell],
  before: [Cell],
  disk: Bubble,
  bubbles: [Bubble],
) -> Bool {
  cells.size == cell_count
    and before.size == cell_count
    and (every sand: Sand { grains_of(sand, cells) == grains_of(sand, before) })
    and every at in 0..cell_count {
      cells[at]
        == if at < end and disk.covers(at % width, at / width) {
          fluid_at(bubbles, at)
        } else {
          before[at]
        }
    }
}

fn fluid_at(bubbles: [Bubble], at: Int) -> Cell {
  if is_in_bubble(bubbles, at) { :air } else { :water }
}
