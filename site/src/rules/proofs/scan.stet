// Lemmas for code that adds something up a lane at a time, climbing each. `shares` has what each
// cell adds, in the order of the tank's cells.
import ../grid { Direction, cell_count, height_of, index, is_inside, lane_of, width }

// Every cell is higher than this, whichever way is down.
pub const lowest_level = -width

// Whether a scan has passed this cell by the time that it gets to this lane and level.
pub spec fn is_passed(at: Int, lane: Int, level: Int, down: Direction) -> Bool {
  0 <= at < cell_count
    and (lane_of(at % width, at / width, down) < lane
      or (lane_of(at % width, at / width, down) == lane
        and height_of(at % width, at / width, down) < level))
}

spec fn passed_share(shares: [Int], at: Int, lane: Int, level: Int, down: Direction) -> Int {
  if 0 <= at < shares.size and is_passed(at, lane, level, down) { shares[at] } else { 0 }
}

pub spec fn sum_passed(shares: [Int], lane: Int, level: Int, down: Direction) -> Int {
  opaque
  range_list(0, shares.size).sum(at => passed_share(shares, at, lane, level, down))
}

pub proof fn scan_starts(shares: [Int], lane: Int, level: Int, down: Direction) {
  require every at in 0..shares.size {
    if is_passed(at, lane, level, down) { shares[at] == 0 }
  }

  claim sum_passed(shares, lane, level, down) == 0
}

pub proof fn scan_climbs(shares: [Int], lane: Int, level: Int, x: Int, y: Int, down: Direction) {
  require shares.size == cell_count, lane == lane_of(x, y, down), level == height_of(x, y, down)
  claim sum_passed(shares, lane, level + 1, down)
    == sum_passed(shares, lane, level, down) + if is_inside(x, y) { shares[index(x, y)] } else { 0 }

  if is_inside(x, y) {
    sum_differs_at(
      range_list(0, shares.size),
      index(x, y),
      at => passed_share(shares, at, lane, level, down),
      at => passed_share(shares, at, lane, level + 1, down),
    )
  }
}

pub proof fn scan_skips(
  shares: [Int],
  lane: Int,
  level: Int,
  to_lane: Int,
  to_level: Int,
  down: Direction,
) {
  require every at in 0..shares.size {
    if is_passed(at, lane, level, down) != is_passed(at, to_lane, to_level, down) {
      shares[at] == 0
    }
  }

  claim sum_passed(shares, lane, level, down) == sum_passed(shares, to_lane, to_level, down)
}

pub proof fn scan_ends(shares: [Int], lane: Int, level: Int, down: Direction) {
  require every at in 0..shares.size {
    if not is_passed(at, lane, level, down) { shares[at] == 0 }
  }

  claim sum_passed(shares, lane, level, down) == shares.sum()
}
