// The weight of sand that bubbles bear.
import ./bubble { Bubble }
import ./grid {
  Cell, Direction, cell_at, cell_count, height_of, index, is_inside, lane_of, place_of, width,
}
import ./proofs/scan { lowest_level, scan_climbs, scan_ends, scan_skips, scan_starts, sum_passed }

part proofs/load

// The weight of every grain that's stacked on either of two bubbles, each counted once.
pub spec fn sand_on(one: Bubble, other: Bubble, cells: [Cell], down: Direction) -> Int {
  opaque

  require cells.size == cell_count

  shares_of(one, other, cells, down).sum()
}

// What each cell adds to that.
spec fn shares_of(one: Bubble, other: Bubble, cells: [Cell], down: Direction) -> [Int] {
  require cells.size == cell_count

  range_list(0, cell_count).map(at => {
    if cells[at] is :grain(sand)
        and leads_down_to(one, other, at % width, at / width, cells, down) {
      Int(sand.weight)
    } else {
      0
    }
  })
}

// Whether there's nothing but sand from this place straight down to one of the two bubbles.
spec fn leads_down_to(
  one: Bubble,
  other: Bubble,
  x: Int,
  y: Int,
  cells: [Cell],
  down: Direction,
) -> Bool {
  require cells.size == cell_count
  decreases height_of(x, y, down) + width

  if is_inside(x, y) and cells[index(x, y)] is :grain(_) {
    leads_down_to(one, other, x + down.dx, y + down.dy, cells, down)
  } else {
    one.covers(x, y) or other.covers(x, y)
  }
}

pub spec fn weight_of(cell: Cell) -> Int {
  if cell is :grain(sand) { sand.weight } else { 0 }
}

// A stack in the crevice between two bubbles may stand on both, so this goes a lane at a time.
pub fn weight_on(one: Bubble, other: Bubble, cells: [Cell], down: Direction) -> Int {
  require cells.size == cell_count
  spec shares = shares_of(one, other, cells, down)

  claim result == sand_on(one, other, cells, down)

  // Two bubbles never bear more than all the sand weighs, as they could if a stack counted twice.
  claim 0 <= result <= cells.sum(weight_of)
  claim if cells.all(cell => cell is not :grain(_)) { result == 0 }

  (middle, other_middle) = (lane_of(one.x, one.y, down), lane_of(other.x, other.y, down))
  first = min(middle - one.radius, other_middle - other.radius)
  last = max(middle + one.radius, other_middle + other.radius)
  proof shares_are_over(one, other, cells, down)
  proof scan_starts(shares, first, lowest_level, down)
  var total = 0
  for lane in first..last + 1 {
    invariant total == sum_passed(shares, lane, lowest_level, down)

    total += weight_in_lane(lane, one, other, cells, down)
  }

  proof scan_ends(shares, last + 1, lowest_level, down)
  total
}

// Climbs a lane from the bubbles' underside, as far as the first cell above them that isn't sand.
fn weight_in_lane(lane: Int, one: Bubble, other: Bubble, cells: [Cell], down: Direction) -> Int {
  require cells.size == cell_count
  spec shares = shares_of(one, other, cells, down)
  spec earlier = sum_passed(shares, lane, lowest_level, down)

  claim earlier + result == sum_passed(shares, lane + 1, lowest_level, down)
  claim result >= 0

  (middle, other_middle) = (height_of(one.x, one.y, down), height_of(other.x, other.y, down))
  top = max(middle + one.radius, other_middle + other.radius)
  var level = min(middle - one.radius, other_middle - other.radius)
  var total = 0, is_borne = false
  proof lane_starts(lane, level, one, other, cells, down)
  while is_borne or level <= top {
    invariant earlier + total == sum_passed(shares, lane, level, down)
    invariant is_borne == is_borne_at(lane, level - 1, one, other, cells, down)

    (x, y) = place_of(lane, level, down)
    proof scan_climbs(shares, lane, level, x, y, down)
    proof lane_climbs(lane, level, x, y, one, other, cells, down)
    if cell_at(cells, x, y) is :grain(sand) {
      if is_borne { total += sand.weight }
    } else {
      is_borne = one.covers(x, y) or other.covers(x, y)
    }

    level += 1
  }

  proof lane_ends(lane, level, one, other, cells, down)
  total
}
