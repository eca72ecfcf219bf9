// The steps of the proof that `weight_on` adds up the right grains.
part of load

spec fn is_borne_at(
  lane: Int,
  level: Int,
  one: Bubble,
  other: Bubble,
  cells: [Cell],
  down: Direction,
) -> Bool {
  require cells.size == cell_count

  (x, y) = place_of(lane, level, down)
  leads_down_to(one, other, x, y, cells, down)
}

// Whether a place is in one of the bubble's lanes, and no lower than its underside.
spec fn is_over(bubble: Bubble, x: Int, y: Int, down: Direction) -> Bool {
  (lane_of(x, y, down) - lane_of(bubble.x, bubble.y, down)).abs() <= bubble.radius
    and height_of(x, y, down) >= height_of(bubble.x, bubble.y, down) - bubble.radius
}

proof fn stack_is_over(one: Bubble, other: Bubble, x: Int, y: Int, cells: [Cell], down: Direction) {
  require cells.size == cell_count
  decreases height_of(x, y, down) + width
  claim if leads_down_to(one, other, x, y, cells, down) {
    is_over(one, x, y, down) or is_over(other, x, y, down)
  }

  if is_inside(x, y) {
    stack_is_over(one, other, x + down.dx, y + down.dy, cells, down)
  }
}

proof fn shares_are_over(one: Bubble, other: Bubble, cells: [Cell], down: Direction) {
  require cells.size == cell_count
  claim every at in 0..cell_count {
    shares_of(one, other, cells, down)[at] == 0
      or is_over(one, at % width, at / width, down)
      or is_over(other, at % width, at / width, down)
  } by {
    stack_is_over(one, other, at % width, at / width, cells, down)
  }
}

proof fn lane_starts(
  lane: Int,
  level: Int,
  one: Bubble,
  other: Bubble,
  cells: [Cell],
  down: Direction,
) {
  require cells.size == cell_count
  require level == min(
    height_of(one.x, one.y, down) - one.radius,
    height_of(other.x, other.y, down) - other.radius,
  )

  spec shares = shares_of(one, other, cells, down)

  claim not is_borne_at(lane, level - 1, one, other, cells, down)
  claim sum_passed(shares, lane, level, down) == sum_passed(shares, lane, lowest_level, down)

  (x, y) = place_of(lane, level - 1, down)
  stack_is_over(one, other, x, y, cells, down)
  shares_are_over(one, other, cells, down)
  scan_skips(shares, lane, level, lane, lowest_level, down)
}

proof fn lane_climbs(
  lane: Int,
  level: Int,
  x: Int,
  y: Int,
  one: Bubble,
  other: Bubble,
  cells: [Cell],
  down: Direction,
) {
  require cells.size == cell_count, (x, y) == place_of(lane, level, down)

  spec is_borne = is_borne_at(lane, level - 1, one, other, cells, down)

  claim is_borne_at(lane, level, one, other, cells, down)
    == if cell_at(cells, x, y) is :grain(_) {
      is_borne
    } else {
      one.covers(x, y) or other.covers(x, y)
    }

  claim if is_inside(x, y) {
    shares_of(one, other, cells, down)[index(x, y)]
      == if cells[index(x, y)] is :grain(sand) and is_borne { sand.weight } else { 0 }
  }
}

// Above both bubbles, nothing that's higher than a break in a stack stands on them.
proof fn stack_ends(
  lane: Int,
  level: Int,
  x: Int,
  y: Int,
  one: Bubble,
  other: Bubble,
  cells: [Cell],
  down: Direction,
) {
  require cells.size == cell_count, is_stack_over(lane, level, one, other, cells, down)
  require lane_of(x, y, down) == lane, height_of(x, y, down) >= level - 1
  decreases height_of(x, y, down) - level + 1
  claim not leads_down_to(one, other, x, y, cells, down)

  if is_inside(x, y) and height_of(x, y, down) >= level {
    stack_ends(lane, level, x + down.dx, y + down.dy, one, other, cells, down)
  }
}

spec fn is_stack_over(
  lane: Int,
  level: Int,
  one: Bubble,
  other: Bubble,
  cells: [Cell],
  down: Direction,
) -> Bool {
  require cells.size == cell_count

  level > height_of(one.x, one.y, down) + one.radius
    and level > height_of(other.x, other.y, down) + other.radius
    and not is_borne_at(lane, level - 1, one, other, cells, down)
}

proof fn lane_ends(
  lane: Int,
  level: Int,
  one: Bubble,
  other: Bubble,
  cells: [Cell],
  down: Direction,
) {
  require cells.size == cell_count, is_stack_over(lane, level, one, other, cells, down)

  spec shares = shares_of(one, other, cells, down)

  claim sum_passed(shares, lane, level, down) == sum_passed(shares, lane + 1, lowest_level, down)

  prove every at in 0..cell_count {
    if lane_of(at % width, at / width, down) == lane
        and height_of(at % width, at / width, down) >= level {
      shares[at] == 0
    }
  } by {
    stack_ends(lane, level, at % width, at / width, one, other, cells, down)
  }

  scan_skips(shares, lane, level, lane + 1, lowest_level, down)
}
