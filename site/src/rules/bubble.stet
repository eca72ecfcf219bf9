// A bubble is a disk of cells. Bubbles are soft, so two disks may overlap where they're squeezed
// together, and one may be flattened against the frame.
import ./grid

pub const largest_radius = 16
const cling_per_cell = 30

pub type Column = Int where 0 <= it < grid.width
pub type Row = Int where 0 <= it < grid.height
pub type Radius = Int where 1 <= it <= largest_radius

pub data Bubble { x: Column, y: Row, radius: Radius }

// Bubbles come in a repeating mix of sizes, so any number of them has about the same mean.
pub fn usual_radius(k: Size) -> Radius { [11, 9, 13, 10, 8, 12, 10, 14, 9, 11, 8][k % 11] }

// Adding the radius rounds the disk outward by half a cell, so that bubbles which touch leave no
// crack between them.
pub fn Bubble.covers(self, x: Int, y: Int) -> Bool {
  (across, down) = (x - @x, y - @y)
  across.abs() <= @radius
    and down.abs() <= @radius
    and across * across + down * down <= @radius * @radius + @radius
}

// A bubble covers just the cells whose middles are less than its radius and a half from its own.
pub proof fn covers_a_disk(bubble: Bubble, x: Column, y: Row) {
  spec across = x - bubble.x
  spec down = y - bubble.y
  spec diameter = 2 * bubble.radius + 1

  claim bubble.covers(x, y) == (4 * (across * across + down * down) < diameter * diameter)
}

pub fn Bubble.touches(self, other: Bubble) -> Bool {
  (across, down, reach) = (other.x - @x, other.y - @y, @radius + other.radius)
  across * across + down * down <= reach * reach
}

// The rule of cling is only about bubbles that touch, so this pins down which do: those whose
// middles are no farther apart than their two radii.
pub proof fn touches_within_reach(one: Bubble, other: Bubble) {
  spec across = one.x - other.x
  spec down = one.y - other.y
  spec reach = one.radius + other.radius

  claim one.touches(other) == (across * across + down * down <= reach * reach)
}

// The greatest load that two touching bubbles can bear without parting. It grows with the film that
// they share, which the smaller one limits.
pub fn cling(one: Bubble, other: Bubble) -> Int {
  claim result == 30 * if one.radius < other.radius { one.radius } else { other.radius }

  cling_per_cell * min(one.radius, other.radius)
}

// Whether `next` differs by no more than one cell, in either its place or its radius.
pub fn Bubble.is_step_from(self, next: Bubble) -> Bool {
  (next.x - @x).abs() + (next.y - @y).abs() + (next.radius - @radius).abs() <= 1
}
