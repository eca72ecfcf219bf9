// Whether a cell of one bubble is also in the other, or meets one of its cells at a side or a
// corner. Grains move only along rows and columns, so they can't get through such a seam.
fn is_sealed(one: Bubble, other: Bubble) -> Bool {
  for y in one.y - one.radius..=one.y + one.radius {
    for x in one.x - one.radius..=one.x + one.radius {
      if not one.covers(x, y) { continue }
      if other.covers(x + (other.x - x).clamp(-1, 1), y + (other.y - y).clamp(-1, 1)) {
        return true
      }
    }
  }

  false
}

test "bubbles that touch leave no crack for a grain" (radius: Radius, other_radius: Radius) {
  one = Bubble { x: 100, y: 100, radius }
  for down in 0..=radius + other_radius {
    var other = Bubble { x: 140, y: 100 + down, radius: other_radius }
    while not one.touches(other) { other.x -= 1 }
    expect is_sealed(one, other)
  }
}
