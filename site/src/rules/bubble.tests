// Whether a cell of one bubble is also in the other, or meets one of its cells at a side or a
// corner. Grains move only along rows and columns, so they can't get through such a seam.
fn is_sealed(one: Bubble, other: Bubble) -> Bool {
  for y in one.y - one.radius..=one.y + one.radius {
    for x in one.x - one.radius..=one.x + one.radius {
      if not one.covers(x, y) { continue }
      if other.covers(x + (other.x - x).clamp(-1, 1), y + (other.y - y).clamp(-1, 1)) {
        return true
      }
    }
  }

  false
}

// This tries every two sizes, at every place where they only just touch.
test "bubbles that touch leave no crack for a grain" {
  (radius, other_radius) = (Radius(each(1..=largest_radius)), Radius(each(1..=largest_radius)))
  (one, reach) = (Bubble { x: 100, y: 100, radius }, radius + other_radius)
  for down in -reach..=reach {
    for across in -reach..=reach {
      other = Bubble { x: 100 + across, y: 100 + down, radius: other_radius }
      distance = F64(across * across + down * down).sqrt()
      expect one.touches(other) == (distance <= F64(reach))
      if one.touches(other) and distance > F64(reach - 2) { expect is_sealed(one, other) }
    }
  }
}
