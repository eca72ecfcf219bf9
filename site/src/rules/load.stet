// The weight of sand that bubbles bear, and whether that's enough to part them.
import ./bubble { Bubble, cling }
import ./grid { Cell, Direction, cell_at }

// What presses on the bubbles. `down` is the way that the sand weighs, and `push` is any other
// load: a fingertip, the syringe, or the buoyancy of a bubble that's caught out of the row.
pub data Pressure { down: Direction, push: Size = 0 }

pub fn load_on(one: Bubble, other: Bubble, cells: [Cell], pressure: Pressure) -> Int {
  weight_on(one, cells, pressure.down) + weight_on(other, cells, pressure.down) + pressure.push
}

pub fn can_part(one: Bubble, other: Bubble, cells: [Cell], pressure: Pressure) -> Bool {
  load_on(one, other, cells, pressure) > cling(one, other)
}

// The weight of all the stacks of grains that stand on a bubble.
pub fn weight_on(bubble: Bubble, cells: [Cell], down: Direction) -> Int {
  claim result >= 0
  claim if cells.all(cell => cell is not :grain(_)) { result == 0 }

  var total = 0
  for across in -bubble.radius..=bubble.radius {
    var x = bubble.x + across * down.dy, y = bubble.y + across * down.dx
    while bubble.covers(x, y) { (x, y) = (x - down.dx, y - down.dy) }
    while cell_at(cells, x, y) is :grain(sand) {
      total += sand.weight
      (x, y) = (x - down.dx, y - down.dy)
    }
  }

  total
}
