import ../fixtures { tank_with }
import ./bubble { Column, Row }
import ./grid { width }
import ./push { Coordinate, RowLine, Spot }

test "a grain changes places with the water below it" {
  var tank = tank_with((x, y) => if (x, y) == (5, 5) { Sand.ochre } else { none })
  expect tank.slip(5, 5, :south)
  expect tank.at(5, 5) == :water and tank.at(5, 6) == :grain(:ochre)
  expect tank.amounts == [0, 0, 1, 0, 0, 0]
}

test "whichever way is down, a grain goes up only if it's lifted" {
  (down, x, y) = each(
    (Direction.south, 5, 4),
    (Direction.west, 6, 5),
    (Direction.north, 5, 6),
    (Direction.east, 4, 5),
  )
  var tank = tank_with((column, row) => if (column, row) == (5, 5) { Sand.ochre } else { none })
  tank.turn_to(down)
  expect not tank.slip(5, 5, opposite(down))
  expect tank.lift(5, 5) and tank.at(x, y) == :grain(:ochre) and tank.at(5, 5) == :water
  expect tank.slip(x, y, down) and tank.at(x, y) == :water and tank.at(5, 5) == :grain(:ochre)
}

test "a grain can't leave by the side and come back on the next row" {
  var tank = tank_with((x, _) => if x == width - 1 { Sand.iron } else { none })
  expect not tank.slip(width - 1, 5, :east)
  expect not tank.slip(width - 1, 5, :south)
  expect tank.slip(width - 1, 5, :west)
}

test "a grain can't enter a bubble, and a bubble can't swallow a grain" {
  var tank = tank_with((x, y) => if (x, y) == (50, 39) { Sand.iron } else { none })
  expect not tank.blow_in(Bubble { x: 50, y: 49, radius: 10 })
  expect tank.blow_in(Bubble { x: 50, y: 50, radius: 10 })
  expect not tank.slip(50, 39, :south)
  expect not tank.reshape(0, Bubble { x: 50, y: 49, radius: 10 })
  expect not tank.reshape(0, Bubble { x: 50, y: 50, radius: 11 })

  // Nor can it jump over one.
  expect not tank.reshape(0, Bubble { x: 50, y: 20, radius: 10 })
}

// Two bubbles that just touch, with a stack of iron on top of the first. They cling with 300.
fn pair_under(stack: Int) -> Tank {
  var tank = tank_with((x, y) => if x == 50 and 90 - stack <= y < 90 { Sand.iron } else { none })
  expect tank.blow_in(Bubble { x: 50, y: 100, radius: 10 })
  expect tank.blow_in(Bubble { x: 72, y: 100, radius: 12 })
  tank
}

fn pulls_apart(take tank: Tank, down: Direction = :south, sources: Sources = Sources {}) -> Bool {
  tank.expose_to(sources)
  tank.turn_to(down)
  tank.reshape(1, Bubble { x: 73, y: 100, radius: 12 })
}

test "a load that only equals the cling doesn't part two bubbles, and one more grain does" {
  expect not pulls_apart(pair_under(60))
  expect pulls_apart(pair_under(61))
}

fn row_at(y: Coordinate) -> RowLine { RowLine { west: y, east: y } }

test "a push adds to the load, and sand beneath the bubbles doesn't" {
  // The row is six cells up, so each bubble strains with 100.
  sources = Sources { row: row_at(94) }
  expect not pulls_apart(pair_under(40), sources: sources)
  expect pulls_apart(pair_under(41), sources: sources)
  expect not pulls_apart(pair_under(61), down: :north)
}

test "a bubble is buoyant only if it's under the row, whichever way up the frame is" {
  (above, below) = (Sources { row: row_at(50) }, Sources { row: row_at(150) })
  expect pulls_apart(pair_under(0), sources: above)
  expect not pulls_apart(pair_under(0), sources: below)
  expect not pulls_apart(pair_under(0), down: :north, sources: above)
  expect pulls_apart(pair_under(0), down: :north, sources: below)

  // This row slopes, and passes through both bubbles.
  expect not pulls_apart(pair_under(0), sources: Sources { row: RowLine { west: 90, east: 186 } })
}

test "a fingertip parts two bubbles only if it reaches one of them" {
  expect pulls_apart(pair_under(0), sources: Sources { fingertip: Spot { x: 50, y: 118 } })
  expect not pulls_apart(pair_under(0), sources: Sources { fingertip: Spot { x: 50, y: 119 } })
}

test "a push on a third bubble parts two others only if it's wedged between them" {
  (x, y, is_wedged) = each((61, 117, true), (85, 115, false), (40, 115, false))
  var tank = pair_under(0)
  expect tank.blow_in(Bubble { x: Column(x), y: Row(y), radius: 12 })
  expect pulls_apart(tank, sources: Sources { sucked: 2 }) == is_wedged
}

test "drawing a bubble out leaves its neighbor whole" {
  var tank = pair_under(0)
  expect tank.reshape(1, Bubble { x: 71, y: 100, radius: 12 })
  expect not tank.draw_out(0)
  tank.expose_to(Sources { sucked: 0 })
  expect tank.draw_out(0)
  expect tank.at(58, 100) == :water and tank.at(59, 100) == :air
}
