import ./fixtures { tank_with }

test "a grain changes places with the water below it" {
  var tank = tank_with((x, y) => if (x, y) == (5, 5) { Sand.ochre } else { none })
  expect tank.slip(5, 5, :south)
  expect tank.at(5, 5) == :water and tank.at(5, 6) == :grain(:ochre)
  expect tank.amounts == [0, 0, 1, 0, 0, 0]
}

test "a grain can't leave by the side and come back on the next row" {
  var tank = tank_with((x, _) => if x == width - 1 { Sand.iron } else { none })
  expect not tank.slip(width - 1, 5, :east)
  expect not tank.slip(width - 1, 5, :south)
  expect tank.slip(width - 1, 5, :west)
}
