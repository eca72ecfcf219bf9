import ../fixtures { places_of, tank_with }
import ../rules/sand { Sand }

fn mean_row(sand: Sand, tank: Tank) -> Int {
  places = places_of(sand, tank)
  places.sum(((_, y)) => y) / places.size
}

test "water that seeps through mixed sand leaves the heavy grains below the light ones" {
  var dice = Dice(1)
  var tank = tank_with((x, y) => {
    if x >= 12 or y >= 12 or (x % 3 == 1 and y % 3 == 1) { return none }
    if (x + y) % 2 == 0 { Sand.iron } else { Sand.chalk }
  })

  expect mean_row(:iron, tank) == mean_row(:chalk, tank)

  for _ in 0..30 {
    for at in 0..144 {
      (x, y) = (at % 12, at / 12)
      if tank.at(x, y) == :water { _ = seep(x, y, edit tank, Gravity(0.0), 0, edit dice) }
    }
  }

  expect mean_row(:iron, tank) >= mean_row(:chalk, tank) + 3
}
