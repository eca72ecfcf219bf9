import ../fixtures { tank_with }
import ./sand { Sand }

test "a bubble bears each stack that stands on it, as far as the first water" {
  var tank = tank_with((x, y) => match (x, y) {
    (50, 85..=89) => Sand.iron
    (50, 70..=83) => Sand.iron
    (60, 94..=96) => Sand.quartz
    (61, 90..=99) => Sand.iron
    (50, 111..=112) => Sand.ochre
    (30..=39, 100) => Sand.chalk
    else => none
  })

  bubble = Bubble { x: 50, y: 100, radius: 10 }
  expect tank.blow_in(bubble)
  expect weight_on(bubble, tank.cells, :south) == 5 * 5 + 3 * 2
  expect weight_on(bubble, tank.cells, :north) == 2 * 3
  expect weight_on(bubble, tank.cells, :east) == 10 * 1
}
