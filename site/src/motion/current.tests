import ../fixtures { tank_with }
import ../rules/sand { Sand }

test "water that's pushed down in one place rises in equal measure on both sides" {
  tank = tank_with((_, _) => none)
  var current = Current(), unpushed = Current()
  for _ in 0..60 {
    unpushed.step(tank, 0.0)
    current.push(282.0, 180.0, Velocity { x: 0.0, y: 0.05 })
    current.step(tank, 0.0)
  }

  expect current.at(282.0, 186.0).y > 0.3
  expect [240.0, 324.0].all(x => current.at(x, 186.0).y < unpushed.at(x, 186.0).y)
  across = List.filled_by(columns - 1, k => current.at(F64(k * spacing + spacing / 2), 186.0).y)
  expect across.sum().abs() < 1e-9
}

test "no current runs through a heap" {
  tank = tank_with((_, y) => if y > 200 { Sand.iron } else { none })
  var current = Current()
  for _ in 0..60 { current.step(tank, 0.0) }
  expect current.at(100.0, 250.0) == Velocity { x: 0.0, y: 0.0 }
  expect current.at(100.0, 100.0) != Velocity { x: 0.0, y: 0.0 }
}
