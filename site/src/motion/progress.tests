import ../fixtures { tank_with }
import ../rules/bubble { Bubble }
import ../rules/sand { Sand }

test "the share that has fallen is what lies under the raft, whichever way up it is" {
  tank = tank_with((_, y) => if y < 10 or y >= height - 30 { Sand.ochre } else { none })
  var progress = Progress()
  progress.measure(tank, Line { level: 100.0 }, false)
  expect progress.percent == 75
  progress.measure(tank, Line { level: 100.0 }, true)
  expect progress.percent == 25 and not progress.is_finished()

  for _ in 0..6 { progress.measure(tank, Line { level: 100.0 }, true) }
  expect progress.is_finished()
}

test "sand that lies on a bubble hasn't fallen, even if the bubble hangs below the row" {
  var tank = tank_with((x, y) => match (x, y) {
    (45..=54, 105..=114) => Sand.ochre
    (0..=89, 350..=359) => Sand.ochre
    else => none
  })

  expect tank.blow_in(Bubble { x: 50, y: 125, radius: 10 })
  var progress = Progress()
  progress.measure(tank, Line { level: 100.0 }, false)
  expect progress.percent == 90
}
