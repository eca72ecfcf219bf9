import ../fixtures { tank_with }
import ../rules/sand { Sand }

test "the share that has fallen is what lies under the raft, whichever way up it is" {
  tank = tank_with((_, y) => if y < 10 or y >= height - 30 { Sand.ochre } else { none })
  var progress = Progress()
  progress.measure(tank, Line { level: 100.0 }, false)
  expect progress.percent == 75
  progress.measure(tank, Line { level: 100.0 }, true)
  expect progress.percent == 25 and not progress.is_finished()

  for _ in 0..6 { progress.measure(tank, Line { level: 100.0 }, true) }
  expect progress.is_finished()
}
