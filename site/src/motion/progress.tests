import ../fixtures { tank_with }
import ../rules/bubble { Bubble }
import ../rules/sand { Sand }

test "the share that has fallen is what lies under the raft, whichever way up it is" {
  tank = tank_with((_, y) => if y < 10 or y >= height - 30 { Sand.ochre } else { none })
  var progress = Progress()
  progress.measure(tank, Line { level: 100.0 }, false)
  expect progress.percent == 75
  progress.measure(tank, Line { level: 100.0 }, true)
  expect progress.percent == 25 and not progress.is_finished()

  for _ in 0..6 { progress.measure(tank, Line { level: 100.0 }, true) }
  expect progress.is_held() and not progress.is_finished()
}

test "a fall is finished after six still seconds, unless even one grain over 5% is left" {
  above = each(0, 50, 51)
  tank = tank_with((x, y) => {
    is_above = y == 0 and x < above
    is_below = y >= height - 2 and (height - 1 - y) * 500 + x < 1000 - above and x < 500
    if is_above or is_below { Sand.ochre } else { none }
  })

  var progress = Progress()
  for _ in 0..6 { progress.measure(tank, Line { level: 100.0 }, false) }
  expect not progress.is_finished() and not progress.is_held()
  progress.measure(tank, Line { level: 100.0 }, false)
  expect progress.is_finished() == (above <= 50) and progress.is_held() == (above > 50)
}

test "sand that lies on a bubble hasn't fallen, even if the bubble hangs below the row" {
  var tank = tank_with((x, y) => match (x, y) {
    (45..=54, 105..=114) => Sand.ochre
    (0..=89, 350..=359) => Sand.ochre
    else => none
  })

  expect tank.blow_in(Bubble { x: 50, y: 125, radius: 10 })
  var progress = Progress()
  progress.measure(tank, Line { level: 100.0 }, false)
  expect progress.percent == 90
}

test "a grain has fallen once it's past a sloping line, whichever way up the frame is" {
  // The line is at y = 71.2 at the west end, and 128.7 at the east.
  tank = tank_with((x, y) => match (x, y) {
    (0, 70..=74) | (575, 120..=129) => Sand.mica
    else => none
  })

  line = Line { level: 100.0, slope: 0.1 }
  expect grains_fallen(tank, line, false) == 3 + 1
  expect grains_fallen(tank, line, true) == 2 + 9
}
