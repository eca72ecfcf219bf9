import ../fixtures { tank_with }
import ../rules/bubble { Bubble }
import ../rules/sand { Sand }

test "the share that has fallen is what lies under the raft, whichever way up it is" {
  tank = tank_with((_, y) => if y < 10 or y >= height - 30 { Sand.ochre } else { none })
  var progress = Progress()
  progress.measure(tank, Line { level: 100.0 }, false)
  expect progress.percent == 75
  progress.measure(tank, Line { level: 100.0 }, true)
  expect progress.percent == 25 and not progress.is_finished()

  for _ in 0..6 { progress.measure(tank, Line { level: 100.0 }, true) }
  expect progress.is_held() and not progress.is_finished()
}

test "a fall is finished after six still seconds, unless even one grain over 5% is left" {
  above = each(0, 50, 51)
  tank = tank_with((x, y) => {
    is_above = y == 0 and x < above
    is_below = y >= height - 2 and (height - 1 - y) * 500 + x < 1000 - above and x < 500
    if is_above or is_below { Sand.ochre } else { none }
  })

  var progress = Progress()
  for _ in 0..6 { progress.measure(tank, Line { level: 100.0 }, false) }
  expect not progress.is_finished() and not progress.is_held()
  progress.measure(tank, Line { level: 100.0 }, false)
  expect progress.is_finished() == (above <= 50) and progress.is_held() == (above > 50)
}

test "sand that lies on a bubble hasn't fallen, even if the bubble hangs below the row" {
  var tank = tank_with((x, y) => match (x, y) {
    (45..=54, 105..=114) => Sand.ochre
    (0..=89, 350..=359) => Sand.ochre
    else => none
  })

  expect tank.blow_in(Bubble { x: 50, y: 125, radius: 10 })
  var progress = Progress()
  progress.measure(tank, Line { level: 100.0 }, false)
  expect progress.percent == 90
}

test "a grain has fallen once it's past a sloping line, whichever way up the frame is" {
  // The line is at y = 71.2 at the west end, and 128.7 at the east.
  tank = tank_with((x, y) => match (x, y) {
    (0, 70..=74) | (575, 120..=129) => Sand.mica
    else => none
  })

  line = Line { level: 100.0, slope: 0.1 }
  expect grains_fallen(tank, line, false) == 3 + 1
  expect grains_fallen(tank, line, true) == 2 + 9
}

// Measures once for each of these counts of fallen grains, out of 2,000. It returns a letter for
// each: "-" while the sand is falling, "h" while it's held, and "f" while the range is finished.
fn verdicts(counts: [Int]) -> Text {
  var progress = Progress(), letters = ""
  for count in counts {
    tank = tank_with((x, y) => {
      is_above = y * width + x < 2000 - count
      if is_above or (height - 1 - y) * width + x < count { Sand.ochre } else { none }
    })

    progress.measure(tank, Line { level: 100.0 }, false)
    letters.add(if progress.is_finished() { "f" } else if progress.is_held() { "h" } else { "-" })
  }

  letters
}

test "sand stops once the count has changed by fewer than 40 in six whole seconds, either way" {
  expect verdicts([0, 0, 0, 0, 0, 0, 39]) == "------h"
  expect verdicts([0, 1, 1, 1, 1, 1, 40, 40]) == "-------h"
  expect verdicts([40, 1, 1, 1, 1, 1, 0, 0]) == "-------h"

  // A count that has come back to where it was has still changed.
  expect verdicts([50, 90, 50, 50, 50, 50, 50, 50, 50]) == "--------h"
}

test "stopped sand stays stopped until the count changes by 100 in six seconds, either way" {
  stop: List<Int> = List.filled(7, 500)
  expect verdicts(stop + [599, 599, 599, 599, 599, 599, 698]) == "------hhhhhhhh"
  expect verdicts(stop + [510, 520, 530, 540, 550, 600, 600]) == "------hhhhhh--"
  expect verdicts(stop + [401, 400]) == "------hh-"
}

test "a trickle carries stopped sand from held to finished, and back" {
  expect verdicts(List.filled(7, 1850) + [1899, 1900, 1899]) == "------hhfh"
}
