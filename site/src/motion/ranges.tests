import ../fixtures { tank_with }
import ../rules/grid { height }
import ../rules/sand { Sand }
import ../snapshot { Contents }
import ./line { Line }
import ./skyline { skyline_of }

test "a range is remembered as the viewer saw it, and the others move back" {
  tank = tank_with((x, y) => if (x < 10 and y < 30) or y >= height - 5 { Sand.iron } else { none })
  (shades, line) = (Contents(tank.cells, [], []).shades, Line { level: 180.0 })
  var ranges = Ranges(1)
  ranges.remember(skyline_of(shades, line, false))
  ranges.remember(skyline_of(shades, line, true))
  for _ in 0..600 { ranges.step() }

  heights = [0, width - 1, width, 2 * width - 1].map(at => ranges.shown[at].round())
  expect heights == [0, 30, 5, 5]
  expect (ranges.shown[2 * width] - Ranges(1).shown[0]).abs() < 0.1
}

test goes_into_the_distance {
  [0, 119], 49, 600 => false
  [0, 119], 50, 10  => true
  [0, 120], 0, 10   => true
  [0, 120], 100, 9  => false
}
