import ../rules/bubble { Bubble }
import ../rules/push { Sources }

test "a fingertip that's far outside the frame presses on nothing" {
  (x, y) = each((1e9, 0.0), (0.0, -1e300), (-6000.0, 6000.0))
  sources = Sources { fingertip: Hand(x, y).spot() }
  expect sources.push_on(0, Bubble { x: 0, y: 0, radius: 16 }, :south) == 0
}
