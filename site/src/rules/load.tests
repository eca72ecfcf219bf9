import ../fixtures { plain_weight_on, tank_with }
import ../motion/dice { roll_at }
import ./bubble { Radius }
import ./sand { Sand }

test "a bubble bears each stack that stands on it, as far as the first water" {
  var tank = tank_with((x, y) => match (x, y) {
    (50, 85..=89) => Sand.iron
    (50, 70..=83) => Sand.iron
    (60, 94..=96) => Sand.quartz
    (61, 90..=99) => Sand.iron
    (50, 111..=112) => Sand.ochre
    (30..=39, 100) => Sand.chalk
    else => none
  })

  bubble = Bubble { x: 50, y: 100, radius: 10 }
  expect tank.blow_in(bubble)
  expect weight_on(bubble, bubble, tank.cells, :south) == 5 * 5 + 3 * 2
  expect weight_on(bubble, bubble, tank.cells, :north) == 2 * 3
  expect weight_on(bubble, bubble, tank.cells, :east) == 10 * 1
}

test "a stack in the crevice between two bubbles counts once" {
  var tank = tank_with((x, y) => if x == 60 and 66 <= y < 97 { Sand.iron } else { none })
  (west, east) = (Bubble { x: 50, y: 100, radius: 10 }, Bubble { x: 70, y: 100, radius: 10 })
  expect tank.blow_in(west) and tank.blow_in(east)
  expect west.covers(60, 97) and east.covers(60, 97)
  expect weight_on(west, east, tank.cells, :south) == 31 * 5

  // Counted twice, it would beat their cling of 300.
  expect not tank.reshape(1, Bubble { ..east, x: 71 })
}

type Nearby = Int where 0 <= it < 40
data NearbyBubble { x: Nearby, y: Nearby, radius: Radius }

// They're in a corner, so that bubbles are flattened against the frame and stacks reach it.
test "the weight on two bubbles in porous sand agrees with a slow model" (
  pair: [NearbyBubble; 2],
  down: Direction,
  seed: u8,
) {
  bubbles = pair.map(it => Bubble { x: it.x, y: it.y, radius: it.radius })
  var tank = tank_with((x, y) => {
    if x >= 70 or y >= 70 or bubbles.any(bubble => bubble.covers(x, y)) { return none }
    Sand.all.get((roll_at(x, y + 70 * Int(seed)) * 6.3).to_int_clamped())
  })

  for bubble in bubbles { expect tank.blow_in(bubble) }
  expect weight_on(bubbles[0], bubbles[1], tank.cells, down)
    == plain_weight_on(bubbles[0], bubbles[1], tank.cells, down)
}
