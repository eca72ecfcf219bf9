import ../fixtures { tank_with }
import ../rules/sand { Sand }
import ./current { Current }
import ./filling { first_level, first_row }
import ./grains { Grains }
import ./slope { Slopes }

// Four bubbles in a ring, with sand shut in between them.
fn knotted_tank() -> Tank {
  var tank =
    tank_with((x, y) => if (x - 300).abs() + (y - 200).abs() <= 2 { Sand.iron } else { none })
  for (dx, dy) in [(-9, -9), (9, -9), (-9, 9), (9, 9)] {
    expect tank.blow_in(Bubble { x: 300 + dx, y: 200 + dy, radius: 10 })
  }

  tank
}

test "a knot of bubbles around some sand comes undone, and rises to the top" {
  var tank = knotted_tank()
  var raft = Raft(tank.bubbles, 190, 1)
  var grains = Grains(1), current = Current()
  for _ in 0..900 {
    tank.expose_to(raft.sources(none, 30))
    raft.step(edit tank, Gravity(0.0), none)
    grains.step(edit tank, edit current, Slopes(Gravity(0.0), raft.line))
  }

  // The bubble that the sand lies on may stay tucked under the others.
  expect tank.bubbles.count(bubble => bubble.y < 12) >= 3
  expect tank.bubbles.all(bubble => bubble.y < 32)
}

test "bubbles with no load on them rise together, and none lets go" {
  var tank = tank_with((_, _) => none)
  for k in 0..10 {
    expect tank.blow_in(Bubble { x: 200 + 20 * k, y: 300, radius: 10 })
  }

  var raft = Raft(tank.bubbles, 300, 1)
  for _ in 0..400 {
    tank.expose_to(raft.sources(none, 30))
    raft.step(edit tank, Gravity(0.0), none)
    expect every k in 1..10 { tank.bubbles[k - 1].touches(tank.bubbles[k]) }
  }

  expect tank.bubbles.all(bubble => bubble.y < 12)
}

test "a bubble that can't swell is drawn out, and blown again where it can" {
  var tank = tank_with((x, y) => if y >= 300 and (x - 300).abs() + (y - 330).abs() > 6 {
    Sand.iron
  } else {
    none
  })

  for bubble in first_row(1, 29) { expect tank.blow_in(bubble) }
  expect tank.blow_in(Bubble { x: 300, y: 330, radius: 3 })
  var raft = Raft(tank.bubbles, first_level, 1)
  for _ in 0..120 {
    tank.expose_to(raft.sources(none, 30))
    raft.adjust_air(edit tank, 30, Gravity(0.0))
    raft.step(edit tank, Gravity(0.0), none)
  }

  expect tank.bubbles.size == 30 and tank.bubbles[29].radius == 14
  expect tank.at(300, 330) == :water
}
