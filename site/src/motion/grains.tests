import math { pi }
import ../fixtures { places_of, tank_with }
import ../rules/sand { Sand }
import ./current { Velocity }
import ./gravity { Gravity }

fn settle(edit tank: Tank, turn: F64, steps: Int) -> Grains {
  var grains = Grains(1), current = Current()
  tank.turn_to(Gravity(turn).down)
  for _ in 0..steps {
    grains.step(edit tank, edit current, Slopes(Gravity(turn), Line { level: 0.0 }))
  }

  grains
}

test "a grain falls to whichever side is lowest" {
  quarter_turns = each(0..4)
  var tank = tank_with((x, y) => if (x, y) == (288, 180) { Sand.iron } else { none })
  _ = settle(edit tank, F64(quarter_turns) * pi / 2.0, 340)
  [(x, y)] = places_of(:iron, tank) else panic("the grain is gone")
  expect [y == height - 1, x == width - 1, y == 0, x == 0][quarter_turns]
}

test "heavy grains sink faster than light ones" {
  var tank = tank_with((x, y) => if y == 0 and x % 100 == 0 { Sand.all[x / 100] } else { none })
  _ = settle(edit tank, 0.0, 300)
  depths = Sand.all.map(sand => places_of(sand, tank)[0].1)
  expect depths == depths.sorted().reversed() and depths[0] > 3 * depths[5]
}

fn heap_height(sand: Sand) -> Int {
  var tank = tank_with((x, y) => if 285 <= x < 291 and y >= 260 { sand } else { none })
  grains = settle(edit tank, 0.0, 900)
  expect grains.loose.is_empty()
  height - places_of(sand, tank)[0].1
}

test "a column slumps into a heap and comes to rest, and light sand lies flatter" {
  (heavy, light) = (heap_height(:iron), heap_height(:chalk))
  expect 12 <= light < heavy <= 30
}

// How far a grain is carried sideways in the first 150 cells of its fall, on average.
fn mean_drift(sand: Sand) -> Int {
  var tank = tank_with((x, y) => if y == 60 and x % 64 == 32 { sand } else { none })
  var grains = Grains(1), current = Current()
  for step in 0..(150.0 / sand.fall_speed).to_int_clamped() {
    current.step(tank, F64(step) / 60.0)
    grains.step(edit tank, edit current, Slopes(Gravity(0.0), Line { level: 0.0 }))
  }

  places_of(sand, tank).sum(((x, _)) => (x % 64 - 32).abs()) / 9
}

test "heavy grains drop straight, while light ones drift" {
  expect mean_drift(:iron) <= 1
  expect mean_drift(:chalk) >= 8
}

test "in a tilted frame, grains fall toward the lower side" {
  var tank = tank_with((x, y) => if (x, y) == (288, 0) { Sand.iron } else { none })
  _ = settle(edit tank, 0.4, 200)
  [(x, y)] = places_of(:iron, tank) else panic("the grain is gone")
  expect (F64(x - 288) / F64(y) - 0.4.tan()).abs() < 0.02
}

test "a strong updraft carries light sand up, and a downdraft doesn't" {
  force = each(-0.3, 0.3)
  var tank = tank_with((x, y) => if (x, y) == (282, 186) { Sand.mica } else { none })
  var grains = Grains(1), current = Current()
  for _ in 0..60 {
    current.push(282.0, 180.0, Velocity { x: 0.0, y: force })
    current.step(tank, 0.0)
    grains.step(edit tank, edit current, Slopes(Gravity(0.0), Line { level: 0.0 }))
  }

  [(_, y)] = places_of(:mica, tank) else panic("the grain is gone")
  expect if force < 0.0 { y < 180 } else { y > 200 }
}
