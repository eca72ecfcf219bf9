import ../motion/contact { joints_of }
import ../motion/dice { Dice }
import ../motion/syringe { fewest_bubbles, most_bubbles }
import ../partings { Causes }
import ../rules/clock { steps_per_second }
import ../rules/sand { Sand }

fn widest_gap(world: World) -> F64 {
  bodies = world.raft.bodies
  joints_of(bodies).map(joint => bodies[joint.west].clearance(bodies[joint.east])).max() else 0.0
}

// A column that has no stream near it.
fn dry_column(world: World) -> Int {
  List.filled_by(10, k => 60 + k * 50).first_where(x => falling_near(world, x) == 0)
    else panic("there are streams everywhere")
}

// A click is over in a step, a finger rests for a moment, and the keys slide in from the water.
fn tap_somehow(edit world: World, x: Int, edit dice: Dice, edit causes: Causes) {
  (steps, from_depth) = [(1, 0.0), (8, 0.0), (45, 64.0)][dice.between(0.0, 3.0).to_int_clamped()]
  y = world.raft.line.y_at(F64(x)) + dice.between(-4.0, 4.0)
  world.touch(F64(x), y + from_depth * F64(world.tank.down.dy))
  world.touch(F64(x), y)
  run_audited(edit world, steps, edit causes)
  world.let_go()
}

// ---- Pushing and stirring

test "a fingertip that's held in the row makes a hole, which closes up after it" {
  set_time_limit(120s)
  var world = World(1)
  level = world.raft.line.level.to_int_clamped()
  expect world.tank.at(300, level) == :air
  world.touch(300.0, F64(level))
  run_for(edit world, 2)
  expect every x in 295..=305 { world.tank.at(x, level) != :air }

  // It slides out of the row before it's lifted, so it leaves no gap.
  world.touch(300.0, 200.0)
  run_for(edit world, 1)
  world.let_go()
  run_for(edit world, 6)
  expect world.tank.bubbles.all(bubble => (F64(bubble.y) - world.raft.line.level).abs() < 30.0)
  expect widest_gap(world) < 9.0
}

test "a stroke through the water sets it moving the same way" {
  var world = World(1)
  world.touch(200.0, 200.0)
  world.touch(400.0, 200.0)
  for _ in 0..40 { world.step() }
  expect world.current.at(300.0, 200.0).x > 0.4
}

test "a fingertip that has slid off the glass doesn't stir the water" {
  var stroked = World(1), untouched = World(1)
  stroked.touch(-150.0, 150.0)
  stroked.touch(-150.0, 330.0)
  run_for(edit stroked, 1)
  run_for(edit untouched, 1)
  expect stroked.current.at(6.0, 250.0) == untouched.current.at(6.0, 250.0)
}

// ---- A tap starts a stream

test "a tap on the row starts a stream there, and a tap in open water doesn't" {
  set_time_limit(120s)
  is_on_row = each(true, false)
  var world = World(1)
  run_for(edit world, 3)
  x = dry_column(world)
  world.touch(F64(x), if is_on_row { world.raft.line.level } else { 200.0 })
  world.let_go()
  run_for(edit world, 4)
  expect (falling_near(world, x) > 20) == is_on_row
}

test "a tap on a crowded row starts a stream there" {
  set_time_limit(5m)
  (seed, air, seconds, x) =
    each((1, 36, 20, 88), (1, 33, 20, 408), (7, 33, 20, 408), (2, 36, 20, 568), (7, 36, 70, 368))

  var world = opened(u32(seed), air: air)
  run_for(edit world, seconds)
  tap(edit world, x)
  run_for(edit world, 5)
  expect has_stream_at(world, x)
}

test "at any air and either way up, a tap under deep sand starts a stream within the rule of cling" {
  set_time_limit(20m)
  (air, is_turned) = (each(fewest_bubbles..=most_bubbles), each(false, true))
  var world = opened(u32(air)), dice = Dice(u32(air)), causes = Causes {}
  if is_turned {
    pour_until(edit world, 55)
    world.turn_over()
  }

  world.set_air(air)
  run_for(edit world, 12)
  for x in places_to_tap(world, edit dice) {
    var tapped = copy world
    tap_somehow(edit tapped, x, edit dice, edit causes)
    run_audited(edit tapped, 5 * steps_per_second, edit causes)
    expect has_stream_at(tapped, x)
  }
}

test "a tap doesn't part bubbles whose sand is too light for it" {
  set_time_limit(5m)
  var world = world_stopped_at(50), causes = Causes {}
  run_for(edit world, 8)
  world.touch(each(150.0, 300.0), world.raft.line.level)
  world.let_go()
  run_audited(edit world, 5 * steps_per_second, edit causes)
  expect causes == Causes {} and world.snapshot().status == :held(50)
}

// ---- Taps that compete for room

test "taps in quick succession each start a stream, and in a full row only the last one lasts" {
  set_time_limit(5m)
  var world = opened(1, air: most_bubbles)
  run_for(edit world, 20)
  places = [200, 500, 350]
  for x in places {
    tap(edit world, x)
    run_for(edit world, 1)
  }

  run_for(edit world, 2)
  for x in places {
    expect has_stream_at(world, x)
    run_for(edit world, 1)
  }

  run_for(edit world, 30)
  expect [50, 200, 350, 500].filter(x => has_stream_at(world, x)) == [350]
}

test "a tap that starts no stream doesn't take the place of the only one" {
  set_time_limit(5m)
  var world = world_with((x, y) => if x < 250 and 20 < y < 88 { Sand.ochre } else { none })
  world.set_air(most_bubbles)
  run_for(edit world, 8)
  tap(edit world, 60)
  run_for(edit world, 6)
  tap(edit world, each(500, 575))
  run_for(edit world, 10)
  expect [60, 140, 220].filter(x => has_stream_at(world, x)) == [60]
}

test "tapping one place again and again leaves the other streams running" {
  set_time_limit(5m)
  var world = opened(1)
  x = dry_column(world)
  tap(edit world, x)
  run_for(edit world, 6)
  others = List
    .filled_by(world.raft.bodies.size, k => k)
    .filter(k => world.raft.gaps.by_sand[k].is_open())
    .map(k => world.raft.bodies[k].x.to_int_clamped())
  for _ in 0..5 {
    tap(edit world, x)
    run_for(edit world, 1)
  }

  run_for(edit world, 10)
  expect others.size >= 3 and (others + [x]).all(place => has_stream_at(world, place))
}
