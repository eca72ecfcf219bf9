import ../motion/syringe { fewest_bubbles }

// Expects the frame to turn itself over in the step that begins at this time, and no sooner.
fn expect_turn_at(edit world: World, minutes: Int, seconds: Int) {
  before = world.pose.half_turns
  run_until(edit world, minutes, seconds)
  expect world.pose.half_turns == before
  world.step()
  expect world.pose.half_turns == before + 1
}

// ---- A finished range's 20 seconds on show

test "a finished range is left on show, and then the frame turns itself over if it may" {
  set_time_limit(120s)
  may_turn = each(true, false)
  var world = finished_world()
  world.set_turns(if may_turn { :soon } else { :never })
  run_for(edit world, 20)
  expect world.snapshot().status == :finished and not world.pose.is_upside_down()
  run_for(edit world, 7)
  expect world.pose.is_upside_down() == may_turn
  expect (world.snapshot().status == :falling(0)) == may_turn
}

test "a finished range gets all of its 20 seconds on show" {
  set_time_limit(5m)
  var world = opened(1, air: 22)
  run_until_finished(edit world)
  finished_at = time_of(world)
  while world.pose.half_turns == 0 { world.step() }
  expect time_of(world) - finished_at == 20s
}

test "a range that a last trickle finishes, after a long stop, is still left on show" {
  set_time_limit(120s)
  var world = world_stopped_at(94)
  run_for(edit world, 30)

  // Twenty more grains are too few to count as movement.
  world.tank = world_stopped_at(95).tank
  for _ in 0..20 {
    run_for(edit world, 1)
    expect world.snapshot().status == :finished
  }

  world.step()
  expect world.pose.is_upside_down()
}

test "a mark keeps a finished range on show, and it gets its full 20 seconds once that's gone" {
  set_time_limit(10m)
  var world = opened(1, air: 22)
  run_until_finished(edit world)
  mark(edit world, [288])
  run_for(edit world, 120)
  expect world.snapshot().status == :finished and world.pose.half_turns == 0
  world.clear_marks()
  run_for(edit world, 18)
  expect world.pose.half_turns == 0
  run_for(edit world, 7)
  expect world.pose.half_turns == 1
}

test "even a mark that's gone within a step starts the 20 seconds again" {
  set_time_limit(120s)
  var world = finished_world()
  run_for(edit world, 20)
  mark(edit world, [288])
  world.clear_marks()
  run_for(edit world, 20)
  expect world.pose.half_turns == 0
  run_for(edit world, 1)
  expect world.pose.half_turns == 1
}

// ---- A chosen time

test "every 5 minutes, the frame turns over at 5:00 and again at 10:00" {
  set_time_limit(20m)
  var world = opened(1, air: 22, turns: :every_5)
  run_until(edit world, 1, 30)
  expect world.snapshot().status == :finished and world.pose.half_turns == 0
  run_until(edit world, 3, 0)
  expect world.snapshot().countdown == 120
  expect_turn_at(edit world, 5, 0)
  expect world.snapshot().countdown is none
  expect_turn_at(edit world, 10, 0)
  run_until(edit world, 10, 10)
  expect world.pose.half_turns == 2
}

test "every 10 minutes, the frame turns over at 10:00, and that range is the nearest far one" {
  set_time_limit(20m)
  var world = opened(2, turns: :every_10)
  before = far_ranges(world)
  run_until(edit world, 9, 50)
  heaps = heaps_of(world)
  expect world.pose.half_turns == 0
  expect_turn_at(edit world, 10, 0)
  run_until(edit world, 10, 10)
  expect far_ranges(world)[width..] == before[..2 * width]
  shown = world.snapshot().ranges
  expect every x in 0..width { (shown[x] - F32(heaps[x])).abs() <= 3 }
}

test "a turn by hand starts the time again" {
  set_time_limit(20m)
  var world = opened(1, air: 22, turns: :every_5)
  run_until(edit world, 2, 0)
  world.turn_over()
  expect_turn_at(edit world, 7, 0)
}

test "a time that has passed already is due at once, and one that hasn't isn't" {
  set_time_limit(20m)
  var world = opened(1, air: 22, turns: :never)
  run_until(edit world, 7, 0)
  expect world.snapshot().status == :finished and world.pose.half_turns == 0

  var patient = copy world
  patient.set_turns(:every_10)
  world.set_turns(:every_5)
  run_until(edit patient, 7, 2)
  run_until(edit world, 7, 2)
  expect patient.pose.half_turns == 0 and world.pose.half_turns == 1 and world.pose.angle > 1.0
}

test "choosing a longer time puts the turn off" {
  set_time_limit(20m)
  var world = opened(1, air: 22, turns: :every_5)
  run_until(edit world, 3, 0)
  world.set_turns(:every_30)
  expect world.snapshot().countdown == 27 * 60
  run_until(edit world, 5, 10)
  expect world.pose.half_turns == 0
}

test "neither a tilt nor a change of choice starts the time again" {
  set_time_limit(20m)
  var world = finished_world()
  world.set_turns(:every_10)
  run_until(edit world, 1, 0)
  world.tilt_to(20)
  world.set_turns(:every_30)
  expect_turn_at(edit world, 30, 0)
}

// ---- What a turn that's due waits for

test "a turn that's due waits for the fall to finish, and for its 20 seconds on show" {
  set_time_limit(20m)
  var world = opened(5, air: 36, turns: :every_5)
  run_until(edit world, 5, 10)
  expect world.snapshot().status != :finished and world.pose.half_turns == 0

  // From here on it goes just as it would with Soon.
  world.set_air(fewest_bubbles)
  var soon = copy world
  soon.set_turns(:soon)
  while soon.pose.half_turns == 0 {
    soon.step()
    world.step()
    expect world.pose.half_turns == soon.pose.half_turns
  }

  expect fingerprint(world) == fingerprint(soon)
}

test "a turn that's due waits for a hold to end, and for 20 seconds after a mark" {
  set_time_limit(20m)
  var world = finished_world()
  world.set_turns(:every_5)
  run_until(edit world, 4, 58)
  var touched = copy world, gripped = copy world
  touched.touch(288.0, 200.0)
  run_until(edit touched, 5, 10)
  touched.let_go()
  expect touched.pose.half_turns == 0
  expect_turn_at(edit touched, 5, 10)

  gripped.set_gripped(true)
  run_until(edit gripped, 5, 10)
  gripped.set_gripped(false)
  expect gripped.pose.half_turns == 0
  expect_turn_at(edit gripped, 5, 10)

  mark(edit world, [288])
  run_until(edit world, 5, 30)
  world.clear_marks()
  expect world.pose.half_turns == 0
  expect_turn_at(edit world, 5, 50)
}

// ---- The countdown

test "the countdown is right to a second, even for a range that's finished near the time or after" {
  set_time_limit(20m)
  var world = world_stopped_at(50), counts = List<(Int, Int)>()
  world.set_turns(:every_5)

  // A turn by hand seldom comes on a whole second.
  for _ in 0..77 { world.step() }
  world.clock.note_turn()
  run_until(edit world, 4, each(15, 45, 70))
  world.tank = finished_world().tank
  while world.pose.half_turns == 0 {
    if world.snapshot().countdown is some(seconds) { counts.push((world.clock.steps, seconds)) }
    world.step()
  }

  expect counts.size >= 20 * 60 and world.clock.steps > 77 + 5 * 60 * 60
  turned_at = world.clock.turned_at else panic("the frame hasn't turned")
  expect every (step, seconds) in counts { (step + seconds * 60 - turned_at).abs() <= 60 }
}

test "the countdown for a range that's finished late starts with all 20 seconds" {
  set_time_limit(20m)
  var world = opened(1, air: 34, turns: :every_5)
  run_until_finished(edit world)
  expect time_of(world) > 5m and world.snapshot().countdown == 20
}

test "a late spill of some 55 grains doesn't take back the countdown" {
  set_time_limit(10m)
  var world = opened(78, turns: :every_5)
  run_until(edit world, 2, 55)
  for left in reverse 1..=125 {
    expect world.snapshot().countdown == left
    run_for(edit world, 1)
  }

  expect_turn_at(edit world, 5, 0)
}
