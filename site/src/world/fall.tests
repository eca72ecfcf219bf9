import ../motion/syringe { fewest_bubbles }
import ../partings { Causes }

// The count of fallen grains that's taken in the step which begins at this time.
fn count_at(edit world: World, minutes: Int, seconds: Int) -> Int {
  run_until(edit world, minutes, seconds)
  world.step()
  world.progress.counts.last() else panic("nothing has been counted")
}

// ---- Held or finished

test "sand that stops short of 95% isn't finished, and the frame doesn't turn itself over" {
  set_time_limit(5m)
  percent = each(50, 94)
  var world = world_stopped_at(percent)
  for _ in 0..60 {
    run_for(edit world, 1)
    expect world.snapshot().status != :finished and world.pose.half_turns == 0
  }

  expect world.snapshot().status == :held(percent)
}

test "sand that stops at 95% is finished" {
  set_time_limit(120s)
  var world = world_stopped_at(95)
  run_for(edit world, 10)
  expect world.progress.percent == 95 and world.snapshot().status == :finished
}

test "the sand is no longer said to be held once it runs again" {
  set_time_limit(120s)
  var world = world_stopped_at(50)
  run_for(edit world, 10)
  expect world.snapshot().status == :held(50)
  world.set_air(fewest_bubbles)
  run_for(edit world, 5)
  expect world.snapshot().status is :falling(51..=100)
}

test "a last few grains don't take back a finished range" {
  set_time_limit(10m)
  var world = opened(68)
  run_until_finished(edit world)
  finished_at = time_of(world)
  expect finished_at <= 3m + 20s
  while world.pose.half_turns == 0 {
    expect world.status() == :finished
    world.step()
  }

  expect 20s <= time_of(world) - finished_at <= 21s
}

// ---- Whole falls

test "the usual fall takes three to five minutes, is left on show, and is then turned over" {
  set_time_limit(10m)
  var world = opened(1), causes = Causes {}
  start = world.clock.seconds()
  expect let_fall(edit world, edit causes) == 0
  expect 180.0 <= world.clock.seconds() - start <= 300.0
  run_for(edit world, 19)
  expect world.snapshot().status == :finished and world.pose.half_turns == 0
  run_for(edit world, 1)
  expect world.pose.half_turns == 1
}

test "left alone, nearly all the sand falls into peaks, and the bubbles reach the top" {
  set_time_limit(10m)
  var world = World(1)
  world.set_air(25)  // With less air it's over sooner.
  run_until_finished(edit world)
  expect world.clock.seconds() < 200.0 and world.progress.percent >= 97
  expect world.tank.bubbles.all(bubble => bubble.y < 45)
  world.turn_over()
  for _ in 0..600 { world.ranges.step() }
  skyline = world.ranges.shown[..width]
  expect (skyline.max() else 0) - (skyline.min() else 0) > 30
}

test "with the most air, a whole fall ends within half an hour, and isn't finished early" {
  set_time_limit(20m)
  var world = opened(5, air: 36), causes = Causes {}
  _ = let_fall(edit world, edit causes)

  // That's much slower than the usual fall.
  expect world.clock.seconds() > 8.0 * 60.0
}

test "a full frame of air at a tilt neither gives up nor turns over" {
  set_time_limit(10m)
  var world = opened(8), percents = List<Int>()
  world.set_air(36)
  world.tilt_to(10)
  for _ in 0..=120 {
    percents.push(world.progress.percent)
    run_for(edit world, 1)
    expect world.snapshot().status != :finished and world.pose.half_turns == 0
  }

  expect percents[120] > percents[15]
}

// The last of the sand is the hardest to let through, so the rest is poured out quickly.
test "at any air and tilt, and either way up, a stop is only a pause and the fall ends" {
  set_time_limit(20m)
  (seed, air, tilt, is_turned) = each(
    (342, 36, 25, false),
    (490, 36, 0, false),
    (1, 36, -25, true),
    (2, 33, -10, false),
    (3, 30, 25, true),
    (4, 22, -25, false),
  )

  var world = opened(u32(seed), air: fewest_bubbles), causes = Causes {}
  world.tilt_to(tilt)
  if is_turned {
    world.turn_over()
    run_for(edit world, 5)
  }

  pour_until(edit world, 84)
  world.set_air(air)
  expect let_fall(edit world, edit causes) < 55
}

// ---- Recorded falls

// These are recorded, and not worked out. Only a change that's meant to alter every fall should
// alter them.
test "a fall that nobody touches is the same as ever, grain for grain" {
  set_time_limit(5m)
  (seed, air, expected) = each((1, 30, 1426693051), (2, 36, 3226020139), (3, 22, 3965776594))
  var world = opened(u32(seed), air: air)
  run_for(edit world, 30)
  world.turn_over()
  run_for(edit world, 15)
  expect fingerprint(world) == expected
}

test "a fall with a mark and a tap is the same as ever, to the grain" {
  set_time_limit(5m)
  var world = opened(1, air: 33, marks: [140])
  run_until(edit world, 0, 10)
  tap(edit world, 408)
  expect count_at(edit world, 1, 0) == 36_587
}

test "a tilted fall that's marked, turned and cleared is the same as ever, to the grain" {
  set_time_limit(10m)
  var world = opened(2, marks: [200, 270])
  world.tilt_to(10)
  run_until(edit world, 0, 45)
  world.turn_over()
  expect count_at(edit world, 1, 30) == 47_416
  run_until(edit world, 1, 40)
  world.clear_marks()
  expect count_at(edit world, 2, 0) == 57_001
}

test "a fall with two taps on a full row is the same as ever, to the grain" {
  set_time_limit(5m)
  var world = opened(3, air: 36)
  for (seconds, x) in [(20, 88), (30, 488)] {
    run_until(edit world, 0, seconds)
    tap(edit world, x)
  }

  expect count_at(edit world, 1, 0) == 33_837
}
