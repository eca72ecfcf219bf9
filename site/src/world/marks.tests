import ../motion/dice { Dice }
import ../motion/syringe { fewest_bubbles, most_bubbles }
import ../partings { Causes }
import ../rules/clock { steps_per_second }

fn leaks_apart_from(world: World, places: [Int]) -> Bool {
  coming_through(world).count(x => places.all(place => (place - x).abs() > 45)) >= 8
}

// ---- Which marks are live

test "only the oldest mark runs in a full row, and the next comes alive when there's room" {
  set_time_limit(5m)
  var world = opened(1, air: 36, marks: [430, 140])
  run_for(edit world, 20)
  expect streams_among(world, [140, 430]) == [430]
  expect world.snapshot().pins == [Pin { x: 430, is_live: true }, Pin { x: 140, is_live: false }]
  world.set_air(33)
  run_for(edit world, 20)
  expect streams_among(world, [140, 430]) == [140, 430]
  expect world.snapshot().pins.all(pin => pin.is_live)
}

test "removing a bright pin gives its place to the oldest dim one" {
  set_time_limit(120s)
  var world = opened(1, air: 36, marks: [430, 140, 288])
  expect world.snapshot().pins.map(pin => (pin.x, pin.is_live))
    == [(430, true), (140, false), (288, false)]
  mark(edit world, [430])
  expect world.snapshot().pins == [Pin { x: 140, is_live: true }, Pin { x: 288, is_live: false }]
}

test "at any air, there's said to be room for another mark just if setting it gives a bright pin" {
  set_time_limit(5m)
  var world = finished_world()
  for air in fewest_bubbles..=most_bubbles {
    world.set_air(air)
    world.clear_marks()
    for x in [50, 150, 250, 350, 450] {
      has_room = world.snapshot().has_room_for_mark
      _ = world.tap_mark(x)
      expect has_room == world.snapshot().pins.has(Pin { x, is_live: true })
    }
  }
}

test "four dry marks leave no room for a fifth, until one is removed" {
  set_time_limit(10m)
  var world = opened(5, marks: [70, 210, 360, 500])
  run_until(edit world, 3, 0)
  expect world.snapshot().status == :held(94) and not world.snapshot().has_room_for_mark
  mark(edit world, [360])
  expect world.snapshot().has_room_for_mark
}

// ---- Their streams

test "at any air and either way up, a mark starts a stream within the rule of cling, and other gaps close" {
  set_time_limit(20m)
  (air, is_turned) = (each(22, 26, 30, 32, 34, 36), each(false, true))
  var world = opened(u32(air)), dice = Dice(u32(air)), causes = Causes {}
  if is_turned {
    pour_until(edit world, 55)
    world.turn_over()
  }

  world.set_air(air)
  run_for(edit world, 12)
  for x in places_to_tap(world, edit dice).map(it => in_tank(world, it)) {
    var twin = copy world
    mark(edit twin, [x])
    run_audited(edit twin, 5 * steps_per_second, edit causes)
    expect streams_among(twin, [x]) == [x]
    run_audited(edit twin, 5 * steps_per_second, edit causes)
    expect air < usual_bubbles or not leaks_apart_from(twin, [x])
  }
}

test "a mark doesn't part bubbles whose sand is too light for it" {
  set_time_limit(5m)
  var world = world_stopped_at(50), causes = Causes {}
  run_for(edit world, 8)
  mark(edit world, [150, 300])
  run_audited(edit world, 20 * steps_per_second, edit causes)
  expect causes == Causes {} and world.snapshot().status == :held(50)
}

test "a mark pours at the same place, as it's seen, after a turn" {
  set_time_limit(5m)
  var world = opened(2, marks: [150])
  run_for(edit world, 60)
  world.turn_over()
  run_for(edit world, 40)
  expect streams_among(world, [150]) == [150]
}

test "a mark's gap that slips toward a hole by the wall comes back in time to start its stream" {
  set_time_limit(5m)
  var world = opened(108)
  pour_until(edit world, 60)
  world.turn_over()
  world.set_air(33)
  run_for(edit world, 28)
  mark(edit world, [73])
  run_for(edit world, 5)
  expect streams_among(world, [73]) == [73]
}

test "the gap of a mark that's removed, or that goes dim, closes within ten seconds" {
  set_time_limit(5m)
  var world = opened(each(1, 2), air: 33, marks: [430, 140])
  run_for(edit world, 15)
  expect streams_among(world, [140, 430]) == [140, 430]
  if each(false, true) { world.set_air(36) } else { mark(edit world, [140]) }
  run_for(edit world, 10)
  expect streams_among(world, [140, 430]) == [430] and not leaks_apart_from(world, [430])
}

test "rough handling of a marked row loses no grain, parts no bubbles unloaded, and gets its air" {
  set_time_limit(10m)
  seed: u32 = each(1, 2, 3)
  var world = opened(seed, marks: [0, 575]), dice = Dice(seed), causes = Causes {}
  amounts = copy world.tank.amounts
  for _ in 0..50 {
    meddle(edit world, edit dice)
    _ = world.tap_mark(dice.between(21.0, 576.0).to_int_clamped())
    run_audited(edit world, 25, edit causes)
    expect_rules_hold(world, amounts)
    expect world.raft.gaps.by_sand.all(gap => gap.steps_left == 0)
  }

  expect_air_arrives(edit world, most_bubbles)
}

// ---- Sharing the row with taps

test "a tap that there's no room for runs for five seconds, and leaves the mark its place" {
  set_time_limit(5m)
  var world = opened(1, air: 36, marks: [288])
  run_for(edit world, 20)
  tap(edit world, 88)
  run_for(edit world, 5)
  expect streams_among(world, [88, 288]) == [88, 288]
  run_for(edit world, 15)
  expect streams_among(world, [88, 288]) == [288]
}

test "a tap that there's room for lasts beside a mark, until another tap takes its place" {
  set_time_limit(5m)
  var world = opened(1, air: 33, marks: [288])
  run_for(edit world, 5)
  tap(edit world, 88)
  run_for(edit world, 20)
  expect streams_among(world, [88, 288, 488]) == [88, 288]
  tap(edit world, 488)
  run_for(edit world, 20)
  expect streams_among(world, [88, 288, 488]) == [288, 488]
}

test "a mark takes a tapped stream's place, once that has had its five seconds" {
  set_time_limit(5m)
  var world = opened(1, air: 36)
  run_for(edit world, 20)
  tap(edit world, 88)
  mark(edit world, [288])
  run_for(edit world, 5)
  expect streams_among(world, [88, 288]) == [88, 288] and falling_near(world, 88) > 20
  run_for(edit world, 15)
  expect streams_among(world, [88, 288]) == [288]
}

// ---- Their peaks

test "one mark makes one tall peak" {
  set_time_limit(10m)
  var world = opened(1, marks: [150])
  run_for(edit world, 20)
  expect streams_among(world, [150, 300, 400, 500]) == [150]
  run_for(edit world, 220)
  heaps = heaps_of(world)
  expect has_peaks_at(heaps, [150], lowest: 150) and heaps[400..].all(heap => heap <= 90)
}

test "two marks make two peaks, with a valley between them" {
  set_time_limit(10m)
  var world = opened(2, marks: [140, 430])
  run_for(edit world, 240)
  heaps = heaps_of(world)
  expect has_peaks_at(heaps, [140, 430], lowest: 140) and heaps[140..430].any(heap => heap < 90)
}

// Each of these once went wrong, by a leak, by a gap that drifted, or by two peaks that merged.
test "the peaks grow at marks that are close together, by a wall, or set before a turn" {
  set_time_limit(20m)
  (seed, air, first, second, turn_after) = each(
    (8, 31, 486, some(546), none),
    (16, 31, 180, some(240), none),
    (8, 31, 486, some(546), some(60)),
    (13, 36, 518, none, some(60)),
  )

  var marks: List<Int> = [first]
  if second is some(x) { marks.push(x) }
  var world = opened(u32(seed), air: air, marks: marks)
  if turn_after is some(seconds) {
    run_for(edit world, seconds)
    world.turn_over()
  }

  run_for(edit world, 30)
  expect not leaks_apart_from(world, marks)
  run_for(edit world, 210)
  expect has_peaks_at(heaps_of(world), marks)
}

// ---- Running dry

test "a mark runs dry with sand on top, until a tilt brings more or it's cleared" {
  set_time_limit(20m)
  var world = opened(1, marks: [150]), causes = Causes {}
  for _ in 0..600 {
    run_for(edit world, 1)
    expect not world.progress.is_finished() and world.pose.half_turns == 0
  }

  expect world.snapshot().status is :held(0..=89) and streams_among(world, [150]).is_empty()

  // A tilt brings only a trickle, which is thinner than a stream, and too slow to count as one.
  var tilted = copy world
  tilted.tilt_to(-20)
  run_for(edit tilted, 15)
  (trickle, counts) = (coming_through(tilted), tilted.progress.counts)
  expect 40 <= counts[6] - counts[0] < 100 and tilted.snapshot().status is :held(_)
  expect not trickle.is_empty() and trickle.all(x => (x - 150).abs() <= 40)

  world.clear_marks()
  deadline = world.clock.seconds() + 600.0
  _ = let_fall(edit world, edit causes)
  while world.pose.half_turns == 0 and world.clock.seconds() < deadline { world.step() }
  expect world.clock.seconds() < deadline
}

test "a dry mark is said to be dry for as long as it only trickles, and until another pours" {
  set_time_limit(20m)
  var world = opened(1, marks: [150])
  run_until_stopped(edit world)
  expect time_of(world) < 12m
  var percents = List<Int>()
  while time_of(world) < 20m {
    :held(percent) = world.snapshot().status else panic("it's said to fall at {time_of(world)}")
    percents.push(percent)
    run_for(edit world, 1)
  }

  expect percents[percents.size - 1] >= percents[0] + 3
  mark(edit world, [450])
  run_for(edit world, 10)
  expect world.snapshot().status is :falling(_)
}

test "a dry mark that has the only place leaves no room, and one that's set instead pours" {
  set_time_limit(20m)
  var world = opened(1, air: 36, marks: [16])
  run_until_stopped(edit world)
  percent = world.progress.percent
  expect world.snapshot().status == :held(percent) and not world.snapshot().has_room_for_mark
  mark(edit world, [16, 416])
  expect world.snapshot().pins == [Pin { x: 416, is_live: true }]
  run_for(edit world, 60)
  expect world.progress.percent >= percent + 5
}
