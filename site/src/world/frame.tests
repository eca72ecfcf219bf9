import ../drawing/camera { Camera }
import ../motion/dice { Dice }
import ../rules/grid { Direction, height }
import ../rules/sand { Sand }

// Turns the frame over, and returns the range that went into the distance.
fn send_range(edit world: World) -> List<F32> {
  before = far_ranges(world)
  world.turn_over()
  expect far_ranges(world)[width..] == before[..2 * width]
  far_ranges(world)[..width]
}

fn steepest_step(skyline: [F32]) -> F32 {
  List.filled_by(width - 1, x => (skyline[x + 1] - skyline[x]).abs()).max() else 0
}

// The percentage of the cells around a place that are drawn as part of a heap. The place is as the
// viewer sees it, by its column and its height.
fn solidity(world: World, shades: [u8], column: Int, level: Int) -> Int {
  var cells = 0, solid = 0
  for across in max(column - 2, 0)..=min(column + 2, width - 1) {
    for up in max(level - 3, 0)..=max(level + 3, 0) {
      at = (height - 1 - up) * width + across
      cells += 1
      solid += Int(shades[if world.pose.is_upside_down() { shades.size - 1 - at } else { at }] > 0)
    }
  }

  solid * 100 / cells
}

// ---- Which way is down

test "all through a turn, the tank's down points down the screen" {
  set_time_limit(120s)
  var world = finished_world(), downs = List<Direction>()
  is_clockwise = each(true, false)
  world.tilt_to(10)
  for _ in 0..2 {
    world.turn_over(is_clockwise: is_clockwise)
    for _ in 0..120 {
      world.step()
      (down, camera) = (world.tank.down, Camera(world.snapshot().angle, vec2(800, 600), 0))
      on_screen = camera.to_room(vec2(F32(down.dx), F32(down.dy))) - camera.to_room(vec2(0, 0))
      expect on_screen.y > 0.7
      if downs.last() != down { downs.push(down) }
    }
  }

  (first, second) = if is_clockwise {
    (Direction.east, Direction.west)
  } else {
    (Direction.west, Direction.east)
  }

  expect downs == [:south, first, :north, second, :south]
}

// ---- Which turns send a range into the distance

test "turning the frame over and straight back leaves the far ranges alone" {
  set_time_limit(120s)
  var world = opened(1)
  before = far_ranges(world)
  world.turn_over()
  run_for(edit world, 1)
  world.turn_over()
  expect far_ranges(world) == before
}

test "a range needs all of its ten seconds to settle, wherever in a second the last turn came" {
  set_time_limit(5m)
  var world = world_with((_, y) => if y < 20 { Sand.iron } else { none })
  for _ in 0..each(0, 1, 59) { world.step() }
  world.turn_over()
  for _ in 0..599 { world.step() }
  var early = copy world
  early.turn_over()
  expect far_ranges(early) == far_ranges(world)
  world.step()
  expect send_range(edit world).any(cells => cells >= 20)
}

test "whenever the frame is turned, a range goes into the distance whole or not at all" {
  set_time_limit(10m)
  seed: u32 = each(1, 2, 3)
  var world = opened(seed), dice = Dice(seed)
  for turn in 0..=11 {
    // The sand is still tumbling at most of these turns, and has settled by the last.
    steps = if turn == 11 { 700.0 } else { dice.roll().powi(2) * 700.0 }
    for _ in 0..steps.to_int_clamped() { world.step() }
    before = far_ranges(world)
    world.turn_over(is_clockwise: dice.chance(0.5))
    after = far_ranges(world)
    if after == before and turn < 11 { continue }

    expect after[width..] == before[..2 * width]
    expect after[..width].sum() > F32(world.tank.amounts.sum()) * 0.45
    expect every x in 1..width { (after[x] - after[x - 1]).abs() <= 12 }
  }
}

test "a mountain that one mark has made goes into the distance, but its first low heap doesn't" {
  set_time_limit(10m)
  var world = opened(1)
  run_until_finished(edit world)
  mark(edit world, [288])
  world.turn_over()
  run_for(edit world, 60)
  var early = copy world
  expect heaps_of(early).all(heap => heap < 100)
  early.turn_over()
  expect far_ranges(early) == far_ranges(world)

  run_for(edit world, 180)
  expect world.snapshot().status is :falling(0..=49)
  skyline = send_range(edit world).map(cells => cells.to_int_clamped())
  expect has_peaks_at(skyline, [288], lowest: 150)
}

test "the first mountain in README.md is nearly half as high as the glass, and goes into the distance" {
  set_time_limit(10m)
  var world = opened(1, marks: [width / 2])

  // That's a minute and a half with Hurry.
  run_for(edit world, 3 * 90)
  expect has_peaks_at(heaps_of(world), [width / 2], lowest: 160)
  skyline = send_range(edit world).map(cells => cells.to_int_clamped())
  expect has_peaks_at(skyline, [width / 2], lowest: 160)
}

// ---- A far range's outline

test "a range that has settled goes into the distance just as it lies" {
  set_time_limit(10m)
  var world = opened(1, air: 22)
  run_for(edit world, 75)
  world.turn_over()
  run_for(edit world, 65)
  heights = List.filled_by(width, column => {
    var grains = 0
    while world.tank.at(width - 1 - column, grains) is :grain(_) { grains += 1 }
    F32(grains)
  })

  skyline = send_range(edit world)
  expect every x in 0..width { (skyline[x] - heights[x]).abs() <= 3 }
  summit = List.filled_by(width, x => x).max_by(x => skyline[x]) else 0
  expect 134 <= skyline[summit] <= 140 and (summit - 208).abs() <= 5
}

test "a range that sand is pouring onto goes into the distance with its peaks, and no spikes" {
  set_time_limit(10m)
  (seed, air, seconds, x, lowest) = each((1, 22, 30, 212, 120), (2, 24, 32, 535, 130))
  var world = opened(u32(seed), air: air)
  run_for(edit world, 75)
  world.turn_over()
  run_for(edit world, seconds)
  skyline = send_range(edit world)
  expect steepest_step(skyline) <= 12
  expect F32(lowest) <= (skyline[x - 20..=x + 20].max() else 0) <= F32(lowest + 30)
}

test "whatever the air, the tilt and the moment, a far range is the outline of the heaps on show" {
  set_time_limit(20m)
  (air, tilt) = each((22, 0), (23, 0), (25, 0), (28, 0), (36, 0), (22, 25), (24, -25), (26, 10))
  var world = opened(u32(air)), dice = Dice(u32(air)), ranges = 0
  pour_until(edit world, 55)
  world.set_air(air)
  world.tilt_to(tilt)
  for moment in 0..24 {
    if moment == 6 { world.turn_over() }
    for _ in 0..dice.between(30.0, 200.0).to_int_clamped() { world.step() }
    var turned = copy world
    turned.turn_over()
    if far_ranges(turned) == far_ranges(world) { continue }
    expect far_ranges(turned)[width..] == far_ranges(world)[..2 * width]
    (shades, skyline) = (world.snapshot().contents.shades, far_ranges(turned)[..width])
    ranges += 1
    expect steepest_step(skyline) <= 12
    for x, level in skyline.map(cells => cells.to_int_clamped()) {
      // There's a heap just under the outline, or just beside that on a steep flank. In a tilted
      // frame, it may be only a film on the wall.
      beside = [max(x - 3, 0), x, min(x + 3, width - 1)]
      least = if tilt == 0 { 50 } else { 30 }
      expect level < 12 or beside.any(near => solidity(world, shades, near, level - 12) >= least)

      // There's none just over it, unless a tilt makes one overhang.
      expect tilt != 0 or solidity(world, shades, x, level + 12) <= 60
    }
  }

  expect ranges >= 6
}
