import math { pi }
import ../fixtures { plain_weight_on }
import ../motion/dice { Dice }
import ../motion/syringe { fewest_bubbles, most_bubbles }
import ../partings { Causes }
import ../rules/clock { steps_per_second }
import ../rules/grid { height }
import ../rules/sand { Sand }

fn grains_between(world: World, top: Int, bottom: Int) -> Int {
  world.tank.cells[top * width..bottom * width].count(cell => cell is :grain(_))
}

// The grains that have left the upper half after eight seconds with this many bubbles.
fn fallen_with(bubbles: BubbleCount) -> Int {
  var world = World(1)
  stock = grains_between(world, 0, height / 2)
  world.set_air(bubbles)
  run_for(edit world, 8)
  expect world.tank.bubbles.size == bubbles
  stock - grains_between(world, 0, height / 2)
}

// ---- Holding the sand

test "the row holds the sand up, and lets a few thin streams through" {
  set_time_limit(120s)
  var world = World(each(1, 2, 3))
  stock = grains_between(world, 0, height / 2)
  run_for(edit world, 10)
  expect stock * 9 / 10 < grains_between(world, 0, height / 2) < stock - 300
  expect 2 <= count_streams(world) <= 6
}

test "after a turn, the bubbles rise under the sand and catch it" {
  set_time_limit(120s)
  var world = World(1)
  range = grains_between(world, height * 3 / 4, height)
  world.turn_over()
  run_for(edit world, 10)

  // South is up now. The range has slumped onto the row, and the rest has sunk to the new floor.
  expect (world.pose.angle - pi).abs() < 0.001
  expect world.tank.bubbles.count(bubble => bubble.y > height * 2 / 3) >= 28
  expect grains_between(world, height * 2 / 3, height) > range * 3 / 4
}

// ---- The rule of cling

test "from the first step of an untouched fall, it's mostly the sand that parts bubbles" {
  set_time_limit(10m)
  var world = World(2), causes = Causes {}
  _ = let_fall(edit world, edit causes)
  expect world.clock.seconds() <= 300.0 and causes.fingertip == 0 and causes.syringe == 0
  expect causes.sand >= 20 and causes.buoyancy * 3 <= causes.sand
}

test "rough handling loses no grain, puts none inside a bubble, and parts none without the load" {
  set_time_limit(5m)
  seed: u32 = each(1, 2)
  var world = World(seed), dice = Dice(seed), causes = Causes {}
  amounts = Sand.all.map(sand => world.tank.cells.count(cell => cell == :grain(sand)))
  for _ in 0..50 {
    meddle(edit world, edit dice)
    run_audited(edit world, 25, edit causes)
    expect_rules_hold(world, amounts)
  }

  expect causes.sand > 0 and causes.buoyancy > 0 and causes.fingertip > 0 and causes.syringe > 0
}

test "tilting a finished range doesn't pull apart the bubbles that lie against the top" {
  set_time_limit(5m)
  var world = opened(1, air: fewest_bubbles, turns: :never)
  run_until_finished(edit world)
  expect_air_arrives(edit world, usual_bubbles)
  expect world.tank.bubbles.count(bubble => bubble.y <= bubble.radius) >= 15

  world.tilt_to(25)
  for _ in 0..10 * steps_per_second {
    before = copy world.tank
    world.step()
    for k, one in before.bubbles {
      for j, other in before.bubbles[..k] {
        if one.y > one.radius or other.y > other.radius or not one.touches(other) { continue }
        cling = 30 * min(one.radius, other.radius)
        expect world.tank.bubbles[k].touches(world.tank.bubbles[j])
          or plain_weight_on(one, other, before.cells, :south) > cling
      }
    }
  }
}

test "however the frame is rocked, at any point of a fall, the row's line stays with its bubbles" {
  set_time_limit(10m)
  (seconds, is_turned) = (each(0, 30, 80), each(false, true))
  var world = opened(2), dice = Dice(u32(seconds)), causes = Causes {}
  world.set_turns(:never)
  if is_turned { world.turn_over() }
  world.set_air(fewest_bubbles)
  run_for(edit world, seconds)
  expect_air_arrives(edit world, usual_bubbles)
  for side in [1, -1, 1, -1] {
    world.tilt_to(side * dice.between(5.0, 40.0).to_int_clamped())
    for _ in 0..20 {
      run_audited(edit world, 10, edit causes)
      (line, downward) = (world.raft.line, F64(world.tank.down.dy))
      depths = world.tank.bubbles.map(it => (F64(it.y) - line.y_at(F64(it.x))) * downward)
      expect depths.count(depth => depth >= 8.0) * 4 <= depths.size
    }
  }
}

// ---- The air

test "less air lets more sand through" {
  set_time_limit(120s)
  (thin, usual, thick) = (fallen_with(24), fallen_with(30), fallen_with(36))
  expect thin > usual * 2 and usual > thick * 3 / 2 and thick > 0
}

test "air that's taken out and put back makes bubbles of the same sizes" {
  set_time_limit(120s)
  var world = World(1)
  radii = world.tank.bubbles.map(bubble => bubble.radius)
  world.set_air(28)
  run_for(edit world, 1)
  world.set_air(30)
  run_for(edit world, 6)
  expect world.tank.bubbles.map(bubble => bubble.radius) == radii
}

test "air that's added at once arrives" {
  set_time_limit(5m)
  var world = opened(each(3, 1, 4))
  expect_air_arrives(edit world, 36)
}

test "air that's added a minute into a fall arrives, and can be taken out again" {
  set_time_limit(5m)
  var world = opened(3)
  run_for(edit world, 60)
  expect_air_arrives(edit world, 36)
  expect_air_arrives(edit world, 22)
}

test "air that's added while a tilted frame swings over arrives, and no grain is lost" {
  set_time_limit(5m)
  var world = opened(2)
  amounts = Sand.all.map(sand => world.tank.cells.count(cell => cell == :grain(sand)))
  world.tilt_to(-25)
  run_for(edit world, 2)
  world.turn_over()
  for _ in 0..each(1, 30) { world.step() }
  expect_air_arrives(edit world, 36)
  expect_rules_hold(world, amounts)
}

test "whatever has been done to the frame, it gets the air that the slider shows" {
  set_time_limit(20m)
  seed: u32 = each(1, 2, 3, 4, 5, 6, 7, 8)
  var world = World(seed), dice = Dice(seed)

  // With the least air a fall takes about a minute, so this reaches any point of one.
  world.set_air(fewest_bubbles)
  run_for(edit world, dice.between(0.0, 70.0).to_int_clamped())
  for bubbles in [most_bubbles, dice.between(22.0, 37.0).to_int_clamped(22, 36)] {
    for _ in 0..6 {
      for _ in 0..dice.between(0.0, 60.0).to_int_clamped() { world.step() }
      meddle(edit world, edit dice)
    }

    expect_air_arrives(edit world, bubbles)
  }
}
