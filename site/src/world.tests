import math { pi }
import ./fixtures { run_for }
import ./grid { height, width }

fn grains_between(world: World, top: Int, bottom: Int) -> Int {
  world.tank.cells[top * width..bottom * width].count(cell => cell is :grain(_))
}

// How many separate runs of columns have more than a few stray grains, just below the bubbles.
fn streams_in(world: World) -> Int {
  is_pouring = List.filled_by(width / 6, k => {
    var grains = 0
    for y in 130..150 {
      for x in k * 6..k * 6 + 6 { grains += Int(world.tank.at(x, y) is :grain(_)) }
    }

    grains >= 6
  })

  List
    .filled_by(is_pouring.size, k => is_pouring[k] and (k == 0 or not is_pouring[k - 1]))
    .count(it => it)
}

test "the row holds the sand up, and lets a few thin streams through" {
  set_time_limit(120s)
  var world = World(each(1, 2, 3))
  stock = grains_between(world, 0, height / 2)
  run_for(edit world, 10)
  expect stock * 9 / 10 < grains_between(world, 0, height / 2) < stock - 300
  expect 2 <= streams_in(world) <= 6
}

test "after a turn, the bubbles rise under the sand and catch it" {
  set_time_limit(120s)
  var world = World(1)
  range = grains_between(world, height * 3 / 4, height)
  world.turn_over()
  run_for(edit world, 10)

  // South is up now. The range has slumped onto the row, and the rest has sunk to the new floor.
  expect (world.pose.angle - pi).abs() < 0.001
  expect world.tank.bubbles.count(bubble => bubble.y > height * 2 / 3) >= 28
  expect grains_between(world, height * 2 / 3, height) > range * 3 / 4
}
