import ./fixtures { run_for }
import ./grid { height, width }

fn grains_between(world: World, top: Int, bottom: Int) -> Int {
  world.tank.cells[top * width..bottom * width].count(cell => cell is :grain(_))
}

// How many separate runs of columns have a grain in them, just below the bubbles.
fn streams_in(world: World) -> Int {
  is_wet = List.filled_by(width / 6, k => {
    var has_grain = false
    for y in 130..150 {
      for x in k * 6..k * 6 + 6 { has_grain = has_grain or world.tank.at(x, y) is :grain(_) }
    }

    has_grain
  })

  List.filled_by(is_wet.size, k => is_wet[k] and (k == 0 or not is_wet[k - 1])).count(it => it)
}

test "the row holds the sand up, and lets a few thin streams through" {
  set_time_limit(120s)
  var world = World(each(1, 2, 3))
  stock = grains_between(world, 0, height / 2)
  run_for(edit world, 10)
  expect stock * 9 / 10 < grains_between(world, 0, height / 2) < stock - 300
  expect 2 <= streams_in(world) <= 6
}
