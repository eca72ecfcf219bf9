import shading { fract }
import ../rules/sand { Sand }

test "bubbles and falling grains are drawn where the tank has them" {
  set_time_limit(120s)
  var world = World(1)
  run_for(edit world, 3)
  contents = world.snapshot().contents
  expect contents.disks.size == 30 and contents.specks.size > 300
  for k, bubble in world.tank.bubbles {
    middle = vec2(F32(bubble.x), F32(bubble.y)) + 0.5
    expect (contents.disks[k].center - middle).length() < 1.3
    expect (contents.disks[k].radius - F32(bubble.radius)).abs() < 1
  }

  // A grain at the very edge of its cell could round either way.
  misplaced = contents.specks.count(speck => {
    cell = world.tank.at(speck.at.x.to_int_clamped(), speck.at.y.to_int_clamped())
    cell != :grain(Sand.all[Int(speck.shade) - 1]) and fract(speck.at.x) * fract(speck.at.y) > 0
  })

  expect misplaced == 0
}
