// Draws the world, from the back to the front.
import browser
import graphics { Frame }
import shading { Camera2d, Vec2, black, vec2 }
import ./bed { Snapshot, over_heaps }
import ./foam { draw_bubbles }
import ./grid { height, width }
import ./palette { Palette }
import ./sky { sky_color }
import ./world { World }

pub fn draw(world: World, palette: Palette, canvas: HTMLCanvasElement) {
  var frame = Frame.new(canvas)
  snapshot = Snapshot(world.tank, world.grains)
  heaps = snapshot.heaps(edit frame, palette)
  (size, time) = (vec2(width, height), F32(world.seconds()))
  frame.render_to_screen(black, (edit pass) => {
    pass.camera = Camera2d { top_left: Vec2.zero(), size }
    pass.fill(pixel => {
      at = pixel.position_2d()
      over_heaps(sky_color(at - size / 2, palette, time), at, heaps, vec2(0.5, -0.87), palette)
    })

    snapshot.draw_specks(edit pass, palette)
    draw_bubbles(edit pass, world.raft.bodies, vec2(0.5, -0.87), palette)
  })
}
