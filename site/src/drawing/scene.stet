// Draws the world: first what's between the panes, and then the room around that.
import browser
import gpu
import graphics { Frame, Sampler, Texture }
import shading { Camera2d, Vec2, black, transparent }
import ../rules/grid { height, width }
import ../snapshot { Snapshot }
import ./bed { draw_heaps, draw_specks, glitter, over_heaps }
import ./camera { Camera, glass_size }
import ./foam { draw_bubbles, draw_fingertip }
import ./palette { Palette }
import ./pins { Marking, draw_pins, draw_sight }
import ./room { room_color, to_lamp }
import ./sky { sky_color }

pub fn draw(
  snapshot: Snapshot,
  camera: Camera,
  palette: Palette,
  marking: Marking,
  canvas: HTMLCanvasElement,
) {
  var frame = Frame.new(canvas)
  pixel_size = camera.view.size.y / F32(frame.height)
  picture = draw_picture(edit frame, snapshot, camera, palette, marking, pixel_size)
  frame.render_to_screen(black, (edit pass) => {
    pass.camera = camera.view
    pass.fill(pixel => room_color(pixel.position_2d(), camera, picture, palette, pixel_size))
  })
}

fn draw_picture(
  edit frame: Frame,
  snapshot: Snapshot,
  camera: Camera,
  palette: Palette,
  marking: Marking,
  pixel_size: F32,
) -> Texture {
  shades = gpu.Buffer.of(snapshot.contents.shades)
  heaps = draw_heaps(edit frame, shades, palette)
  ranges = gpu.Buffer.of(snapshot.ranges)
  (to_light, time) = (camera.frame_direction(to_lamp), F32(snapshot.seconds))

  // The picture has a whole number of pixels for each cell, and at least as many as the screen.
  detail = (1 / pixel_size).ceil().to_int_clamped(1, 4)
  sampler = Sampler { repeats: false, most_mipmaps: 6 }
  frame.render_to_texture(
    width * detail,
    height * detail,
    transparent,
    sampler: sampler,
    (edit pass) => {
      pass.camera = Camera2d { top_left: Vec2.zero(), size: glass_size }
      pass.fill(pixel => {
        at = pixel.position_2d()
        sky = sky_color(camera.to_room(at), ranges.items(), palette, time)
        over_heaps(sky, at, heaps, to_light, palette) + glitter(at, shades.items(), palette, time)
      })

      draw_specks(edit pass, snapshot.contents.specks, palette)
      draw_bubbles(edit pass, snapshot.contents.disks, to_light, palette)
      if snapshot.fingertip is some(at) { draw_fingertip(edit pass, at) }
      draw_pins(edit pass, snapshot.pins, camera, marking.is_on)
      if marking.aim is some(at) { draw_sight(edit pass, at) }
    },
  )
}
