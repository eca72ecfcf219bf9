// Draws the marks. They keep their places as they're seen, so they don't go round with the frame.
import gpu
import graphics { RenderPass }
import shading { Quad, Rgba, Vec2, black, gray, saturate, smoothstep, srgb, vec2, white }
import ../snapshot { Pin }
import ./camera { Camera, glass_size }

// Lengths are in cells, down from the top of the glass.
const head_depth: F32 = 9
const head_radius: F32 = 5.5
const tip_depth: F32 = 24
const outline: F32 = 1.6

const live_color = srgb(0xff3b30)

// `aim` is the place in the frame that the keys have chosen.
pub data Marking { is_on: Bool, aim: Vec2? }

// `glow` is 1.0 for a live mark, and 0.0 for a dim one.
data Shown { x: F32, glow: F32 }

pub fn draw_pins(edit pass: RenderPass, pins: [Pin], camera: Camera, has_lines: Bool) {
  if pins.is_empty() { return }
  shown = gpu.Buffer.of(pins.map(pin => Shown { x: F32(pin.x) + 0.5, glow: F32(Int(pin.is_live)) }))

  // They change sides as the frame passes on end, so they fade out for that.
  opacity = smoothstep(0.1, 0.7, camera.axis.x.abs())
  if has_lines {
    pass.draw_quads(
      shown,
      :alpha,
      pin => Quad.rectangle(
        camera.as_seen(vec2(pin.x, glass_size.y / 2)),
        vec2(5, glass_size.y),
        0,
      ),
      (pixel, pin) => line_color(
        (camera.as_seen(pixel.position_2d()).x - pin.x).abs(),
        opacity * (0.18 + pin.glow * 0.17),
      ),
    )
  }

  pass.draw_quads(
    shown,
    :alpha,
    pin => Quad.square(camera.as_seen(vec2(pin.x, tip_depth / 2)), tip_depth / 2 + 3),
    (pixel, pin) => pin_color(
      camera.as_seen(pixel.position_2d()) - vec2(pin.x, 0),
      pin.glow,
      opacity,
    ),
  )
}

// A cross, so that it isn't taken for a fingertip.
pub fn draw_sight(edit pass: RenderPass, at: Vec2) {
  pass.draw_quads(
    gpu.Buffer.of([at]),
    :alpha,
    center => Quad.square(center, 9),
    (pixel, center) => {
      away = (pixel.position_2d() - center).abs()
      line_color(min(away.x, away.y) * 0.7, 1)
    },
  )
}

// It's white with dark edges, so that it shows on any sand or sky.
fn line_color(away: F32, opacity: F32) -> Rgba {
  white.mix(black, smoothstep(0.5, 1.0, away)).with_alpha(smoothstep(2.0, 1.2, away) * opacity)
}

// A round head that tapers to a point, inside a black outline. A live pin is white with a red eye,
// and any other is gray.
fn pin_color(at: Vec2, glow: F32, opacity: F32) -> Rgba {
  along = saturate((at.y - head_depth) / (tip_depth - head_depth))
  beyond = (at - vec2(0, head_depth + along * (tip_depth - head_depth))).length()
    - head_radius * (1 - along * along.sqrt())
  eye = smoothstep(3.2, 2.4, (at - vec2(0, head_depth)).length())
  face = gray(0.3).mix(gray(0.04), eye).mix(white.mix(live_color, eye), glow)
  face.mix(black, smoothstep(-0.3, 0.3, beyond))
    .with_alpha(smoothstep(0.4, -0.4, beyond - outline) * opacity)
}
