// Draws the sand: the grains that lie in heaps, and those that are falling.
import gpu
import graphics { Fragment, Frame, RenderPass, Texture }
import shading {
  Quad, Rgb, Rgba, Vec2, black, floor, noise, random, saturate, sin, smoothstep, transparent, vec2,
  white,
}
import ./grid { height, width }
import ./palette { Palette }
import ./snapshot { Speck }

// One premultiplied pixel for each cell. Its mipmaps say how much sand there is round about.
pub fn draw_heaps(edit frame: Frame, shades: [u8], palette: Palette) -> Texture {
  cells = gpu.Buffer.of(shades)
  frame.render_to_texture(
    width,
    height,
    transparent,
    sampler: graphics.Sampler { repeats: false, most_mipmaps: 5 },
    (edit pass) => {
      pass.fill_with_alpha(:replace, pixel => {
        shade = cells.items().get(pixel.row() *% width +% pixel.column()) else 0
        if shade == 0 { transparent } else { color_of(shade, palette).opaque() }
      })
    },
  )
}

fn color_of(shade: u32, palette: Palette) -> Rgb { palette.sands.get(Int(shade) - 1) else black }

// Lays the heaps over what's behind them. `to_light` is a unit vector in the frame's own axes.
pub fn over_heaps(behind: Rgb, at: Vec2, heaps: Texture, to_light: Vec2, palette: Palette) -> Rgb {
  size = vec2(width, height)

  // Looking a little to one side, by a different amount at each point, breaks up the grid's
  // squares.
  scatter = vec2(noise(at * 1.9), noise(at * 1.9 + 40)) - 0.5
  sand = heaps.sample((at + scatter * 0.9) / size)
  soft = heaps.sample(at / size, 1.0)
  if sand.a < 0.02 { return behind }

  color = (sand.rgb() / sand.a).mix(soft.rgb() / max(soft.a, 0.02), 0.45)
  texture = 0.8 + noise(at * 2.3 + 90) * 0.4
  rim = 1 - heaps.sample((at + to_light * 2) / size, 1.0).a
  openness = 1 - heaps.sample((at + to_light * 12) / size, 4.0).a
  lit = color * (texture * (0.78 + openness * 0.4)) + (color + 0.12) * palette.sun * (rim * 0.3)
  behind.mix(lit, smoothstep(0.25, 0.6, sand.a))
}

// Each falling grain has a faint halo, so that a crowd of them looks like a veil of dust.
pub fn draw_specks(edit pass: RenderPass, specks: [Speck], palette: Palette) {
  pass.draw_quads(
    gpu.Buffer.of(specks),
    :alpha,
    speck => Quad.square(speck.at, 3.0),
    (pixel, speck) => {
      distance = (pixel.position_2d() - speck.at).length()
      core = smoothstep(0.75, 0.25, distance)
      halo = smoothstep(3.0, 0.0, distance) * 0.07
      color_of(speck.shade, palette).with_alpha(max(core * 0.9, halo))
    },
  )
}
