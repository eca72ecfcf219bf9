// Draws the sand: the grains that lie in heaps, and those that are falling.
import gpu
import graphics { Fragment, Frame, RenderPass, Texture }
import shading {
  Quad, Rgb, Rgba, Vec2, black, floor, fract, noise, random, saturate, sin, smoothstep, sqrt,
  transparent, vec2, white,
}
import ../rules/grid { height, width }
import ../rules/sand { Sand }
import ../snapshot { Speck }
import ./camera { glass_size }
import ./palette { Palette }

const mica_shade = u8(Int(Sand.mica) + 1)
const halo_radius: F32 = 5

// One premultiplied pixel for each cell. Its mipmaps say how much sand there is round about. It
// holds each color's square root, so that blending doesn't let pale grains wash out dark ones.
pub fn draw_heaps(edit frame: Frame, shades: gpu.Buffer<u8>, palette: Palette) -> Texture {
  frame.render_to_texture(
    width,
    height,
    transparent,
    sampler: graphics.Sampler { repeats: false, most_mipmaps: 5 },
    (edit pass) => {
      pass.fill_with_alpha(:replace, pixel => {
        shade = shades.items().get(pixel.row() *% width +% pixel.column()) else 0
        if shade == 0 { transparent } else { color_of(shade, palette).map(sqrt).opaque() }
      })
    },
  )
}

fn color_of(shade: u32, palette: Palette) -> Rgb { palette.sands.get(Int(shade) - 1) else black }

// Lays the heaps over what's behind them. `to_light` is a unit vector in the frame's own axes.
pub fn over_heaps(behind: Rgb, at: Vec2, heaps: Texture, to_light: Vec2, palette: Palette) -> Rgb {
  // Each fleck takes its color from a little to one side, which breaks up the grid's squares.
  fleck = fleck_at(at * 2.2)
  sand = heaps.sample((at + (vec2(random(fleck), random(fleck +% 1)) - 0.5) * 1.1) / glass_size)
  if sand.a < 0.02 { return behind }

  soft = heaps.sample(at / glass_size, 1.3)
  root = (sand.rgb() / sand.a).mix(soft.rgb() / max(soft.a, 0.02), 0.55)
  color = root * root * (0.84 + random(fleck +% 2) * 0.32)

  // Sand is brighter where there's little more of it toward the light, and brightest at its edge.
  rim = 1 - heaps.sample((at + to_light * 1.5) / glass_size, 0.5).a
  openness = 1 - heaps.sample((at + to_light * 16) / glass_size, 4.5).a
  lit = color * (0.8 + openness * 0.3) + (color + 0.15) * palette.sun * (rim * 0.2)
  behind.mix(lit, smoothstep(0.2, 0.55, max(sand.a, soft.a * soft.a * 0.8)))
}

// A seed for the square that a place is in.
fn fleck_at(at: Vec2) -> Int { (floor(at.x) * 3 + floor(at.y) * 4099).to_int_clamped() }

// The light that the mica in the heaps flashes back.
pub fn glitter(at: Vec2, shades: [u8], palette: Palette, time: F32) -> Rgb {
  cell = at.y.to_int_clamped(0, height - 1) * width + at.x.to_int_clamped(0, width - 1)
  if shades.get(cell) != mica_shade { return black }
  palette.sands[Int(Sand.mica)]
    * (flash(random(cell), time) * smoothstep(0.75, 0.1, (at.map(fract) - 0.5).length()))
}

// Each flake has its own `luck`, from 0.0 to 1.0, and catches the light only now and then.
fn flash(luck: F32, time: F32) -> F32 {
  saturate(sin(time * (0.4 + luck) + luck * 900)).powi(24) * 2.5
}

// Each falling grain has a short tail and a faint halo, so that a crowd of them looks like a veil.
pub fn draw_specks(edit pass: RenderPass, specks: [Speck], palette: Palette) {
  pass.draw_quads(
    gpu.Buffer.of(specks),
    :alpha,
    speck => Quad.stroke(speck.at, speck.at + tail_of(speck), halo_radius),
    (pixel, speck) => {
      (offset, tail) = (pixel.position_2d() - speck.at, tail_of(speck))
      along = saturate(offset.dot(tail) / tail.length_squared())
      distance = (offset - tail * along).length()
      core = smoothstep(0.7, 0.2, offset.length()) * 0.95
      streak = smoothstep(0.6, 0.1, distance) * (1 - along) * 0.4
      halo = smoothstep(halo_radius, 0, distance).powi(2) * 0.035
      gleam: F32 = if speck.shade == mica_shade { 1.8 } else { 1 }
      (color_of(speck.shade, palette) * gleam).with_alpha(max(core, streak) + halo)
    },
  )
}

// The tail is never quite of no length, so that it has a direction.
fn tail_of(speck: Speck) -> Vec2 { speck.velocity * -8 + vec2(0.011, 0.007) }
