// The sky that shows through the water, and the far ranges in it.
import shading {
  Rgb, Vec2, exp, floor, fract, mix, modulo, noise, random, sin, smoothstep, vec2, white,
}
import ../motion/ranges { range_count }
import ../rules/grid { height, width }
import ./palette { Palette }

const sun_at = vec2(118, -22)

// `at` is in cells from the middle of the frame, and stays upright however the frame is turned.
pub fn sky_color(at: Vec2, ranges: [F32], palette: Palette, time: F32) -> Rgb {
  var color = open_sky(at, palette, time)
  mist = palette.horizon.mix(
    palette.sun,
    exp((at - sun_at).length() * -0.012) * (0.6 - palette.night * 0.4),
  )
  for which in reverse 0..range_count {
    // Farther ranges stand higher and fainter, and each one's foot is lost in mist.
    far = F32(which)
    depth =
      at.y - (F32(height) / 2 - skyline(ranges, which, at.x) * (0.9 - far * 0.1) + 4 - far * 27)
    rock = palette.zenith.mix(palette.haze, 0.35).mix(mist, 0.16 + far * 0.24)
    swirl = noise(vec2(at.x * 0.015 + time * 0.05, at.y * 0.06 + far))
    fog = smoothstep(85, 175, at.y + far * 36 + swirl * 24)
    color = color.mix(rock.mix(mist, fog * (0.3 + far * 0.2)), smoothstep(-0.5, 0.5, depth))
  }

  color
}

// A tilted frame shows more than a range's width, so it's mirrored beyond each end.
fn skyline(ranges: [F32], which: Int, x: F32) -> F32 {
  last = F32(width - 2)
  along = last - (modulo(x + last / 2, last * 2) - last).abs()
  at = which *% width +% along.to_int_clamped(0, width - 2)
  mix(ranges.get(at) else 0, ranges.get(at +% 1) else 0, fract(along))
}

fn open_sky(at: Vec2, palette: Palette, time: F32) -> Rgb {
  air = palette.zenith
      .mix(palette.haze, smoothstep(-200, -20, at.y))
      .mix(palette.horizon, smoothstep(-70, 70, at.y))
    + white * (starlight(at, time) * palette.night * smoothstep(50, -90, at.y))
  from_sun = (at - sun_at).length()
  face =
    palette.sun * (1.12 - smoothstep(0.35, 0.7, clouds(at * 0.11)) * (0.08 + palette.night * 0.4))
  lit = (air + palette.sun * (exp(from_sun * -0.025) * (0.35 - palette.night * 0.22))).mix(
    face,
    smoothstep(23, 22.3, from_sun),
  )

  // Long thin clouds drift by, and catch the light near the sun.
  wisps =
    smoothstep(0.5, 0.9, clouds(vec2((at.x + time * 1.2) * 0.006, at.y * 0.045 + at.x * 0.003)))
  lit.mix(
    palette.horizon.mix(palette.sun, exp(from_sun * -0.008)) * 0.85,
    wisps * (0.3 - palette.night * 0.18),
  )
}

// There's one star somewhere in each square of the sky, and most are too faint to see.
fn starlight(at: Vec2, time: F32) -> F32 {
  square = (at / 11).map(floor)
  seed = (square.x * 3 + square.y * 911).to_int_clamped()
  star = (square + 0.1 + vec2(random(seed), random(seed +% 1)) * 0.8) * 11
  magnitude = random(seed +% 2)
  smoothstep(0.8, 0, (at - star).length()) * magnitude.powi(7)
    * (0.75 + sin(time * 1.7 + magnitude * 400) * 0.25)
}

fn clouds(at: Vec2) -> F32 {
  noise(at) * 0.5
    + noise(at * 2.3 + 7) * 0.27
    + noise(at * 5.1 + 3) * 0.15
    + noise(at * 11.3) * 0.08
}
