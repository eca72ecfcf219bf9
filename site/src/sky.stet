// The sky that shows through the water.
import shading { Rgb, Vec2, exp, noise, smoothstep, vec2 }
import ./palette { Palette }

// `at` is in cells from the middle of the frame, and stays upright however the frame is turned.
pub fn sky_color(at: Vec2, palette: Palette, time: F32) -> Rgb {
  air = palette.zenith
    .mix(palette.haze, smoothstep(-190, 10, at.y))
    .mix(palette.horizon, smoothstep(-30, 130, at.y))
  from_sun = (at - vec2(118, 8)).length()
  disk = smoothstep(25, 24.2, from_sun) * (0.86 + clouds(at * 0.09) * 0.25)
  lit = (air + palette.sun * (exp(from_sun * -0.022) * 0.4)).mix(palette.sun * 1.05, disk * 0.9)

  // Long thin clouds drift by, and catch the light near the sun.
  wisps =
    smoothstep(0.5, 0.85, clouds(vec2((at.x + time * 1.2) * 0.006, at.y * 0.04 + at.x * 0.003)))
  lit.mix(palette.horizon.mix(palette.sun, exp(from_sun * -0.008)) * 0.85, wisps * 0.33)
}

fn clouds(at: Vec2) -> F32 {
  noise(at) * 0.55 + noise(at * 2.3 + 7) * 0.28 + noise(at * 5.1 + 3) * 0.17
}
