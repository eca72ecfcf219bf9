// Draws the ornament in its room: the wooden frame, the wall behind it and the desk below.
import graphics { Texture }
import shading { Rgb, Vec2, exp, gray, noise, rgb, saturate, smoothstep, vec2, white }
import ./camera { Camera, beyond_glass, border, glass_size }
import ./palette { Palette }

// The room's light comes from above and to the right.
pub const to_lamp = vec2(0.5, -0.866)

const walnut = rgb(0.085, 0.04, 0.02)
const brass = rgb(0.62, 0.4, 0.15)

// `picture` is what's between the panes, and `pixel_size` is in cells.
pub fn room_color(
  at: Vec2,
  camera: Camera,
  picture: Texture,
  palette: Palette,
  pixel_size: F32,
) -> Rgb {
  behind = if at.y < camera.desk_y - 34 {
    wall(at, camera, palette)
  } else {
    desk(at, camera, picture, palette)
  }

  in_frame = camera.to_frame(at)
  beyond = beyond_glass(in_frame)
  if beyond > border + pixel_size { return behind }

  wood = molding(in_frame, beyond, camera.frame_direction(to_lamp))
  ornament = glass(at, in_frame, picture).mix(wood, smoothstep(-pixel_size, 0, beyond))
  behind.mix(ornament, smoothstep(pixel_size, 0, beyond - border))
}

// The lamp behind the frame spills the sky's colors onto the wall.
fn wall(at: Vec2, camera: Camera, palette: Palette) -> Rgb {
  outside = ((camera.frame_direction(at).abs() - glass_size / 2).max(Vec2.zero())).length()
  spill =
    palette.haze.mix(palette.horizon, smoothstep(-160, 200, at.y)) * (exp(outside * -0.016) * 0.2)
  (palette.zenith * 0.05 + gray(0.006) + spill) * (0.96 + noise(at * 1.4) * 0.08)
}

// The desk is polished, so it mirrors the picture, more dimly and softly toward the viewer.
fn desk(at: Vec2, camera: Camera, picture: Texture, palette: Palette) -> Rgb {
  nearness = at.y - camera.desk_y
  streaks =
    noise(vec2(at.x * 0.008, nearness * 0.45)) + noise(vec2(at.x * 0.03, nearness * 1.3)) * 0.5
  lit = (walnut * 0.2 + palette.horizon * 0.012)
    * ((0.6 + streaks * 0.5) * exp(at.x * at.x * -0.000003))

  mirrored = camera.to_frame(vec2(at.x, camera.desk_y - nearness.abs()))
  blur = 1 + nearness.abs() * 0.08
  shadow = smoothstep(14, -2, beyond_glass(mirrored) - border) * exp(nearness.abs() * -0.09)
  shine = smoothstep(blur, -blur, beyond_glass(mirrored)) * exp(nearness * -0.022) * 0.2
  lit * (1 - shadow * 0.85) + picture.sample(mirrored / glass_size, min(blur, 5)).rgb() * shine
}

// The border is a rounded strip of walnut with mitered corners, and a brass lip next to the glass.
fn molding(in_frame: Vec2, beyond: F32, to_light: Vec2) -> Rgb {
  from_middle = in_frame - glass_size / 2
  past = from_middle.abs() - glass_size / 2
  (outward, along) = if past.x > past.y {
    (vec2(shading.sign(from_middle.x), 0), from_middle.y + from_middle.x * 0.01)
  } else {
    (vec2(0, shading.sign(from_middle.y)), from_middle.x + shading.sign(from_middle.y) * 700)
  }

  facing = outward.dot(to_light)
  lip = brass * (0.5 - facing * (1.1 - min(beyond, 2.2)) * 0.25)
  across = (beyond - 2.2) / (border - 2.2) * 2 - 1
  slant = facing * across * across.abs()
  wave = noise(vec2(along * 0.012, beyond * 0.2)) * 5
  figure =
    noise(vec2(along * 0.02, beyond * 0.9 + wave)) + noise(vec2(along * 0.3, beyond * 3)) * 0.35
  miter = 0.6 + smoothstep(0, 0.7, (past.x - past.y).abs()) * 0.4
  sheen = exp((slant - 0.4).powi(2) * -22) * 0.028
  wood = (walnut * ((0.45 + figure * 0.7) * (0.8 + slant * 0.55)) + rgb(1, 0.8, 0.6) * sheen)
    * (miter * (1 - across.powi(8) * 0.5))
  lip.mix(wood, smoothstep(1.7, 2.7, beyond))
}

// The frame shades the edge of the picture, and a window is faintly reflected in the front pane.
fn glass(at: Vec2, in_frame: Vec2, picture: Texture) -> Rgb {
  shade = 1 - exp(min(beyond_glass(in_frame), 0) * 0.3) * 0.45
  slant = at.x + at.y * 0.6
  glare = smoothstep(-260, -250, slant) * smoothstep(-90, -250, slant) * saturate(0.5 - at.y / 300)
  picture.sample(in_frame / glass_size).rgb() * shade + white * (glare * 0.007)
}
