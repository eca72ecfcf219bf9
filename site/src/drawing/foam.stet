// Draws the bubbles, and the fingertip that pushes them.
import gpu
import graphics { RenderPass }
import shading { Quad, Rgba, Vec2, saturate, smoothstep, vec2, white }
import ../rules/push { fingertip_radius }
import ../snapshot { Disk }
import ./palette { Palette }

// `to_light` is a unit vector in the frame's own axes.
pub fn draw_bubbles(edit pass: RenderPass, bubbles: [Disk], to_light: Vec2, palette: Palette) {
  disks = gpu.Buffer.of(bubbles)
  pass.draw_quads(
    disks,
    :alpha,
    disk => Quad.square(disk.center, disk.radius + 1),
    (pixel, disk) => {
      at = pixel.position_2d()
      bubble_color(
        (at - disk.center) / disk.radius,
        depth_inside(at, disk, disks.items()),
        to_light,
        palette,
      )
    },
  )
}

// How far a point is inside a bubble's skin. Where two disks overlap, their bubbles share a flat
// wall, which runs through the points where their outlines cross.
fn depth_inside(at: Vec2, disk: Disk, all: [Disk]) -> F32 {
  var depth = disk.radius - (at - disk.center).length()
  for other in all {
    apart = (other.center - disk.center).length()
    if apart < 0.01 or apart > disk.radius + other.radius { continue }
    to_wall = (power(at, other) - power(at, disk)) / (2 * apart)

    // Blending the two distances rounds off the corners.
    blend = saturate(1 - (depth - to_wall).abs() / 2.5)
    depth = min(depth, to_wall + 0.25) - blend * blend * 0.5
  }

  depth
}

fn power(at: Vec2, disk: Disk) -> F32 {
  (at - disk.center).length_squared() - disk.radius * disk.radius
}

// A bubble in water is a lens that shows the sky upside down, inside a rim that's like a mirror.
fn bubble_color(offset: Vec2, depth: F32, to_light: Vec2, palette: Palette) -> Rgba {
  facing = offset.dot(to_light)
  lens = palette.zenith.mix(palette.horizon, smoothstep(-1.1, 1.3, facing)).mix(palette.haze, 0.5)
  shaded = lens.mix(palette.zenith * 0.35, smoothstep(3.2, 1.0, depth) * 0.75)
  skin = smoothstep(0.95, 0.45, depth) * (0.45 + facing * facing * 0.5)
  crescent = smoothstep(-0.35, -0.85, facing) * smoothstep(1.6, 0.3, (depth - 2).abs())
  glint = smoothstep(0.2, 0.05, (offset - to_light * 0.52).length())
  color = shaded.mix(palette.sun.mix(white, 0.6), saturate(skin + crescent * 0.6 + glint))
  color.with_alpha(
    smoothstep(-0.25, 0.25, depth) * (0.7 + 0.3 * max(glint, smoothstep(3, 1, depth)))
  )
}

pub fn draw_fingertip(edit pass: RenderPass, at: Vec2) {
  radius = F32(fingertip_radius)
  pass.draw_quads(
    gpu.Buffer.of([at]),
    :alpha,
    center => Quad.square(center, radius + 1),
    (pixel, center) => {
      depth = radius - (pixel.position_2d() - center).length()
      white.with_alpha(smoothstep(-0.3, 0.3, depth) * (0.35 + smoothstep(1.4, 0.6, depth) * 0.55))
    },
  )
}
