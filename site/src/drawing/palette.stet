// The colors of the sands, and of the sky that's lit behind them.
import shading { Rgb, mix, srgb }

// `sands` is in the order of `Sand.all`. The sky runs from `zenith` through `haze` to `horizon`.
// `night` runs from 0.0 to 1.0, and brings out the stars.
pub data Palette { sands: [Rgb; 6], zenith: Rgb, haze: Rgb, horizon: Rgb, sun: Rgb, night: F32 = 0 }

pub table Scenery | label: Str | palette: Palette {
  dusk            | "Dusk"     | dusk_colors
  glacier         | "Glacier"  | glacier_colors
  jade            | "Jade"     | jade_colors
  nebula          | "Nebula"   | nebula_colors
}

const dusk_colors = Palette {
  sands: sands_of([0x17121f, 0x6e2433, 0xc8692c, 0xeab676, 0xfbf0dc, 0xffd76a]),
  zenith: srgb(0x1c3f66),
  haze: srgb(0x5f86a3),
  horizon: srgb(0xf0a987),
  sun: srgb(0xffe2b0),
}

const glacier_colors = Palette {
  sands: sands_of([0x070b1c, 0x173a78, 0x3a86c8, 0xa2d6ee, 0xf6fbff, 0xc8fff0]),
  zenith: srgb(0x071230),
  haze: srgb(0x1b4262),
  horizon: srgb(0x4fa59c),
  sun: srgb(0xe6f2f5),
  night: 1,
}

const jade_colors = Palette {
  sands: sands_of([0x0b1716, 0x10504c, 0x2f9474, 0xa9cf94, 0xfaf6e2, 0xffcc4a]),
  zenith: srgb(0x5b8186),
  haze: srgb(0xb4b9a2),
  horizon: srgb(0xe9cfa0),
  sun: srgb(0xee6a45),
}

const nebula_colors = Palette {
  sands: sands_of([0x0f0820, 0x47207e, 0xc23a8c, 0xff9a8a, 0xfff0e0, 0x8af0ff]),
  zenith: srgb(0x120d38),
  haze: srgb(0x3c3480),
  horizon: srgb(0xa767b8),
  sun: srgb(0xffdcc8),
  night: 0.8,
}

fn sands_of(codes: [u32; 6]) -> [Rgb; 6] {
  var colors = [shading.black; 6]
  for k, code in codes { colors[k] = srgb(code) }
  colors
}

// Goes this share of the way to another palette.
pub fn Palette.fade_to(edit self, goal: Palette, share: F32) {
  for k, edit color in @sands { color = color.mix(goal.sands[k], share) }
  (@zenith, @haze) = (@zenith.mix(goal.zenith, share), @haze.mix(goal.haze, share))
  (@horizon, @sun) = (@horizon.mix(goal.horizon, share), @sun.mix(goal.sun, share))
  @night = mix(@night, goal.night, share)
}
