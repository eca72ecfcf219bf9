// The colors of the sands, and of the sky that's lit behind them.
import shading { Rgb, srgb }

// `sands` is in the order of `Sand.all`. The sky runs from `zenith` through `haze` to `horizon`.
pub data Palette { sands: [Rgb; 6], zenith: Rgb, haze: Rgb, horizon: Rgb, sun: Rgb }

pub const dusk = Palette {
  sands: [
    srgb(0x17121f), srgb(0x6e2433), srgb(0xc8692c), srgb(0xeab676), srgb(0xfbf0dc), srgb(0xffd76a),
  ],
  zenith: srgb(0x1c3f66),
  haze: srgb(0x5f86a3),
  horizon: srgb(0xf0a987),
  sun: srgb(0xffe2b0),
}
