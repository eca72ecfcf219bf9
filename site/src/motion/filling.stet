// The sand as it lies when the page opens, partway through a fall: a low range on the floor, and
// the rest in layers on top of the bubbles.
import shading { noise, vec2 }
import ../rules/bubble { Bubble, largest_radius, usual_radius }
import ../rules/grid { cell_count, height, width }
import ../rules/sand { Sand }
import ./dice { roll_at }

// The row that the bubbles' middles are on.
pub const first_level = 104

const layers: [Sand; _] = [
  :iron, :iron, :garnet, :ochre, :chalk, :chalk, :quartz, :iron, :garnet, :garnet, :ochre, :ochre,
  :quartz, :chalk, :iron, :iron, :ochre, :quartz, :quartz, :chalk, :garnet,
]

const dark_to_pale: [Sand; _] = [:iron, :garnet, :ochre, :quartz, :chalk]
const peak_count = 7

data Peak { x: F64, height: F64 }

// The bubbles that hold the layers up, spread from one side to the other in a shuffled order.
pub fn first_row(seed: u32, count: Int) -> List<Bubble> {
  var row = List.filled_by(count, k => Bubble { x: 0, y: first_level, radius: usual_radius(k) })
  span = row.sum(bubble => 2 * bubble.radius)
  var reached = 0
  for k in List.filled_by(count, k => k).sorted_by(k => roll_at(k, Int(seed))) {
    row[k].x = (reached + row[k].radius) * width / span
    reached += 2 * row[k].radius
  }

  row
}

pub fn first_filling(seed: u32, row: [Bubble]) -> List<Sand?> {
  shift = F32(seed % 997)
  surface =
    List.filled_by(width, x => (6 + noise(vec2(F32(x) * 0.012, shift)) * 14).to_int_clamped())
  underside = List.filled_by(width, x => top_of_row(x, row))
  peaks = List.filled_by(peak_count, k => peak_for(k, Int(seed))).sorted_by(peak => peak.height)
  List.filled_by(cell_count, at => {
    (x, y) = (at % width, at / width)
    sand = if surface[x] < y < underside[x] {
      layer_at(x, y, shift)
    } else {
      try range_at(x, y, peaks)
    }

    // The light sands have a little mica in them.
    some(if sand.weight <= 2 and roll_at(y, x) < 0.06 { Sand.mica } else { sand })
  })
}

fn top_of_row(x: Int, row: [Bubble]) -> Int {
  var y = first_level - largest_radius
  while y < first_level and not row.any(bubble => bubble.covers(x, y)) { y += 1 }
  y
}

// The layers ripple, and each is a little mixed with the next.
fn layer_at(x: Int, y: Int, shift: F32) -> Sand {
  ripple = noise(vec2(F32(x) * 0.011 + shift, F32(y) * 0.025)) * 5
  depth = F32(y) * 0.22 + ripple + shift + F32(roll_at(x, y))
  layers[depth.to_int_clamped().floor_mod(layers.size)]
}

fn peak_for(k: Int, seed: Int) -> Peak {
  Peak {
    x: (F64(k) + 0.1 + roll_at(k, seed) * 0.8) * F64(width) / F64(peak_count),
    height: 26.0 + roll_at(seed, k + 50) * 44.0,
  }
}

// Each peak lies over the lower ones. Like one that has fallen, it's dark under the summit, and
// pale down its banded flanks.
fn range_at(x: Int, y: Int, peaks: [Peak]) -> Sand? {
  for peak in peaks {
    away = (F64(x) - peak.x).abs()
    depth = peak.height * (away * -0.6 / peak.height).exp() - F64(height - y)
    if depth <= 0.0 { continue }
    band = F64(noise(vec2(F32(depth * 0.3), F32(peak.x + F64(x) * 0.02)))) - 0.5
    paleness = min(away, 45.0).sqrt() * 0.55 + band * 3.2 + roll_at(x, y) * 1.2 - 0.9
    return dark_to_pale[paleness.to_int_clamped(0, dark_to_pale.size - 1)]
  }

  none
}
