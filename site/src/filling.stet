// The sand as it lies when the page opens, partway through a fall: a low range on the floor, and
// the rest in layers along the top.
import shading { noise, vec2 }
import ./bubble { Bubble, largest_radius, usual_radius }
import ./dice { roll_at }
import ./grid { cell_count, height, width }
import ./sand { Sand }

// The layers along the top reach down to the bubbles, whose middles are on this row.
pub const first_level = 104

const layers: [Sand; _] = [
  :iron, :iron, :garnet, :ochre, :chalk, :chalk, :quartz, :iron, :garnet, :garnet, :ochre, :ochre,
  :quartz, :chalk, :iron, :iron, :ochre, :quartz, :quartz, :chalk, :garnet,
]

pub fn first_filling(seed: u32, row: [Bubble]) -> List<Sand?> {
  shift = F32(seed % 997)
  range = List.filled_by(width, x => range_height(F64(x), Int(seed % 997)))
  surface =
    List.filled_by(width, x => (6.0 + noise(vec2(F32(x) * 0.012, shift)) * 14.0).to_int_clamped())
  underside = List.filled_by(width, x => top_of_row(x, row))
  List.filled_by(cell_count, at => {
    (x, y) = (at % width, at / width)
    above_floor = F64(height - y)
    ripple = F64(noise(vec2(F32(x) * 0.011 + shift, F32(y) * 0.03)))
    if surface[x] < y < underside[x] {
      some(layer_at(F64(y) * 0.2 + ripple * 5.0 + F64(shift), x, y))
    } else if above_floor < range[x] {
      some(layer_at((range[x] * 0.8 - above_floor) * 0.4 + ripple * 3.0 + 40.0, x, y))
    } else {
      none
    }
  })
}

fn top_of_row(x: Int, row: [Bubble]) -> Int {
  var y = first_level - largest_radius
  while y < first_level and not row.any(bubble => bubble.covers(x, y)) { y += 1 }
  y
}

// The bubbles that hold the layers up, spread from one side to the other in a shuffled order.
pub fn first_row(seed: u32, count: Int) -> List<Bubble> {
  var row = List.filled_by(count, k => Bubble { x: 0, y: first_level, radius: usual_radius(k) })
  span = row.sum(bubble => 2 * bubble.radius)
  var reached = 0
  for k in List.filled_by(count, k => k).sorted_by(k => roll_at(k, Int(seed))) {
    row[k].x = (reached + row[k].radius) * width / span
    reached += 2 * row[k].radius
  }

  row
}

// Light sand has a little mica in it, and each layer is a little mixed with the next.
fn layer_at(depth: F64, x: Int, y: Int) -> Sand {
  sand = layers[(depth + roll_at(x, y) * 0.7).to_int_clamped().floor_mod(layers.size)]
  if sand.weight <= 2 and roll_at(y, x) < 0.06 { :mica } else { sand }
}

fn range_height(x: F64, seed: Int) -> F64 {
  var tallest = 10.0
  for peak in 0..5 {
    summit_x = (F64(peak) + 0.15 + roll_at(peak, seed) * 0.7) * F64(width) / 5.0
    summit = 30.0 + roll_at(seed, peak) * 42.0
    tallest = max(tallest, summit * (-(x - summit_x).abs() * 0.6 / summit).exp())
  }

  tallest
}
