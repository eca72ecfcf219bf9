// The sky remembers the last few ranges that were made, and shows them in the far distance.
import shading { noise, vec2 }
import ../rules/grid { height, width }
import ../rules/tank { Tank }

pub const range_count = 3

// The ranges are listed one after another, nearest first. Each has a height for every column, from
// the viewer's left to right. What's `shown` eases toward what's `remembered`.
pub type Ranges { pub readonly shown: List<F32>, pub readonly remembered: List<F32> }

// At first there's nothing to remember, so the ranges are made up.
pub fn Ranges.new(seed: u32) -> Ranges {
  heights = List.filled_by(range_count * width, at => {
    (along, which) = (F32(at % width), F32(at / width) * 7 + F32(seed % 997))
    50
      + crest(along * 0.011, which) * 62
      + crest(along * 0.034, which + 3) * 17
      + crest(along * 0.1, which) * 4
  })

  Ranges { shown: heights, remembered: heights }
}

// Folding noise over gives it sharp summits.
fn crest(along: F32, seed: F32) -> F32 { 1 - (noise(vec2(along, seed)) * 2 - 1).abs() }

pub fn Ranges.remember(edit self, tank: Tank, is_upside_down: Bool) {
  // Whatever is in the tank, the new range has no spike and no slit.
  claim every x in 1..width { (@remembered[x] - @remembered[x - 1]).abs() <= 12 }

  skyline = List.filled_by(width, column => F32(heap_height(tank, column, is_upside_down)))
  @remembered = skyline + @remembered[..(range_count - 1) * width]
}

fn heap_height(tank: Tank, column: Int, is_upside_down: Bool) -> Int {
  (x, floor, up) = if is_upside_down {
    (width - 1 - column, 0, 1)
  } else {
    (column, height - 1, -1)
  }

  var grains = 0
  while tank.at(x, floor + up * grains) is :grain(_) { grains += 1 }
  grains
}

pub fn Ranges.step(edit self) {
  for at, edit shown in @shown { shown += (@remembered[at] - shown) * 0.015 }
}
