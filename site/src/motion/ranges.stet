// The sky remembers the last few ranges that were made, and shows them in the far distance.
import shading { noise, vec2 }
import ../rules/grid { width }
import ./skyline { Height }

pub const range_count = 3

// After a turn, the sand that's under the row takes this long to reach the new floor.
const settling_seconds = 10

// This share of the sand makes a range, and so does a peak this many cells high, however little of
// the sand it has.
const range_percent = 50
const mountain_height = 120

// Whether the sand on the floor, whose outline is `skyline`, joins the far ranges at a turn. The
// fall needn't be finished.
pub fn goes_into_the_distance(skyline: [Height], percent_fallen: Int, fall_seconds: Int) -> Bool {
  fall_seconds >= settling_seconds
    and (percent_fallen >= range_percent or skyline.any(cells => cells >= mountain_height))
}

// The ranges are listed one after another, nearest first. Each has a height for every column, from
// the viewer's left to right. What's `shown` eases toward what's `remembered`.
pub type Ranges { pub readonly shown: List<F32>, pub readonly remembered: List<F32> }

// At first there's nothing to remember, so the ranges are made up.
pub fn Ranges.new(seed: u32) -> Ranges {
  heights = List.filled_by(range_count * width, at => {
    (along, which) = (F32(at % width), F32(at / width) * 7 + F32(seed % 997))
    50
      + crest(along * 0.011, which) * 62
      + crest(along * 0.034, which + 3) * 17
      + crest(along * 0.1, which) * 4
  })

  Ranges { shown: heights, remembered: heights }
}

// Folding noise over gives it sharp summits.
fn crest(along: F32, seed: F32) -> F32 { 1 - (noise(vec2(along, seed)) * 2 - 1).abs() }

pub fn Ranges.remember(edit self, skyline: [Height]) {
  proved require skyline.size == width
  proved require every x in 1..width { (skyline[x] - skyline[x - 1]).abs() <= 12 }

  // Whatever the sand is doing, the new range has no spike and no slit. Its heights are whole
  // numbers, so the hundredth is only the prover's allowance for floats.
  claim every x in 1..width { (@remembered[x] - @remembered[x - 1]).abs() < 12.01 }

  @remembered = skyline.map(cells => F32(cells)) + @remembered[..(range_count - 1) * width]
}

pub fn Ranges.step(edit self) {
  for at, edit shown in @shown { shown += (@remembered[at] - shown) * 0.015 }
}
