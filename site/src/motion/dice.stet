// Quick random numbers. A step draws thousands, and 32 bits are much cheaper than 64 in a page.

pub type Dice { state: u32 }

pub fn Dice.new(seed: u32) -> Dice { Dice { state: seed } }

// A number that's at least 0.0 and less than 1.0.
pub fn Dice.roll(edit self) -> F64 {
  @state = @state +% 0x9e3779b9
  scramble(@state)
}

pub fn Dice.between(edit self, low: F64, high: F64) -> F64 { low + (high - low) * @roll() }

pub fn Dice.chance(edit self, probability: F64) -> Bool { @roll() < probability }

// A number like a roll's, but always the same for the same place.
pub fn roll_at(x: Int, y: Int) -> F64 {
  scramble(u32.wrap(x) *% 0x9e3779b9 +% u32.wrap(y) *% 0x85ebca6b)
}

fn scramble(seed: u32) -> F64 {
  once = (seed ^ (seed >> 16)) *% 0x7feb352d
  twice = (once ^ (once >> 15)) *% 0x846ca68b
  F64(twice >> 8) / 16_777_216.0
}
