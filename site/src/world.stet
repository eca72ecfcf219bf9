// The whole ornament, and how it moves on by one step.
import ./filling { first_filling }
import ./grains { Grains }
import ./gravity { Gravity }
import ./tank { Tank }

pub const steps_per_second = 60.0

pub type World { pub readonly tank: Tank, pub readonly grains: Grains, steps: Int = 0 }

pub fn World.new(seed: u32) -> World {
  World { tank: Tank(first_filling(seed)), grains: Grains(seed) }
}

pub fn World.seconds(self) -> F64 { F64(@steps) / steps_per_second }

pub fn World.step(edit self) {
  @steps += 1
  @grains.step(edit @tank, Gravity(0.0))
}
