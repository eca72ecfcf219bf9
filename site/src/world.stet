// The whole ornament, and how it moves on by one step.
import ./filling { first_filling, stock_depth }
import ./grains { Grains }
import ./gravity { Gravity }
import ./raft { Raft }
import ./tank { Tank }

pub const steps_per_second = 60.0

pub type World {
  pub readonly tank: Tank,
  pub readonly grains: Grains,
  pub readonly raft: Raft,
  pub turn: F64 = 0.0,
  steps: Int = 0,
}

pub fn World.new(seed: u32) -> World {
  var tank = Tank(first_filling(seed))
  raft = Raft(edit tank, 30, stock_depth + 15, seed +% 1)
  World { tank, grains: Grains(seed), raft }
}

pub fn World.seconds(self) -> F64 { F64(@steps) / steps_per_second }

pub fn World.step(edit self) {
  @steps += 1
  gravity = Gravity(@turn)
  @raft.step(edit @tank, gravity)
  @grains.step(edit @tank, gravity)
}
