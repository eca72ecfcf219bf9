// The whole ornament, and how it moves on by one step.
import ./current { Current }
import ./filling { first_filling, first_level, first_row }
import ./grains { Grains }
import ./gravity { Gravity }
import ./pose { Pose }
import ./raft { Raft }
import ./slope { Slopes }
import ./tank { Tank }

pub const steps_per_second = 60.0

pub type World {
  pub readonly tank: Tank,
  pub readonly grains: Grains,
  pub readonly raft: Raft,
  current: Current = Current(),
  pub readonly pose: Pose = Pose(),
  steps: Int = 0,
}

pub fn World.new(seed: u32) -> World {
  row = first_row(30)
  var tank = Tank(first_filling(seed, row))
  for bubble in row { _ = tank.blow_in(bubble) }
  raft = Raft(tank.bubbles, first_level, seed +% 1)
  World { tank, grains: Grains(seed), raft }
}

pub fn World.seconds(self) -> F64 { F64(@steps) / steps_per_second }

pub fn World.turn_over(edit self, is_clockwise: Bool = true) {
  @pose.turn_over(is_clockwise)
  @grains.pack(@pose.is_upside_down())
}

pub fn World.tilt_to(edit self, tilt: F64) { @pose.tilt_to(tilt) }

pub fn World.step(edit self) {
  @steps += 1
  @pose.step()
  gravity = Gravity(@pose.angle)
  @raft.step(edit @tank, gravity)
  @current.step(@tank, @seconds())
  @grains.step(edit @tank, edit @current, Slopes(gravity, @raft.line))
}
