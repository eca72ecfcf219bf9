// The whole ornament, and how it moves on by one step.
import ./current { Current }
import ./filling { first_filling, first_level, first_row }
import ./grains { Grains }
import ./gravity { Gravity }
import ./pose { Pose }
import ./raft { Raft }
import ./slope { Slopes }
import ./snapshot { Contents, Snapshot }
import ./tank { Tank }

pub const steps_per_second = 60.0

pub unique type World {
  tank: Tank,
  grains: Grains,
  raft: Raft,
  current: Current = Current(),
  pose: Pose = Pose(),
  steps: Int = 0,
}

export fn World.new(seed: u32) -> World {
  row = first_row(30)
  var tank = Tank(first_filling(seed, row))
  for bubble in row { _ = tank.blow_in(bubble) }
  raft = Raft(tank.bubbles, first_level, seed +% 1)
  World { tank, grains: Grains(seed), raft }
}

fn World.seconds(self) -> F64 { F64(@steps) / steps_per_second }

export fn World.turn_over(edit self, is_clockwise: Bool = true) {
  @pose.turn_over(is_clockwise)
  @grains.pack(@pose.is_upside_down())
}

export fn World.tilt_to(edit self, degrees: Int) { @pose.tilt_to(degrees) }

export fn World.step(edit self) {
  @steps += 1
  @pose.step()
  gravity = Gravity(@pose.angle)
  @raft.step(edit @tank, gravity)
  @current.step(@tank, @seconds())
  @grains.step(edit @tank, edit @current, Slopes(gravity, @raft.line))
}

export fn World.snapshot(self) -> Snapshot {
  Snapshot {
    contents: Contents(@tank.cells, @grains.loose, @raft.bodies),
    angle: @pose.angle,
    seconds: @seconds(),
  }
}
