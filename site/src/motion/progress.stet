// How far a fall has got, and whether it's over.
import ../rules/grid { height, width }
import ../rules/tank { Tank }
import ./line { Line }

// A last few grains may trickle for a long time, so fewer than this don't count as movement.
const least_movement = 40

// `below` is how many grains were under the raft when they last moved, and `still_seconds` is how
// long ago that was.
pub type Progress {
  pub readonly percent: Int = 0,
  below: Int = 0,
  pub readonly still_seconds: Int = 0,
}

pub fn Progress.new() -> Progress { Progress {} }

// Call this once a second.
pub fn Progress.measure(edit self, tank: Tank, raft: Line, is_upside_down: Bool) {
  below = grains_fallen(tank, raft, is_upside_down)
  @percent = below * 100 / max(tank.amounts.sum(), 1)
  if (below - @below).abs() < least_movement {
    @still_seconds += 1
  } else {
    (@below, @still_seconds) = (below, 0)
  }
}

pub fn grains_fallen(tank: Tank, raft: Line, is_upside_down: Bool) -> Size {
  var fallen: Size = 0
  for y in 0..height {
    for x in 0..width {
      if tank.at(x, y) is :grain(_) and raft.is_south(x, y) != is_upside_down { fallen += 1 }
    }
  }

  fallen
}

pub fn Progress.is_finished(self) -> Bool { @still_seconds >= 6 }
