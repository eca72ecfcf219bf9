// How far a fall has got, and whether it's over.
import ../rules/grid { height, width }
import ../rules/tank { Tank }
import ./line { Line }

// A last few grains may trickle for a long time, so fewer than this don't count as movement.
const least_movement = 40
const finished_percent = 95

// `below` is how many grains had fallen when they last moved, and `still_seconds` is how long ago
// that was. `finished_seconds` counts the measurements in a row that found the range finished.
pub type Progress {
  pub readonly percent: Int = 0,
  below: Int = 0,
  pub readonly still_seconds: Int = 0,
  pub readonly finished_seconds: Int = 0,
}

pub fn Progress.new() -> Progress { Progress {} }

// Call this once a second.
pub fn Progress.measure(edit self, tank: Tank, raft: Line, is_upside_down: Bool) {
  below = grains_fallen(tank, raft, is_upside_down)
  @percent = below * 100 / max(tank.amounts.sum(), 1)
  if (below - @below).abs() < least_movement {
    @still_seconds += 1
  } else {
    (@below, @still_seconds) = (below, 0)
  }

  @finished_seconds = if @is_finished() { @finished_seconds + 1 } else { 0 }
}

// A grain has fallen if it's under the raft's line, and there's no bubble between it and the floor.
pub fn grains_fallen(tank: Tank, raft: Line, is_upside_down: Bool) -> Size {
  var fallen: Size = 0
  for x in 0..width {
    for up in 0..height {
      y = if is_upside_down { up } else { height - 1 - up }
      if raft.is_south(x, y) == is_upside_down or tank.at(x, y) == :air { break }
      if tank.at(x, y) is :grain(_) { fallen += 1 }
    }
  }

  fallen
}

fn Progress.has_stopped(self) -> Bool { @still_seconds >= 6 }

pub fn Progress.is_finished(self) -> Bool { @has_stopped() and @percent >= finished_percent }

// Whether the sand has stopped short of the end.
pub fn Progress.is_held(self) -> Bool { @has_stopped() and @percent < finished_percent }
