// The picture's time, which is counted in steps of the world, and when it lets the frame turn
// itself over.
import ./turns { Turns }

pub const steps_per_second = 60

// The page opens after this many steps, so the streams are already falling in the first picture.
pub const head_start = 4 * steps_per_second

// A finished range is left on show for at least this long before the frame turns itself over.
const showing_seconds = 20

// `turned_at` is the step of the last turn. Until there has been one, the fall is timed from the
// first step, but the owner's choice of Turns only from when the page opens. `shown_steps` is how
// long the range has been on show, which it is while it's finished and there's no mark.
pub type PictureClock {
  pub readonly steps: Int = 0,
  pub readonly turned_at: Int? = none,
  pub readonly shown_steps: Int = 0,
}
  claim 0 <= @shown_steps <= @steps - (@turned_at else 0) <= @steps

pub fn PictureClock.new() -> PictureClock { PictureClock {} }

pub fn PictureClock.tick(edit self, is_on_show: Bool) {
  @steps += 1
  if is_on_show { @shown_steps += 1 }
}

pub fn PictureClock.note_turn(edit self) { (@turned_at, @shown_steps) = (some(@steps), 0) }

// A showing that's interrupted has to start again.
pub fn PictureClock.interrupt_showing(edit self) { @shown_steps = 0 }

pub fn PictureClock.is_on_a_second(self) -> Bool { @steps % steps_per_second == 0 }

pub fn PictureClock.seconds(self) -> F64 { F64(@steps) / F64(steps_per_second) }

// The whole seconds since this fall began.
pub fn PictureClock.fall_seconds(self) -> Int { (@steps - (@turned_at else 0)) / steps_per_second }

// How long it is until the chosen time is up and the range has had its showing, rounded up. It's
// none with Never.
pub fn PictureClock.seconds_to_turn(self, turns: Turns) -> Int? {
  due_at = (@turned_at else head_start) + (try turns.minutes) * 60 * steps_per_second
  showing_left = max(showing_seconds - @shown_steps / steps_per_second, 0)
  max((due_at - @steps).ceil_div(steps_per_second), showing_left)
}
