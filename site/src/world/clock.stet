// When the frame turns itself over. The counting is in rules/clock.stet, and the spec functions
// here are what the claims in world.stet hold it to.
part of world

export fn World.set_turns(edit self, turns: Turns) {
  claim @turns == turns

  @turns = turns
}

export fn World.set_gripped(edit self, is_gripped: Bool) { @is_gripped = is_gripped }

// Once a second, the fallen grains are counted, and the frame turns itself over if that's due.
fn World.keep_time(edit self) {
  if @clock.is_on_a_second() {
    @take_stock()
    if @seconds_to_turn() == 0 and @hand is none and not @is_gripped { @turn_over() }
  }

  @clock.tick(@is_on_show())
}

fn World.is_on_show(self) -> Bool { @progress.is_finished() and @marks.columns.is_empty() }

// It's none if no turn is on its way.
fn World.seconds_to_turn(self) -> Int? {
  if @is_on_show() { @clock.seconds_to_turn(@turns) } else { none }
}

// No sand is left on top, the range has been finished with no mark for 20 seconds on end, the owner
// has no hold on the frame, and Turns allows it.
spec fn World.may_turn_itself_over(self) -> Bool {
  @has_run_out()
    and @marks.columns.is_empty()
    and @clock.shown_steps >= 20 * 60
    and not @is_gripped
    and @hand is none
    and @turns != :never
    and (@turns == :soon or @steps_since_turn() >= chosen_steps(@turns))
}

// Each turn starts the time and the fall again, and nothing else does.
spec fn times_the_turn(before: World, after: World) -> Bool {
  after.clock.turned_at
    == if has_turned(before, after) { some(before.clock.steps) } else { before.clock.turned_at }
}

// A showing is timed by the steps on end for which the range has been finished, with no mark.
spec fn times_the_showing(before: World, after: World) -> Bool {
  is_on_show = after.progress.is_finished() and after.marks.columns.is_empty()
  steps = after.clock.steps - before.clock.steps
  after.clock.shown_steps == if is_on_show { before.clock.shown_steps + steps } else { 0 }
}

// Before the first turn, this counts from when the page opens.
spec fn World.steps_since_turn(self) -> Int { @clock.steps - (@clock.turned_at else head_start) }

spec fn chosen_steps(turns: Turns) -> Int {
  match turns {
    :every_5 => 5 * 60 * 60
    :every_10 => 10 * 60 * 60
    :every_30 => 30 * 60 * 60
    :soon | :never => 0
  }
}
