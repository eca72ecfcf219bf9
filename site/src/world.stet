// The whole ornament, what always holds of it, and how it moves on by one step. Its other methods
// are in world/, by subject, each with the spec functions that the claims here use.
import shading { vec2 }
import ./motion/current { Current }
import ./motion/filling { first_filling, first_level, first_row }
import ./motion/gaps { most_gaps }
import ./motion/gaps/sand_gap { open_weakest_joint }
import ./motion/grains { Grains }
import ./motion/gravity { Gravity, is_down }
import ./motion/hand { Hand }
import ./motion/line { is_nearest }
import ./motion/loose { Loose }
import ./motion/pose { Pose }
import ./motion/progress { Progress, has_changed_by, has_run_out }
import ./motion/raft { Raft }
import ./motion/ranges { Ranges, goes_into_the_distance }
import ./motion/shove { make_room }
import ./motion/skyline { skyline_of }
import ./motion/slope { Slopes }
import ./motion/syringe { BubbleCount, usual_bubbles }
import ./rules/bubble { Column }
import ./rules/clock { PictureClock, head_start }
import ./rules/grid { width }
import ./rules/marks { Marks, Refusal }
import ./rules/push { Sources }
import ./rules/tank { Tank }
import ./rules/turns { Turns }
import ./snapshot { Contents, Pin, Snapshot, Status }

part world/clock, world/fall, world/fingertip, world/frame, world/marks, world/picture, world/row

// Only the turning of the frame decides which way is down.
claim never uses Tank.turn_to except [World.swing]

// Only a rising current or a bubble's shove can raise a grain through the water.
claim never uses Tank.lift except [Loose.move, make_room]
claim never uses make_room except [World.move_bubbles]

// The sand is sealed in once. A new tank could have the same counts, with every grain somewhere
// else.
claim never uses Tank.new except [World.new]

// Bubbles move in just one function, which first tells the tank what may push on them.
claim never uses Tank.expose_to except [World.move_bubbles]
claim never uses Tank.reshape except [World.move_bubbles]
claim never uses Tank.draw_out except [World.move_bubbles]

// Only a step counts the fallen grains, so the counts are a second apart.
claim never uses Progress.measure except [World.step]

// Only a turn sends a range into the distance.
claim never uses Ranges.remember except [World.turn_over]

// The row only ever opens a gap by itself in a step, which says when it may.
claim never uses open_weakest_joint except [World.step]

// `is_gripped` says that the owner has a hold on the glass or the wood.
pub unique type World {
  tank: Tank,
  grains: Grains,
  raft: Raft,
  ranges: Ranges,
  current: Current = Current(),
  pose: Pose = Pose(),
  hand: Hand? = none,
  air: BubbleCount = usual_bubbles,
  progress: Progress = Progress(),
  turns: Turns = :soon,
  is_gripped: Bool = false,
  marks: Marks = Marks(),
  clock: PictureClock = PictureClock(),
}
  // The sand. Each keeps its count, even if the tank were swapped for another.
  claim every pub method { @tank.amounts == old @tank.amounts }
  claim @raft.bodies.size == @tank.bubbles.size

  // The fall. Only a count or a turn changes what's known of it. Sand that has stopped stays so
  // until it really runs, and a range never becomes finished with sand left on top.
  claim every pub method except [step, turn_over] { @progress == old @progress }
  claim every pub method {
    if not has_turned(old self, self) { keeps_its_stop(old self, self) }
  }
  claim every pub method {
    if @progress.is_finished() and @progress != old @progress { (old self).has_run_out() }
  }

  // The clock. Only a step moves it on, and the frame turns itself over only when it may.
  claim every pub method except [step] { @clock.steps == old @clock.steps }
  claim every pub method {
    times_the_turn(old self, self) and times_the_showing(old self, self)
  }
  claim @clock.shown_steps == 0 or (@progress.is_finished() and @marks.columns.is_empty())
  claim every pub method except [turn_over] {
    if has_turned(old self, self) { (old self).may_turn_itself_over() }
  }

  // The owner's choices. Nothing else changes Turns, moves a mark or takes one away.
  claim every pub method except [set_turns] { @turns == old @turns }
  claim every pub method except [tap_mark, clear_marks] { @marks == old @marks }

export fn World.new(seed: u32) -> World {
  // The time doesn't start until the page opens.
  claim result.steps_since_turn() == -head_start

  row = first_row(seed, usual_bubbles)
  var tank = Tank(first_filling(seed, row))
  for bubble in row {
    if not tank.blow_in(bubble) { panic("the first filling leaves room for the row") }
  }

  raft = Raft(tank.bubbles, first_level, seed +% 1)
  World { tank, grains: Grains(seed), raft, ranges: Ranges(seed) }
}

export fn World.step(edit self) {
  // The tank's down is the true one, for the angle that the frame is drawn at.
  claim is_down(@tank.down, @pose.angle)

  // While a mark is set, the row opens no gap by itself.
  claim before open_weakest_joint(_, _, _, _, _, _) { old @marks.columns.is_empty() }

  // Each live mark keeps a place in the row, whatever has been tapped and however long it has run.
  claim @raft.gaps.by_marks.size == @live_marks().size

  // The fallen grains are counted once in every 60 steps.
  claim Progress.measure.calls.size == Int(old @clock.steps % 60 == 0)
  claim old @clock.steps % 60 == 0 or @progress == old @progress

  // The clock keeps the picture's time, and is read once a second. A turn that's due is never put
  // off, unless it has something to wait for.
  claim @clock.steps == old @clock.steps + 1
  claim if old @clock.steps % 60 == 0 and @pose.half_turns == old @pose.half_turns {
    @turns == :never
      or (@turns != :soon and (old self).steps_since_turn() < chosen_steps(@turns))
      or @clock.shown_steps <= 20 * 60
      or old @hand is not none
      or old @is_gripped
  }

  // The owner is never surprised by a turn while the countdown has more than a second to go.
  claim if @pose.half_turns != old @pose.half_turns { ((old self).seconds_to_turn() else 0) <= 1 }

  @keep_time()
  @ranges.step()
  gravity = @swing()
  @move_hand()
  @pour_at_marks()
  @move_bubbles(gravity)
  @current.step(@tank, @clock.seconds())
  @grains.step(edit @tank, edit @current, Slopes(gravity, @raft.line))
}
