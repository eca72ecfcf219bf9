// The gaps in the row, which the sand pours through. The sand opens some by itself, and a tap or a
// mark opens others. Each kind has a file in gaps/, and this one shares the row out among them,
// since every gap squeezes the rest of it tighter.
import ../rules/tank { Tank }
import ./body { Body }
import ./contact { Joint, joints_of }
import ./dice { Dice }
import ./gaps/mark_gap { MarkGap, aim_for }
import ./gaps/sand_gap { SandGap, open_weakest_joint }
import ./gaps/tap_gap { TapGap }
import ./seams { Seam, seams_of }

const steps_between_reviews = 20

// The more bubbles are squeezed into the row, the fewer gaps it has room for.
pub table most_gaps(bubbles: Size) -> Int {
  0..=30  => 4
  31..=32 => 3
  33..=34 => 2
  else    => 1
}

// `by_sand` is in the order of the bubbles, and the other two have the oldest gap first.
pub type Gaps {
  pub readonly by_sand: List<SandGap>,
  by_taps: List<TapGap> = [],
  pub readonly by_marks: List<MarkGap> = [],
  dice: Dice,
  steps: Int = 0,
}

pub fn Gaps.new(bubbles: Size, seed: u32) -> Gaps {
  Gaps { by_sand: List.filled(bubbles, SandGap()), dice: Dice(seed) }
}

// A bubble that's drawn out takes its gap with it, and a new one starts with its gap shut.
pub fn Gaps.fit_to(edit self, bubbles: Size) {
  claim @by_sand.size == bubbles

  @by_sand.truncate(bubbles)
  @by_sand.grow_by(bubbles - @by_sand.size, SandGap())
}

pub fn Gaps.tap(edit self, x: F64) { @by_taps.push(TapGap(x)) }

// Keeps a gap at each of these places, and closes any that the sand opened by itself.
pub fn Gaps.keep_at(edit self, marks: [F64]) {
  claim @by_marks.size == marks.size
  claim if not marks.is_empty() {
    every gap in @by_sand { gap.steps_left == 0 }
  }

  @by_marks = marks
    .map(x => aim_for(x, marks))
    .map(x => @by_marks.first_where(gap => gap.wedge.goal_x == x) else MarkGap(x))
  if marks.is_empty() { return }
  for edit gap in @by_sand { gap.close() }
}

// `is_held` says that the sand has stopped short of the end of its fall.
pub fn Gaps.step(edit self, bodies: [Body], tank: Tank, is_held: Bool) {
  claim @by_sand.size == (old @by_sand).size and @by_marks.size == (old @by_marks).size
  claim before open_weakest_joint(_, _, _, _, _, _) { (old @by_marks).is_empty() }

  @steps += 1
  for edit gap in @by_sand { gap.age() }
  for edit gap in @by_taps { gap.age(bodies) }
  for edit gap in @by_marks { gap.age(bodies) }
  if @steps % steps_between_reviews == 0 { @review(bodies, tank, is_held) }
}

// The marks' gaps have their places first, and no review closes one.
fn Gaps.review(edit self, bodies: [Body], tank: Tank, is_held: Bool) {
  joints = joints_of(bodies)
  for joint in joints { @by_sand[joint.west].review(tank.bubbles[joint.west], tank) }
  for edit gap in @by_taps { gap.review(bodies, tank) }
  @by_taps.retain(gap => not gap.is_spent())
  @merge(bodies, joints)

  room = most_gaps(bodies.size) - @by_marks.size
  @close_extra(room)
  if not @by_marks.is_empty() { return }
  open = @opened_by_sand().map(k => bodies[k].x) + @by_taps.map(gap => gap.wedge.x)
  if open.size < room {
    open_weakest_joint(edit @by_sand, open, bodies, tank, is_held, edit @dice)
  }
}

// The places in `by_sand` of the gaps that are open.
fn Gaps.opened_by_sand(self) -> List<Int> {
  List.filled_by(@by_sand.size, k => k).filter(k => @by_sand[k].is_open())
}

// A tap on a stream takes that gap over, so that it isn't counted twice. But a mark keeps its own.
fn Gaps.merge(edit self, bodies: [Body], joints: [Joint]) {
  @by_taps.retain(tapped => @by_marks.all(marked => marked.wedge.is_apart_from(tapped.wedge)))
  for wedge in @by_taps.filter(gap => gap.stream.is_running()).map(gap => gap.wedge) {
    @by_taps.retain(other => other.wedge.steps <= wedge.steps or other.wedge.is_apart_from(wedge))
    for joint in joints {
      if bodies[joint.west].x < wedge.x < bodies[joint.east].x { @by_sand[joint.west].close() }
    }
  }
}

// If there are too many, this closes the gap that has the least time left. A tap's only counts
// while sand is running through it, so a tap that starts nothing stops nothing.
fn Gaps.close_extra(edit self, room: Int) {
  open = @opened_by_sand()
  if open.size + @by_taps.count(gap => gap.stream.is_running()) <= room { return }
  closes_a_tap = @by_taps.first() is some(oldest)
    and not oldest.is_sheltered()
    and open.all(k => oldest.steps_left() < @by_sand[k].steps_left)
  if closes_a_tap {
    @by_taps.remove(0)
  } else if open.min_by(k => @by_sand[k].steps_left) is some(k) {
    @by_sand[k].close()
  }
}

// How far apart the sand is pushing these two neighbors, if it has opened a gap between them.
pub fn Gaps.width_at(self, joint: Joint) -> F64? {
  gap = @by_sand[joint.west]
  if gap.is_open() { gap.width } else { none }
}

pub fn Gaps.hold_wedges_open(edit self, edit bodies: [Body]) {
  for edit gap in @by_taps { gap.hold_open(edit bodies) }
  for edit gap in @by_marks { gap.hold_open(edit bodies) }
}

// What has to be kept shut, which is nothing unless there's a mark.
pub fn Gaps.seams(self, bodies: [Body]) -> List<Seam> {
  if @by_marks.is_empty() { return [] }
  seams_of(bodies, @by_marks.map(gap => gap.wedge.x) + @by_taps.map(gap => gap.wedge.x))
}
