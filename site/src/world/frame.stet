// Tilting the frame and turning it over, which may send a range into the distance.
part of world

export fn World.tilt_to(edit self, degrees: Int) { @pose.tilt_to(degrees) }

export fn World.turn_over(edit self, is_clockwise: Bool = true) {
  // A range that has settled joins those in the distance just if half of the sand has fallen, or
  // its outline is at least 120 high somewhere.
  spec outline =
    skyline_of((old self).contents().shades, old @raft.line, old @pose.is_upside_down())
  spec is_a_range = old @progress.percent >= 50 or any cells in outline { cells >= 120 }
  claim Ranges.remember.calls.size == Int((old self).steps_of_fall() >= 10 * 60 and is_a_range)
  claim before Ranges.remember(_, sent) { sent == outline }

  skyline = skyline_of(@contents().shades, @raft.line, @pose.is_upside_down())
  if goes_into_the_distance(skyline, @progress.percent, @clock.fall_seconds()) {
    @ranges.remember(skyline)
  }

  @pose.turn_over(is_clockwise)
  @grains.pack(@pose.is_upside_down())
  @progress = Progress()
  @clock.note_turn()
}

fn World.swing(edit self) -> Gravity {
  @pose.step()
  gravity = Gravity(@pose.angle)
  @tank.turn_to(gravity.down)
  gravity
}

// How long the fall has lasted. Before the first turn, this counts from the first step.
spec fn World.steps_of_fall(self) -> Int { @clock.steps - (@clock.turned_at else 0) }

spec fn has_turned(before: World, after: World) -> Bool {
  after.pose.half_turns != before.pose.half_turns
}
