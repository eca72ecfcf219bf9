// What the page is told of the world, for the picture and the status line.
part of world

export fn World.snapshot(self) -> Snapshot {
  claim (result.status == :finished) == @progress.is_finished()
  claim (result.status is :held(_)) == (@progress.has_stopped and @progress.percent < 95)
  claim (result.status is :falling(_)) == not @progress.has_stopped
  claim if result.status is :held(percent) | :falling(percent) { percent == @progress.percent }
  claim identical(result.angle, @pose.angle)

  // With a time chosen and no mark, a finished range has a countdown. It's the fewest seconds that
  // cover both the rest of that time and the rest of the range's showing.
  spec is_counting = @turns is :every_5 | :every_10 | :every_30
    and result.status == :finished
    and @marks.columns.is_empty()
  spec steps_left =
    max(max(chosen_steps(@turns) - @steps_since_turn(), 0), 20 * 60 - @clock.shown_steps)
  claim (result.countdown is not none) == is_counting
  claim if result.countdown is some(seconds) { steps_left <= seconds * 60 < steps_left + 60 }

  // Each mark has a pin. Four are live up to Air 30, and one fewer for each two bubbles after that.
  claim result.pins.size == @marks.columns.size
  claim every k, pin in result.pins {
    pin.x == @marks.columns[k] and pin.is_live == (@air <= 36 - 2 * k)
  }

  // There's said to be room for another mark just if it would be neither a fifth nor dim.
  claim result.has_room_for_mark == (result.pins.size < 4 and @air <= 36 - 2 * result.pins.size)

  Snapshot {
    contents: @contents(),
    ranges: @ranges.shown,
    fingertip: @hand.map(hand => vec2(F32(hand.x), F32(hand.y))),
    pins: List.filled_by(@marks.columns.size, k => Pin {
      x: @marks.columns[k],
      is_live: k < @live_marks().size,
    }),
    has_room_for_mark: @marks.columns.size < most_gaps(@air),
    status: @status(),
    countdown: if @turns.is_timed() { @seconds_to_turn() } else { none },
    angle: @pose.angle,
    seconds: @clock.seconds(),
  }
}

fn World.contents(self) -> Contents { Contents(@tank.cells, @grains.loose, @raft.bodies) }
