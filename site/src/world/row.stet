// The row of bubbles: how much air it has, and what may push on it.
part of world

export fn World.set_air(edit self, bubbles: BubbleCount) { @air = bubbles }

fn World.move_bubbles(edit self, gravity: Gravity) {
  claim before Tank.reshape(tank, _) { are_real(tank.sources, old self) }
  claim before Tank.draw_out(tank, _) { are_real(tank.sources, old self) }

  @tank.expose_to(@raft.sources(@hand, @air))
  @raft.adjust_air(edit @tank, @air, gravity)
  @raft.step(edit @tank, gravity, @hand, is_held: @progress.is_held())
}

// Whether each thing that may push on the bubbles is really there. The fingertip is the owner's,
// the row is the raft's, and the syringe only sucks at a bubble too many, or at one that wouldn't
// fill.
spec fn are_real(sources: Sources, world: World) -> Bool {
  (line, newest) = (world.raft.line, world.tank.bubbles.size - 1)
  has_real_fingertip = if world.hand is some(hand) {
    sources.fingertip is some(tip) and is_nearest(tip.x, hand.x) and is_nearest(tip.y, hand.y)
  } else {
    sources.fingertip is none
  }

  has_real_row = sources.row is some(row)
    and is_nearest(row.west, line.y_at(0.0))
    and is_nearest(row.east, line.y_at(F64(width)))
  is_unwanted = newest >= world.air or (world.raft.bodies.last()?.swelling_steps else 0) > 45
  has_real_fingertip
    and has_real_row
    and sources.sucked == if is_unwanted { some(newest) } else { none }
}
