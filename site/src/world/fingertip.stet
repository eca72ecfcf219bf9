// The owner's fingertip, which stirs the water, pushes bubbles and taps the row.
part of world

// Puts a fingertip at this place in the frame, or draws it there if it's down already.
export fn World.touch(edit self, x: F64, y: F64) {
  @hand = Hand { ..(@hand else Hand(x, y)), goal_x: x, goal_y: y }
}

// A fingertip that's lifted from the row leaves a gap behind it, if it `taps`.
export fn World.let_go(edit self, taps: Bool = true) {
  if @hand.take() is some(hand) and taps { @raft.tap(hand.x, hand.y) }
}

fn World.move_hand(edit self) {
  if edit @hand is some(hand) {
    hand.glide()
    hand.stir(edit @current)
  }
}
