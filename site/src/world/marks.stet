// The owner's marks, and the gaps that the live ones keep in the row.
part of world

// Sets or removes a mark. The column counts from the left of the glass as it's seen.
export fn World.tap_mark(edit self, x: Column) -> Refusal? {
  @clock.interrupt_showing()
  @marks.tap(x)
}

export fn World.clear_marks(edit self) {
  claim @marks.columns.is_empty()

  @marks = Marks()
}

// The oldest marks, as many as the row has room for.
fn World.live_marks(self) -> [Column] {
  @marks.columns[..min(@marks.columns.size, most_gaps(@air))]
}

// A mark keeps its place as it's seen, which in an upside-down frame is the tank's other side.
fn World.pour_at_marks(edit self) {
  @raft.pour_at(@live_marks().map(x => F64(if @pose.is_upside_down() { width - 1 - x } else { x })))
}
