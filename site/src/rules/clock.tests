fn run(edit clock: PictureClock, steps: Int, is_on_show: Bool = true) {
  for _ in 0..steps { clock.tick(is_on_show) }
}

test "the first fall has a head start on the chosen time, and a turn starts both together" {
  var clock = PictureClock()
  run(edit clock, head_start + 60)
  expect clock.fall_seconds() == 5 and clock.seconds_to_turn(:every_5) == 299
  clock.note_turn()
  run(edit clock, 60)
  expect clock.fall_seconds() == 1 and clock.seconds_to_turn(:every_5) == 299
}

test "a showing takes 20 seconds on end, however long ago the time was up" {
  var clock = PictureClock()
  run(edit clock, 6 * 60 * 60, is_on_show: false)
  run(edit clock, 19 * 60 + 59)
  expect Turns.all.map(turns => clock.seconds_to_turn(turns) else -1) == [1, 1, 225, 1425, -1]
  run(edit clock, 1)
  expect clock.seconds_to_turn(:soon) == 0
  clock.interrupt_showing()
  expect clock.seconds_to_turn(:soon) == 20
}
