// How far the fall has got, and whether the sand is falling, held or finished.
part of world

fn World.take_stock(edit self) {
  @progress.measure(@tank, @raft.line, @pose.is_upside_down())
  if not @progress.is_finished() { @clock.interrupt_showing() }
}

fn World.status(self) -> Status {
  if @progress.is_finished() { return :finished }
  if @progress.is_held() { :held(@progress.percent) } else { :falling(@progress.percent) }
}

// Sand that has stopped isn't said to be falling again, unless the count has changed by 100 in six
// seconds.
spec fn keeps_its_stop(before: World, after: World) -> Bool {
  if before.progress.has_stopped {
    after.progress.has_stopped or has_changed_by(100, after.progress.counts)
  }
}

spec fn World.has_run_out(self) -> Bool { has_run_out(@tank, @raft.line, @pose.is_upside_down()) }
