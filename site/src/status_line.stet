// The line over the controls. It says how the fall stands, and then what the owner could do.
import ./controls
import ./pointer
import ./rules/marks { Refusal }
import ./snapshot { Snapshot, Status }

// The little of a snapshot that the line goes by.
data News {
  status: Status = :falling(0),
  countdown: Int? = none,
  has_marks: Bool = false,
  has_room_for_mark: Bool = true,
}

var news = News {}
var refusal: Refusal? = none

// Call this for each frame. Most bring no news, and leave the line alone.
pub fn follow(snapshot: Snapshot) {
  latest = News {
    status: snapshot.status,
    countdown: snapshot.countdown,
    has_marks: not snapshot.pins.is_empty(),
    has_room_for_mark: snapshot.has_room_for_mark,
  }

  if latest != @news { @news = latest }
}

// Says for a few seconds why a mark was refused. With none, it stops saying so.
pub action show_refusal(latest: Refusal?) {
  restart if running

  @refusal = latest
  await sleep(5s)
  @refusal = none
}

pub view StatusLine() {
  // A refusal takes the place of whatever else there is to say.
  (headline, advice) = match @refusal {
    some(:too_many) => ("Four marks is the most.", "Tap one to remove it.")
    some(:too_near) => ("That's too near another mark.", "Tap farther from it.")
    none => (how_it_stands(), what_to_do())
  }

  <p class="status-line"><b>{headline}</b>" {advice}"</p>
}

fn how_it_stands() -> Text {
  match @news.status {
    :falling(percent) | :held(percent) => "{percent}% has fallen."
    :finished => "The range is finished."
  }
}

fn what_to_do() -> Text {
  match @news.status {
    :falling(_) => advice_while_falling(controls.is_marking)
    :held(_) => advice_while_held(@news.has_marks, @news.has_room_for_mark)
    :finished => what_comes_next()
  }
}

table advice_while_falling(is_marking: Bool) -> Str {
  false => "Tap the bubbles to start a stream, or drag the frame to tilt it."
  true  => "Tap the glass to set a mark, or tap a mark to remove it."
}

table advice_while_held(has_marks: Bool, has_room_for_mark: Bool) -> Str {
  false | _     => "The bubbles are holding the sand. Tap the row, or take some air out."
  true  | true  => "The marks have run dry. Set another, or clear them."
  true  | false => "The marks have run dry. Remove a bright pin to make room, or clear them."
}

// What will become of a finished range.
fn what_comes_next() -> Text {
  if @news.countdown is some(seconds) {
    if seconds == 0 and pointer.has_hold() { return "It turns over when you let go." }
    "It turns over in {seconds / 60}:{(seconds % 60).zero_pad(2)}."
  } else if @news.has_marks and controls.turns_choice.is_timed() {
    "Clear the marks to let it turn over."
  } else {
    "Turn it over to make another."
  }
}
