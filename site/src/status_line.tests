import test_tabs { BrowserTab, becomes_true, css, wait }
import ./tabs { open_page, open_timed, percent_shown, point_at, status_line, tap_glass }

with test_tabs

// A page with the usual Air and one mark, at 10, which has just run dry.
fn open_dry() -> BrowserTab {
  tab = open_page()
  wait(50ms)
  tab.set_frame_rate(15)
  tab.type("Air", "22")  // This leaves less sand, since a mark can trickle for many minutes.
  wait(30s)
  tab.type("Air", "30")
  tab.click("Mark")
  point_at(tab, 10, 200)
  tab.pointer_down()
  tab.pointer_up()

  // The mark is at the high end, so little sand reaches it.
  tab.type("Tilt", "25")
  expect becomes_true(
    4m,
    () => status_line(tab).contains("The marks have run dry. Set another, or clear them."),
  )
  tab
}

// ---- Held sand and dry marks

// With the most air, this seed's sand happens to pause early on.
test "the page says when the bubbles are holding the sand, until it runs again" {
  set_time_limit(5m)
  tab = open_page(seed: 73)
  tab.type("Air", "36")
  expect becomes_true(20s, () => status_line(tab).contains("holding"))
  expect status_line(tab)
    == "33% has fallen. The bubbles are holding the sand. Tap the row, or take some air out."
  expect becomes_true(10s, () => status_line(tab).contains("Tap the bubbles to start a stream"))
  expect not status_line(tab).contains("holding")
}

test "the page says when the marks have run dry, and the sand runs again once they're cleared" {
  set_time_limit(20m)
  tab = open_dry()
  tab.click("Clear marks")
  expect becomes_true(10s, () => status_line(tab).contains("Tap the glass"))
}

test "the page doesn't advise another mark while that would be dim" {
  set_time_limit(20m)
  tab = open_dry()
  for (air, advice) in [
    ("36", "Remove a bright pin to make room, or clear them."),
    ("34", "Set another, or clear them."),
  ] {
    tab.type("Air", air)
    wait(100ms)
    expect status_line(tab) == "{percent_shown(tab)}% has fallen. The marks have run dry. {advice}"
  }
}

test "the longest advice takes no more room than a short one, so the frame doesn't move" {
  set_time_limit(20m)
  (tab, footer) = (open_dry(), css("main > footer"))
  for across in [320, 341, 570, 601] {
    tab.resize(across, 660)
    tab.type("Air", "30")
    wait(100ms)
    before = tab.bounding_box(footer).height
    tab.type("Air", "36")
    wait(100ms)
    expect tab.has_text(footer, "Remove a bright pin") and tab.bounding_box(footer).height == before
  }
}

// ---- A finished range

test "the status line counts down to the turn, by a clock that waits while the page is hidden" {
  set_time_limit(20m)
  tab = open_timed("Every 5 minutes")
  wait(115s)
  expect status_line(tab) == "The range is finished. It turns over in 3:05."
  tab.hide()
  wait(10m)
  tab.show()
  wait(65s)
  expect status_line(tab) == "The range is finished. It turns over in 2:00."
  for (choice, words) in [
    ("Every 30 minutes", "It turns over in 27:00."),
    ("Never", "Turn it over to make another."),
  ] {
    tab.type("Turns", choice)
    wait(100ms)
    expect status_line(tab) == "The range is finished. {words}"
  }
}

test "the status line says when a turn is waiting for the marks, or for a hold to end" {
  set_time_limit(20m)
  tab = open_timed("Every 5 minutes")
  wait(285s)
  tab.press_in("Mark", "m")
  tab.press("f")
  wait(20s)
  expect status_line(tab) == "The range is finished. Clear the marks to let it turn over."
  tab.click("Clear marks")
  point_at(tab, 586, 180)
  tab.pointer_down()
  wait(200ms)
  expect status_line(tab) == "The range is finished. It turns over in 0:20."
  wait(25s)
  expect status_line(tab) == "The range is finished. It turns over when you let go."
  tab.pointer_up()
  wait(2s)
  expect status_line(tab).contains("has fallen")
}

test "a finished range comes before the hint for marking, and a refusal before either" {
  set_time_limit(10m)
  (tab, finished) = (open_timed("Soon"), "The range is finished. Turn it over to make another.")
  tab.click("Mark")
  wait(68s)
  expect status_line(tab) == finished
  tap_glass(tab, 288)
  wait(100ms)
  expect status_line(tab) == finished
  tap_glass(tab, 256)
  wait(100ms)
  expect status_line(tab) == "That's too near another mark. Tap farther from it."
  tab.click("Clear marks")
  expect becomes_true(1s, () => status_line(tab) == finished)
}
