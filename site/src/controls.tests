import test_tabs { BrowserTab, css, role, wait }
import ./tabs {
  draw_after, is_blue, is_wood, open_page, open_timed, point_at, press_times, status_line,
}

with test_tabs

// All that the panel shows of the owner's wishes.
fn settings(tab: BrowserTab) -> Text {
  pace = if tab.attribute("Hurry", "aria-pressed") == "true" { "hurried" } else { "calm" }
  "{tab.texts(css(".reading")).join(" ")} {tab.value("Colors")} {pace}"
}

test "each key of a setting works, and only a slider's repeats while it's held" {
  set_time_limit(5m)
  tab = open_page()
  for (key, once, held) in [
    ("]", "5° 30 bubbles dusk calm", "10° 30 bubbles dusk calm"),
    ("0", "0° 30 bubbles dusk calm", "0° 30 bubbles dusk calm"),
    ("[", "-5° 30 bubbles dusk calm", "-10° 30 bubbles dusk calm"),
    ("+", "-10° 31 bubbles dusk calm", "-10° 32 bubbles dusk calm"),
    ("-", "-10° 31 bubbles dusk calm", "-10° 30 bubbles dusk calm"),
    ("c", "-10° 30 bubbles glacier calm", "-10° 30 bubbles glacier calm"),
    ("h", "-10° 30 bubbles glacier hurried", "-10° 30 bubbles glacier hurried"),
  ] {
    tab.key_down(key)
    expect settings(tab) == once
    tab.key_repeat(key)
    tab.key_up(key)
    expect settings(tab) == held
  }
}

test "C goes round the colors, and the keys for Air and Tilt stop at the sliders' ends" {
  set_time_limit(5m)
  tab = open_page()
  for colors in ["glacier", "jade", "nebula", "dusk"] {
    tab.press("c")
    expect tab.value("Colors") == colors
  }

  for (key, times, readings) in [("-", 9, "0° 22"), ("shift++", 15, "0° 36"), ("[", 6, "-25° 36")] {
    press_times(tab, key, times)
    expect settings(tab) == "{readings} bubbles dusk calm"
  }
}

// Keyboards differ in which signs and digits need Shift.
test "each sign and digit also works with Shift" {
  set_time_limit(5m)
  tab = open_page()
  tab.key_down("shift")
  for (key, readings) in [
    ("]", "5° 30"),
    ("0", "0° 30"),
    ("[", "-5° 30"),
    ("-", "-5° 29"),
    ("+", "-5° 30"),
  ] {
    tab.key_down(key)
    tab.key_up(key)
    expect settings(tab) == "{readings} bubbles dusk calm"
  }
}

test "a slider that has the focus keeps the arrows, and the other keys still work" {
  set_time_limit(5m)
  tab = open_page()
  tab.press_in("Tilt", "right")
  tab.press_in("Air", "down")
  tab.press_in("Air", "h")
  expect settings(tab) == "1° 29 bubbles dusk hurried"
}

const control_names: List<Text> = [
  "Turn over", "Turns", "Tilt", "Air", "Mark", "Clear marks", "Colors", "Hurry", "Help",
]

test "the controls fit an upright phone, and the frame doesn't move when marking begins" {
  set_time_limit(5m)
  (tab, across, footer) = (open_page(), each(320, 390), css("main > footer"))
  tab.resize(across, 660)
  before = tab.bounding_box(footer).height
  tab.click("Mark")
  expect tab.bounding_box(footer).height == before and before < 330.0
  for control in control_names {
    box = tab.bounding_box(control)
    expect box.x >= 0.0 and box.x + box.width <= F64(across) and box.y + box.height <= 660.0
  }
}

test "on a phone, Turns reads Soon, and every control is wholly on show under the frame" {
  set_time_limit(5m)
  tab = open_page()
  tab.resize(390, 800)
  draw_after(tab, 0s)
  tab.set_gpu_drawing(false)
  expect tab.value("Turns") == "soon"

  // At this width the frame is 244 high, with 12 of wood all round. Over it is the blue wall.
  top = (tab.bounding_box(css("main > footer")).y - 244.0) / 2.0
  expect is_blue(tab.color_at(css("canvas"), 195.0, top - 6.0))
  expect [6.0, 238.0].all(down => is_wood(tab.color_at(css("canvas"), 195.0, top + down)))
  for control in control_names {
    box = tab.bounding_box(control)
    expect box.x >= 0.0 and box.x + box.width <= 390.0
    expect box.y >= top + 244.0 and box.y + box.height <= 800.0
  }
}

test "the keys can work Turns, and each visit starts with Soon" {
  set_time_limit(5m)
  tab = open_page()
  expect tab.texts(css("label option"))
    == ["Soon", "Every 5 minutes", "Every 10 minutes", "Every 30 minutes", "Never"]
  tab.press_in("Turn over", "tab")
  expect tab.is_focused("Turns")
  for choice in ["every_5", "every_10", "every_30", "never"] {
    tab.press("down")
    expect tab.value("Turns") == choice
  }

  tab.reload()
  expect tab.value("Turns") == "soon"
}

test "the help explains Turns, and has no switch" {
  set_time_limit(5m)
  tab = open_page()
  tab.click("Help")
  expect tab.has_text(role(:dialog), "Turns sets when the frame turns itself over")
  expect tab.has_text(role(:dialog), "it turns that long after its last turn")
  expect tab.count(css("dialog input")) == 0
}

test "the help says which ranges go into the distance" {
  set_time_limit(5m)
  tab = open_page()
  tab.click("Help")
  expect tab.has_text(role(:dialog), "joins those in the distance if half of the sand has fallen")
  expect tab.has_text(role(:dialog), "or a peak is at least a third as high as the glass")
  expect tab.has_text(role(:dialog), "It needs ten seconds to settle")
}

test "on a phone, the help opens at its top, and the keys can close it" {
  set_time_limit(5m)
  tab = open_page()
  tab.resize(390, 800)
  tab.press("?")
  expect tab.bounding_box(css("dialog h2")).y > 0.0
  tab.press("tab")
  tab.press("enter")
  expect tab.count(role(:dialog)) == 0
}

test "the status line counts down to the turn, by a clock that waits while the page is hidden" {
  set_time_limit(20m)
  tab = open_timed("Every 5 minutes")
  wait(115s)
  expect status_line(tab) == "The range is finished. It turns over in 3:05."
  tab.hide()
  wait(10m)
  tab.show()
  wait(65s)
  expect status_line(tab) == "The range is finished. It turns over in 2:00."
  for (choice, words) in [
    ("Every 30 minutes", "It turns over in 27:00."),
    ("Never", "Turn it over to make another."),
  ] {
    tab.type("Turns", choice)
    wait(100ms)
    expect status_line(tab) == "The range is finished. {words}"
  }
}

test "with Never a finished range stays, until a time is chosen that has passed already" {
  set_time_limit(20m)
  tab = open_timed("Never")
  wait(7m)
  expect status_line(tab) == "The range is finished. Turn it over to make another."
  tab.type("Turns", "Every 5 minutes")
  wait(2s)
  expect status_line(tab).contains("has fallen")
}

test "hurrying makes five minutes pass in 1:40" {
  set_time_limit(20m)
  tab = open_timed("Every 5 minutes", frame_rate: 60)
  tab.click("Hurry")
  wait(90s)
  expect status_line(tab) == "The range is finished. It turns over in 0:30."
  wait(9s)
  expect status_line(tab) == "The range is finished. It turns over in 0:03."
  wait(11s)
  expect status_line(tab).contains("has fallen")
}

test "the status line says when a turn is waiting for the marks, or for a hold to end" {
  set_time_limit(20m)
  tab = open_timed("Every 5 minutes")
  wait(285s)
  tab.press_in("Mark", "m")
  tab.press("f")
  wait(20s)
  expect status_line(tab) == "The range is finished. Clear the marks to let it turn over."
  tab.click("Clear marks")
  point_at(tab, 586, 180)
  tab.pointer_down()
  wait(200ms)
  expect status_line(tab) == "The range is finished. It turns over in 0:20."
  wait(25s)
  expect status_line(tab) == "The range is finished. It turns over when you let go."
  tab.pointer_up()
  wait(2s)
  expect status_line(tab).contains("has fallen")
}
