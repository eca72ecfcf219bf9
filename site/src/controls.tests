import test_tabs { BrowserTab, css, role, wait }
import ./tabs {
  draw_after, first_percent, is_blue, is_wood, open_page, open_timed, percent_shown, press_times,
  status_line,
}

with test_tabs

const control_names: List<Text> = [
  "Turn over", "Turns", "Tilt", "Air", "Mark", "Clear marks", "Colors", "Hurry", "Help",
]

// All that the panel shows of the owner's wishes.
fn settings(tab: BrowserTab) -> Text {
  pace = if tab.attribute("Hurry", "aria-pressed") == "true" { "hurried" } else { "calm" }
  "{tab.texts(css(".reading")).join(" ")} {tab.value("Colors")} {pace}"
}

// ---- The keys

test "each key of a setting works, and only a slider's repeats while it's held" {
  set_time_limit(5m)
  tab = open_page()
  for (key, once, held) in [
    ("]", "5° 30 bubbles dusk calm", "10° 30 bubbles dusk calm"),
    ("0", "0° 30 bubbles dusk calm", "0° 30 bubbles dusk calm"),
    ("[", "-5° 30 bubbles dusk calm", "-10° 30 bubbles dusk calm"),
    ("+", "-10° 31 bubbles dusk calm", "-10° 32 bubbles dusk calm"),
    ("-", "-10° 31 bubbles dusk calm", "-10° 30 bubbles dusk calm"),
    ("c", "-10° 30 bubbles glacier calm", "-10° 30 bubbles glacier calm"),
    ("h", "-10° 30 bubbles glacier hurried", "-10° 30 bubbles glacier hurried"),
  ] {
    tab.key_down(key)
    expect settings(tab) == once
    tab.key_repeat(key)
    tab.key_up(key)
    expect settings(tab) == held
  }
}

test "C goes round the colors, and the keys for Air and Tilt stop at the sliders' ends" {
  set_time_limit(5m)
  tab = open_page()
  for colors in ["glacier", "jade", "nebula", "dusk"] {
    tab.press("c")
    expect tab.value("Colors") == colors
  }

  for (key, times, readings) in [("-", 9, "0° 22"), ("shift++", 15, "0° 36"), ("[", 6, "-25° 36")] {
    press_times(tab, key, times)
    expect settings(tab) == "{readings} bubbles dusk calm"
  }
}

// Keyboards differ in which signs and digits need Shift.
test "each sign and digit also works with Shift" {
  set_time_limit(5m)
  tab = open_page()
  tab.key_down("shift")
  for (key, readings) in [
    ("]", "5° 30"),
    ("0", "0° 30"),
    ("[", "-5° 30"),
    ("-", "-5° 29"),
    ("+", "-5° 30"),
  ] {
    tab.key_down(key)
    tab.key_up(key)
    expect settings(tab) == "{readings} bubbles dusk calm"
  }
}

test "the plus key adds a bubble, where it's typed with Shift" {
  set_time_limit(5m)
  tab = open_page()
  tab.press("shift++")
  expect tab.value("Air") == "31"
}

test "holding T down turns the frame over once" {
  set_time_limit(5m)
  tab = open_page()
  wait(50ms)
  before = percent_shown(tab)
  tab.key_down("t")
  tab.key_repeat("t")
  tab.key_up("t")
  wait(1500ms)
  expect (percent_shown(tab) + before - 100).abs() <= 2
}

test "a slider that has the focus keeps the arrows, and the other keys still work" {
  set_time_limit(5m)
  tab = open_page()
  tab.press_in("Tilt", "right")
  tab.press_in("Air", "down")
  tab.press_in("Air", "h")
  expect settings(tab) == "1° 29 bubbles dusk hurried"
}

// ---- Air, Hurry and Turns

test "taking air out lets the sand pour" {
  set_time_limit(5m)
  air = each("22", "30")
  tab = open_page()
  tab.type("Air", air)
  wait(7s)
  expect tab.texts(css(".reading"))[1] == "{air} bubbles"
  expect (percent_shown(tab) > first_percent() + 6) == (air == "22")
}

test "hurrying makes the sand fall sooner" {
  set_time_limit(5m)
  tab = open_page()
  tab.set_frame_rate(60)
  tab.click("Hurry")
  wait(4s)
  expect tab.attribute("Hurry", "aria-pressed") == "true"
  expect percent_shown(tab) >= first_percent() + 4
}

test "hurrying makes five minutes pass in 1:40" {
  set_time_limit(20m)
  tab = open_timed("Every 5 minutes", frame_rate: 60)
  tab.click("Hurry")
  wait(90s)
  expect status_line(tab) == "The range is finished. It turns over in 0:30."
  wait(9s)
  expect status_line(tab) == "The range is finished. It turns over in 0:03."
  wait(11s)
  expect status_line(tab).contains("has fallen")
}

test "the keys can work Turns, and each visit starts with Soon" {
  set_time_limit(5m)
  tab = open_page()
  expect tab.texts(css("label option"))
    == ["Soon", "Every 5 minutes", "Every 10 minutes", "Every 30 minutes", "Never"]
  tab.press_in("Turn over", "tab")
  expect tab.is_focused("Turns")
  for choice in ["every_5", "every_10", "every_30", "never"] {
    tab.press("down")
    expect tab.value("Turns") == choice
  }

  tab.reload()
  expect tab.value("Turns") == "soon"
}

test "with Never a finished range stays, until a time is chosen that has passed already" {
  set_time_limit(20m)
  tab = open_timed("Never")
  wait(7m)
  expect status_line(tab) == "The range is finished. Turn it over to make another."
  tab.type("Turns", "Every 5 minutes")
  wait(2s)
  expect status_line(tab).contains("has fallen")
}

// ---- On a phone

test "the controls fit an upright phone, and the frame doesn't move when marking begins" {
  set_time_limit(5m)
  (tab, across, footer) = (open_page(), each(320, 390), css("main > footer"))
  tab.resize(across, 660)
  before = tab.bounding_box(footer).height
  tab.click("Mark")
  expect tab.bounding_box(footer).height == before and before < 330.0
  for control in control_names {
    box = tab.bounding_box(control)
    expect box.x >= 0.0 and box.x + box.width <= F64(across) and box.y + box.height <= 660.0
  }
}

test "on a phone, Turns reads Soon, and every control is wholly on show under the frame" {
  set_time_limit(5m)
  tab = open_page()
  tab.resize(390, 800)
  draw_after(tab, 0s)
  tab.set_gpu_drawing(false)
  expect tab.value("Turns") == "soon"

  // At this width the frame is 244 high, with 12 of wood all round. Over it is the blue wall.
  top = (tab.bounding_box(css("main > footer")).y - 244.0) / 2.0
  expect is_blue(tab.color_at(css("canvas"), 195.0, top - 6.0))
  expect [6.0, 238.0].all(down => is_wood(tab.color_at(css("canvas"), 195.0, top + down)))
  for control in control_names {
    box = tab.bounding_box(control)
    expect box.x >= 0.0 and box.x + box.width <= 390.0
    expect box.y >= top + 244.0 and box.y + box.height <= 800.0
  }
}

// ---- Help

test "the help lists the keys" {
  set_time_limit(5m)
  tab = open_page()
  tab.press("?")
  expect tab.has_text(role(:dialog), "Turn the frame over")
  expect tab.has_text(role(:dialog), "The sand then pours at your marks")
  tab.click("Close")
  expect tab.count(role(:dialog)) == 0
}

test "the help explains Turns, and has no switch" {
  set_time_limit(5m)
  tab = open_page()
  tab.click("Help")
  expect tab.has_text(role(:dialog), "Turns sets when the frame turns itself over")
  expect tab.has_text(role(:dialog), "it turns that long after its last turn")
  expect tab.count(css("dialog input")) == 0
}

test "the help says which ranges go into the distance" {
  set_time_limit(5m)
  tab = open_page()
  tab.click("Help")
  expect tab.has_text(role(:dialog), "joins those in the distance if half of the sand has fallen")
  expect tab.has_text(role(:dialog), "or a peak is at least a third as high as the glass")
  expect tab.has_text(role(:dialog), "It needs ten seconds to settle")
}

test "on a phone, the help opens at its top, and the keys can close it" {
  set_time_limit(5m)
  tab = open_page()
  tab.resize(390, 800)
  tab.press("?")
  expect tab.bounding_box(css("dialog h2")).y > 0.0
  tab.press("tab")
  tab.press("enter")
  expect tab.count(role(:dialog)) == 0
}
