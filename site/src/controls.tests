import test_tabs { BrowserTab, css, role }
import ./app { open_page }

with test_tabs

// All that the panel shows of the owner's wishes.
fn settings(tab: BrowserTab) -> Text {
  pace = if tab.attribute("Hurry", "aria-pressed") == "true" { "hurried" } else { "calm" }
  "{tab.texts(css(".reading")).join(" ")} {tab.value("Colors")} {pace}"
}

test "each key of a setting works, and only a slider's repeats while it's held" {
  set_time_limit(5m)
  tab = open_page()
  for (key, once, held) in [
    ("]", "5° 30 bubbles dusk calm", "10° 30 bubbles dusk calm"),
    ("0", "0° 30 bubbles dusk calm", "0° 30 bubbles dusk calm"),
    ("[", "-5° 30 bubbles dusk calm", "-10° 30 bubbles dusk calm"),
    ("+", "-10° 31 bubbles dusk calm", "-10° 32 bubbles dusk calm"),
    ("-", "-10° 31 bubbles dusk calm", "-10° 30 bubbles dusk calm"),
    ("c", "-10° 30 bubbles glacier calm", "-10° 30 bubbles glacier calm"),
    ("h", "-10° 30 bubbles glacier hurried", "-10° 30 bubbles glacier hurried"),
  ] {
    tab.key_down(key)
    expect settings(tab) == once
    tab.key_repeat(key)
    tab.key_up(key)
    expect settings(tab) == held
  }
}

// Keyboards differ in which signs and digits need Shift.
test "each sign and digit also works with Shift" {
  set_time_limit(5m)
  tab = open_page()
  tab.key_down("shift")
  for (key, readings) in [
    ("]", "5° 30"),
    ("0", "0° 30"),
    ("[", "-5° 30"),
    ("-", "-5° 29"),
    ("+", "-5° 30"),
  ] {
    tab.key_down(key)
    tab.key_up(key)
    expect settings(tab) == "{readings} bubbles dusk calm"
  }
}

test "a slider that has the focus keeps the arrows, and the other keys still work" {
  set_time_limit(5m)
  tab = open_page()
  tab.press_in("Tilt", "right")
  tab.press_in("Air", "down")
  tab.press_in("Air", "h")
  expect settings(tab) == "1° 29 bubbles dusk hurried"
}

test "the controls fit an upright phone, and the frame doesn't move when marking begins" {
  set_time_limit(5m)
  (tab, across, footer) = (open_page(), each(320, 390), css("main > footer"))
  tab.resize(across, 660)
  before = tab.bounding_box(footer).height
  tab.click("Mark")
  expect tab.bounding_box(footer).height == before and before < 330.0
  for control in ["Turn over", "Tilt", "Air", "Mark", "Clear marks", "Colors", "Hurry", "Help"] {
    box = tab.bounding_box(control)
    expect box.x >= 0.0 and box.x + box.width <= F64(across) and box.y + box.height <= 660.0
  }
}
