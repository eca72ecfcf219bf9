import test_tabs { BrowserTab, css, role }
import ./app { open_page }

with test_tabs

// All that the panel shows of the owner's wishes.
fn settings(tab: BrowserTab) -> Text {
  pace = if tab.attribute("Hurry", "aria-pressed") == "true" { "hurried" } else { "calm" }
  "{tab.texts(css(".reading")).join(" ")} {tab.value("Colors")} {pace}"
}

test "each key of a setting works, and only a slider's repeats while it's held" {
  set_time_limit(5m)
  tab = open_page()
  for (key, once, held) in [
    ("]", "5° 30 bubbles dusk calm", "10° 30 bubbles dusk calm"),
    ("0", "0° 30 bubbles dusk calm", "0° 30 bubbles dusk calm"),
    ("[", "-5° 30 bubbles dusk calm", "-10° 30 bubbles dusk calm"),
    ("+", "-10° 31 bubbles dusk calm", "-10° 32 bubbles dusk calm"),
    ("-", "-10° 31 bubbles dusk calm", "-10° 30 bubbles dusk calm"),
    ("c", "-10° 30 bubbles glacier calm", "-10° 30 bubbles glacier calm"),
    ("h", "-10° 30 bubbles glacier hurried", "-10° 30 bubbles glacier hurried"),
  ] {
    tab.key_down(key)
    expect settings(tab) == once
    tab.key_repeat(key)
    tab.key_up(key)
    expect settings(tab) == held
  }
}

// Keyboards differ in which signs and digits need Shift.
test "each sign and digit also works with Shift" {
  set_time_limit(5m)
  tab = open_page()
  tab.key_down("shift")
  for (key, readings) in [
    ("]", "5° 30"),
    ("0", "0° 30"),
    ("[", "-5° 30"),
    ("-", "-5° 29"),
    ("+", "-5° 30"),
  ] {
    tab.key_down(key)
    tab.key_up(key)
    expect settings(tab) == "{readings} bubbles dusk calm"
  }
}

test "a slider that has the focus keeps the arrows, and the other keys still work" {
  set_time_limit(5m)
  tab = open_page()
  tab.press_in("Tilt", "right")
  tab.press_in("Air", "down")
  tab.press_in("Air", "h")
  expect settings(tab) == "1° 29 bubbles dusk hurried"
}
