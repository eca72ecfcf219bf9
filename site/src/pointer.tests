import test_tabs { BrowserTab, becomes_true, css, wait }
import ./motion/dice { Dice }
import ./tabs {
  color_at, draw_after, headline, look, open_page, open_timed, percent_shown, pixel_at, point_at,
  press_times, put_finger, roughness, status_line, tap_glass,
}

with test_tabs

fn slide_finger(tab: BrowserTab, finger: Int, x: Int, y: Int) {
  (left, top) = pixel_at(tab, x, y)
  tab.finger_move(css("canvas"), left, top, finger: finger)
}

// A frame passes at each of a test's steps, unless the page is waiting for its GPU.
fn between_two_frames(tab: BrowserTab, steps: fn()) {
  tab.lose_gpu(missing_for: 1s)
  steps()
  wait(1950ms)
}

// Lets six real seconds pass, mostly on a screen so slow that the sand gets far fewer.
fn look_in_six_seconds(tab: BrowserTab, is_hidden: Bool) {
  tab.set_frame_rate(2)
  if is_hidden { tab.hide() }
  wait(5s)
  tab.show()
  tab.set_frame_rate(20)
  look(tab, after: 950ms)
}

// The place has to be in blue sky, away from any stream.
fn shows_fingertip(tab: BrowserTab, x: Int, y: Int) -> Bool {
  color_at(tab, x, y).r > color_at(tab, x + 12, y).r + 30
}

// The sky in the middle of the glass is pink, so a fingertip there is bluer than what's beside it.
fn shows_fingertip_in_haze(tab: BrowserTab, x: Int, y: Int) -> Bool {
  color_at(tab, x, y).b > color_at(tab, x + 12, y).b + 30
}

fn shows_stream(tab: BrowserTab, x: Int) -> Bool {
  [x - 12, x, x + 12].any(near => roughness(tab, near) > 150)
}

fn shows_sight(tab: BrowserTab, x: Int, y: Int) -> Bool {
  color_at(tab, x, y).r > 230 and color_at(tab, x, y).b > 230
}

// A live pin is white with a red eye, and a dim one is gray. Both have a black outline.
fn pin_at(tab: BrowserTab, x: Int) -> Text {
  (eye, face) = (color_at(tab, x, 9), color_at(tab, x, 15))

  // The outline is one pixel wide, and a pixel's corner may be read as its neighbor.
  (left, top) = pixel_at(tab, x + 6, 9)
  edge = tab.color_at(css("canvas"), left + 0.5, top + 0.5)
  if edge.r > 90 or (face.r - face.b).abs() > 3 { return "none" }
  if face.r > 230 and eye.r > eye.g + 120 { return "bright" }
  if 100 < face.r < 160 and eye.r < 80 { "dim" } else { "none" }
}

fn pins_at(tab: BrowserTab, places: [Int]) -> Text {
  look(tab)
  places.map(x => pin_at(tab, x)).join(" ")
}

// ---- A mouse or a finger

test "a press on the glass shows a fingertip, until it's lifted" {
  set_time_limit(5m)
  tab = open_page()
  wait(50ms)
  point_at(tab, 60, 150)
  tab.pointer_down()
  draw_after(tab, 100ms)
  pressed = color_at(tab, 60, 150)
  tab.pointer_up()
  draw_after(tab, 100ms)
  expect pressed.r > color_at(tab, 60, 150).r + 30
}

test "dragging the frame tilts it" {
  set_time_limit(5m)
  tab = open_page()
  wait(50ms)
  point_at(tab, 586, 180)
  tab.pointer_down()
  point_at(tab, 586, 233)
  tab.pointer_up()
  expect tab.value("Tilt") == "10"
}

test "dragging the frame a long way turns it over, and leaves it level" {
  set_time_limit(5m)
  tab = open_page()
  wait(50ms)
  before = percent_shown(tab)
  point_at(tab, 586, 180)
  tab.pointer_down()
  point_at(tab, 586, 233)
  point_at(tab, 300, 370)
  tab.pointer_up()
  wait(1500ms)
  expect tab.value("Tilt") == "0" and (percent_shown(tab) + before - 100).abs() <= 2
}

test "a second finger doesn't take the frame away from the first" {
  set_time_limit(10m)
  tab = open_page()
  wait(50ms)
  put_finger(tab, 1, 586, 180)
  put_finger(tab, 2, -11, 180)
  tab.finger_up(finger: 2)
  slide_finger(tab, 1, 586, 233)
  expect tab.value("Tilt") == "10"
}

test "wherever two fingers land, the first keeps its hold and the second does nothing" {
  set_time_limit(10m)
  (first_x, second_x) = (each(140, 586), each(520, -11))
  tab = open_page()
  wait(50ms)
  put_finger(tab, 1, first_x, 180)
  put_finger(tab, 2, second_x, 180)
  slide_finger(tab, 2, second_x, 140)
  tab.finger_up(finger: 2)
  expect tab.value("Tilt") == "0"
  slide_finger(tab, 1, first_x, 140)
  draw_after(tab, 500ms)
  expect tab.value("Tilt") == if first_x == 586 { "-8" } else { "0" }
  expect shows_fingertip(tab, 140, 140) == (first_x == 140)
}

test "a press that follows another within one frame lands where it's made" {
  set_time_limit(10m)
  tab = open_page()
  wait(50ms)
  point_at(tab, 520, 140)
  tab.pointer_down()
  wait(100ms)
  between_two_frames(tab, () => {
    tab.pointer_up()
    point_at(tab, 140, 140)
    tab.pointer_down()
  })

  draw_after(tab, 200ms)
  expect shows_fingertip(tab, 140, 140)
}

test "however many taps come within one frame, each starts a stream in its own place" {
  set_time_limit(10m)
  (tab, places, taps) = (open_page(), [140, 520, 285], each(1..=3))
  wait(50ms)
  between_two_frames(tab, () => {
    for x in places[..taps] {
      put_finger(tab, 1, x, 100)
      tab.finger_up()
    }
  })

  draw_after(tab, 3s)
  expect places.filter(x => shows_stream(tab, x)) == places[..taps]
}

test "a tap on a full row starts a stream there, whether it's made by a finger or by the keys" {
  set_time_limit(10m)
  tab = open_page()
  press_times(tab, "shift++", 6)
  draw_after(tab, 8s)
  expect tab.value("Air") == "36"
  expect not [402, 408].any(x => shows_stream(tab, x))
  tab.set_gpu_drawing(false)
  if each(false, true) {
    press_times(tab, "right", 15)
    press_times(tab, "up", 10)
    wait(500ms)
    tab.press("f")
  } else {
    put_finger(tab, 1, 408, 100)
    tab.finger_up()
  }

  draw_after(tab, 5s)
  expect [402, 408].any(x => shows_stream(tab, x))
}

test "a finished range isn't turned over while the owner has any hold, or has asked for it not to be" {
  set_time_limit(10m)
  (tab, finished) = (open_page(), "The range is finished.")
  tab.set_frame_rate(15)
  tab.type("Air", "22")
  wait(55s)
  expect becomes_true(30s, () => headline(tab) == finished)

  put_finger(tab, 1, 586, 180)
  wait(22s)
  expect headline(tab) == finished
  for x in [140, -28] {
    tab.finger_up()
    put_finger(tab, 1, x, 140)
    wait(2s)
    expect headline(tab) == finished
  }

  expect status_line(tab) == "{finished} Turn it over to make another."
  tab.finger_up()
  tab.type("Turns", "Never")
  wait(2s)
  expect headline(tab) == finished
  tab.type("Turns", "Soon")
  wait(2s)
  expect headline(tab) != finished
}

// ---- The keys' fingertip

test "the keys alone can tap the row, and start a stream there" {
  set_time_limit(10m)
  tab = open_page()
  draw_after(tab, 0s)
  expect not shows_stream(tab, 288)
  press_times(tab, "up", 10)
  wait(500ms)
  tab.press("f")
  draw_after(tab, 3s)
  expect shows_stream(tab, 288)
}

test "the arrows move a fingertip the way that they point, whichever way up the frame is" {
  set_time_limit(10m)
  tab = open_page()
  if each(false, true) { tab.press("t") }
  wait(4s)
  for (key, times, x, y) in [
    ("up", 4, 288, 148), ("left", 16, 160, 148), ("down", 1, 160, 156), ("right", 2, 176, 156),
  ] {
    press_times(tab, key, times)
    draw_after(tab, 800ms)
    expect shows_fingertip(tab, x, y)
  }

  for is_down in [false, true] {
    tab.press("f")
    draw_after(tab, 100ms)
    expect shows_fingertip(tab, 176, 156) == is_down
  }
}

test "the keys' fingertip stays on the glass, and gives way to a pointer" {
  set_time_limit(10m)
  tab = open_page()
  wait(50ms)
  press_times(tab, "up", 5)
  press_times(tab, "left", 40)
  press_times(tab, "right", 2)
  draw_after(tab, 2s)
  expect shows_fingertip(tab, 16, 140)
  put_finger(tab, 1, 520, 140)
  draw_after(tab, 100ms)
  expect shows_fingertip(tab, 520, 140) and not shows_fingertip(tab, 16, 140)
}

test "a stray arrow key leaves a fingertip for 20 seconds, and the frame still turns on time" {
  set_time_limit(20m)
  tab = open_timed("Every 5 minutes")
  wait(1s)
  tab.press_in("Hurry", "down")
  look(tab, after: 18s)
  expect shows_fingertip_in_haze(tab, 288, 188)
  look(tab, after: 4s)
  expect not shows_fingertip_in_haze(tab, 288, 188)
  wait(275s)
  expect status_line(tab) == "The range is finished. It turns over in 0:02."
  wait(3800ms)
  expect status_line(tab).contains("has fallen")
}

test "a fingertip that the keys have just left on the glass puts a turn off until it's gone" {
  set_time_limit(20m)
  tab = open_timed("Every 5 minutes")
  wait(290s)
  tab.press_in("Hurry", "down")
  wait(18s)
  expect status_line(tab) == "The range is finished. It turns over when you let go."
  wait(5s)
  expect status_line(tab).contains("has fallen")
}

test "a fingertip that leaves the row by itself starts no stream" {
  set_time_limit(10m)
  tab = open_page()
  wait(50ms)
  press_times(tab, "up", 8)
  is_lifted = each(false, true)
  wait(19s)
  if is_lifted { tab.press("f") }
  look(tab, after: 5s)
  expect shows_stream(tab, 288) == is_lifted
}

test "whatever is pressed, only a finger or a key of the last 20 real seconds has a fingertip down" {
  set_time_limit(20m)
  tab = open_page()
  wait(50ms)
  press_times(tab, "up", 4)
  press_times(tab, "left", 16)  // No pale grains drift across the sky there.

  // `keyed_seconds` is how long ago a key last worked the fingertip, if that's on the glass.
  var dice = Dice(each(10, 12)), x = 160, keyed_seconds: Int? = 0, is_touching = false, lapses = 0
  for _ in 0..16 {
    choice = dice.between(0.0, 12.0).to_int_clamped()
    match choice {
      0 | 1 => {
        tab.press(if x == 160 { "left" } else { "right" })
        (x, keyed_seconds) = (if x == 160 { 152 } else { 160 }, some(0))
      }
      2 => {
        tab.press("f")
        keyed_seconds = if keyed_seconds is none { 0 } else { none }
      }
      3 => {
        if is_touching { tab.finger_up() } else { put_finger(tab, 1, 520, 148) }
        is_touching = not is_touching
      }
      4 => tab.press("h")
      5 => tab.press("0")
      else => {}
    }

    look_in_six_seconds(tab, choice == 6)
    keyed_seconds = if is_touching { none } else { keyed_seconds.map(seconds => seconds + 6) }
    if keyed_seconds is some(20..) { (keyed_seconds, lapses) = (none, lapses + 1) }
    expect shows_fingertip(tab, x, 148) == (keyed_seconds is not none)
    expect shows_fingertip(tab, 520, 148) == is_touching
  }

  expect lapses > 0
}

// ---- Marking

test "taps set and remove marks, and the status line says why one is refused" {
  set_time_limit(10m)
  (tab, places) = (open_page(), [100, 160, 250, 400, 520])
  wait(50ms)
  tab.press("m")
  expect tab.attribute("Mark", "aria-pressed") == "true"
  for (x, y) in [(100, 5), (250, 104), (400, 355)] { tap_glass(tab, x, y: y) }
  expect pins_at(tab, places) == "bright none bright bright none"

  tap_glass(tab, 159)
  expect pins_at(tab, [159]) == "none"
  expect status_line(tab) == "That's too near another mark. Tap farther from it."
  tap_glass(tab, 160)
  wait(100ms)
  expect status_line(tab).contains("Tap the glass to set a mark")
  tap_glass(tab, 520)
  expect pins_at(tab, places) == "bright bright bright bright none"
  expect status_line(tab) == "Four marks is the most. Tap one to remove it."
  wait(5s)
  expect status_line(tab).contains("has fallen")

  tap_glass(tab, 120)
  expect pins_at(tab, places) == "none bright bright bright none"
  tab.click("Clear marks")
  expect pins_at(tab, places) == "none none none none none"
}

test "a dim mark touches nothing, shows in all the colors, and has a line only while marking" {
  set_time_limit(10m)
  tab = open_page()
  tab.type("Air", "36")
  tab.click("Mark")
  tap_glass(tab, 430)
  put_finger(tab, 1, 140, 140)
  put_finger(tab, 2, 288, 140)
  look(tab)
  expect not shows_fingertip(tab, 144, 140) and pin_at(tab, 288) == "none"
  slide_finger(tab, 1, 140, 100)
  wait(500ms)
  tab.finger_up(finger: 2)
  tab.finger_up()
  for _ in 0..4 {
    tab.press("c")
    wait(1s)
    expect pins_at(tab, [140, 430]) == "dim bright" and roughness(tab, 140) > 60
  }

  tab.click("Mark")
  expect pins_at(tab, [140, 430]) == "dim bright" and roughness(tab, 140) < 30
  tab.type("Air", "33")
  expect pins_at(tab, [140, 430]) == "bright bright"
}

test "a mark keeps its place through a turn, and a tap finds it there" {
  set_time_limit(10m)
  tab = open_page(seed: 2)
  wait(50ms)
  tab.click("Mark")
  tap_glass(tab, 150)
  expect pins_at(tab, [150, 425]) == "bright none"
  tab.click("Turn over")
  wait(10s)
  expect pins_at(tab, [150, 425]) == "bright none"
  for x in [209, 210, 130] { tap_glass(tab, x) }
  expect pins_at(tab, [150, 210]) == "none bright"
}

test "the keys alone can set a mark and remove it, whichever way up the frame is" {
  set_time_limit(10m)
  tab = open_page()
  if each(false, true) { tab.press("t") }
  wait(4s)
  tab.press("m")
  press_times(tab, "left", 16)
  expect pins_at(tab, [160]) == "none" and shows_sight(tab, 160, 180)
  tab.press("f")
  expect pins_at(tab, [160]) == "bright"
  press_times(tab, "right", 2)
  tab.press("f")
  tab.press("m")
  expect pins_at(tab, [160, 176]) == "none none" and not shows_sight(tab, 176, 180)
}

test "a fingertip that's at the row when marking begins leaves no stream, and nor does aiming" {
  set_time_limit(10m)
  tab = open_page()
  wait(50ms)
  press_times(tab, "up", 8)
  wait(500ms)
  starts_marking = each(false, true)
  tab.press(if starts_marking { "m" } else { "f" })
  if starts_marking { press_times(tab, "up", 3) }
  look(tab, after: 3s)
  expect shows_stream(tab, 288) != starts_marking
}
