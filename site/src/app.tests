import test_tabs { BrowserTab, TestColor, css, open_blank_tab, open_tab, role, wait }

with test_tabs

// In a window this wide, a cell of a level frame is one pixel.
const window_width = 638
const window_height = 600

fn open_page() -> BrowserTab {
  tab = open_blank_tab()
  tab.add_gpu()
  tab.resize(window_width, window_height)
  tab.set_frame_rate(20)
  tab.set_gpu_drawing(false)
  tab.visit("/?seed=1")
  tab
}

// Drawing in software is slow, so it's only turned on for the frame that a test looks at.
fn draw_after(tab: BrowserTab, time: Duration) {
  tab.set_gpu_drawing(false)
  wait(time)
  tab.set_gpu_drawing(true)
  wait(50ms)
}

// The pixel that's this far from the top left corner of the glass, while the frame is level.
fn pixel_at(tab: BrowserTab, x: Int, y: Int) -> (F64, F64) {
  top = (F64(window_height) - tab.bounding_box(css("main > footer")).height.round() - 360.0) / 2.0
  (F64(31 + x), top + F64(y))
}

fn color_at(tab: BrowserTab, x: Int, y: Int) -> TestColor {
  (left, top) = pixel_at(tab, x, y)
  tab.color_at(css("canvas"), left, top)
}

fn is_blue(color: TestColor) -> Bool { color.b > color.r + 25 }

fn is_wood(color: TestColor) -> Bool { 130 > color.r > color.g > color.b > 5 }

test "the first picture is of a sky in a wooden frame" {
  set_time_limit(5m)
  tab = open_page()
  draw_after(tab, 0s)
  expect is_blue(color_at(tab, 60, 140))
  expect is_wood(color_at(tab, -11, 140)) and is_wood(color_at(tab, 300, 370))
}

test "tilting the frame lowers one end" {
  set_time_limit(5m)
  tab = open_page()
  tab.type("Tilt", "20")
  tab.press("]")
  tab.press("]")
  expect tab.texts(css(".reading"))[0] == "25°"
  draw_after(tab, 3s)

  // The left end has come up, so there's lit sky high on the left, and dim wall high on the right.
  (left, right) = (color_at(tab, 134, 75), color_at(tab, 460, 50))
  expect is_blue(left) and left.b > 100 > right.b
}

fn point_at(tab: BrowserTab, x: Int, y: Int) {
  (left, top) = pixel_at(tab, x, y)
  tab.point_at(css("canvas"), left, top)
}

test "a press on the glass shows a fingertip, until it's lifted" {
  set_time_limit(5m)
  tab = open_page()
  wait(50ms)
  point_at(tab, 60, 150)
  tab.pointer_down()
  draw_after(tab, 100ms)
  pressed = color_at(tab, 60, 150)
  tab.pointer_up()
  draw_after(tab, 100ms)
  expect pressed.r > color_at(tab, 60, 150).r + 30
}

test "dragging the frame tilts it" {
  set_time_limit(5m)
  tab = open_page()
  wait(50ms)
  point_at(tab, 586, 180)
  tab.pointer_down()
  point_at(tab, 586, 233)
  tab.pointer_up()
  expect tab.value("Tilt") == "10"
}

test "the help lists the keys" {
  set_time_limit(5m)
  tab = open_page()
  tab.press("?")
  expect tab.has_text(role(:dialog), "Turn the frame over")
  tab.click("Close")
  expect tab.count(role(:dialog)) == 0
}

test "a browser without WebGPU is told so" {
  tab = open_tab("/")
  expect tab.texts(role(:alert)) == ["This page needs a browser that has WebGPU."]
}
