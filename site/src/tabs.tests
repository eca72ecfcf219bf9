// The helpers that the tests of the page share.
import test_tabs { BrowserTab, TestColor, css, open_blank_tab, wait }
import ./rules/clock { head_start }
import ./rules/grid { width }
import ./snapshot { Snapshot }
import ./world { World }

// In a window this wide, a cell of a level frame is one pixel.
const window_width = 638
const window_height = 640

// ---- Opening the page

pub fn open_page(seed: Int = 1) -> BrowserTab {
  tab = open_blank_tab()
  tab.add_gpu()
  tab.resize(window_width, window_height)
  tab.set_frame_rate(20)
  tab.set_gpu_drawing(false)
  tab.visit("/?seed={seed}")
  tab
}

// With 20 frames a second or more, the picture keeps real time.
pub fn open_timed(choice: Str, frame_rate: Int = 20) -> BrowserTab {
  tab = open_page()
  tab.set_frame_rate(frame_rate)
  tab.type("Air", "22")
  tab.type("Turns", choice)
  tab
}

// The same world that the page has when it first draws, to within a few steps.
pub fn first_snapshot() -> Snapshot {
  var world = World(1)
  for _ in 0..head_start { world.step() }
  world.snapshot()
}

// The share of the sand that's in the lower two thirds.
pub fn first_percent() -> Int {
  contents = first_snapshot().contents
  below = contents.shades[width * 105..].count(shade => shade > 0) + contents.specks.size
  below * 100 / (contents.shades.count(shade => shade > 0) + contents.specks.size)
}

// ---- What the owner does

pub fn point_at(tab: BrowserTab, x: Int, y: Int) {
  (left, top) = pixel_at(tab, x, y)
  tab.point_at(css("canvas"), left, top)
}

pub fn put_finger(tab: BrowserTab, finger: Int, x: Int, y: Int) {
  (left, top) = pixel_at(tab, x, y)
  tab.finger_down(css("canvas"), left, top, finger: finger)
}

pub fn tap_glass(tab: BrowserTab, x: Int, y: Int = 200) {
  put_finger(tab, 1, x, y)
  tab.finger_up()
}

// Each press of an arrow moves the fingertip by eight cells. It starts at (288, 180), the middle of
// the glass.
pub fn press_times(tab: BrowserTab, key: Str, times: Int) {
  for _ in 0..times { tab.press(key) }
}

// ---- Reading the status line

pub fn status_line(tab: BrowserTab) -> Text {
  [words] = tab.texts(css(".status-line")) else panic("the page should have one status line")
  words
}

// Its first sentence, which is bold.
pub fn headline(tab: BrowserTab) -> Text {
  [words] = tab.texts(css(".status-line b")) else panic("the line should have one bold part")
  words
}

pub fn percent_shown(tab: BrowserTab) -> Int {
  headline(tab).cut('%').0.to_int() else panic("the page shows no percentage")
}

// ---- Looking at the picture

// Drawing in software is slow, so it's only turned on for the frame that a test looks at.
pub fn draw_after(tab: BrowserTab, time: Duration) {
  tab.set_gpu_drawing(false)
  wait(time)
  tab.set_gpu_drawing(true)
  wait(50ms)
}

// Draws one more picture, and no others.
pub fn look(tab: BrowserTab, after: Duration = 50ms) {
  draw_after(tab, after)
  tab.set_gpu_drawing(false)
}

// The pixel that's this far from the top left corner of the glass, while the frame is level.
pub fn pixel_at(tab: BrowserTab, x: Int, y: Int) -> (F64, F64) {
  top = (F64(window_height) - tab.bounding_box(css("main > footer")).height.round() - 360.0) / 2.0
  (F64(31 + x), top + F64(y))
}

pub fn color_at(tab: BrowserTab, x: Int, y: Int) -> TestColor {
  (left, top) = pixel_at(tab, x, y)
  tab.color_at(css("canvas"), left, top)
}

pub fn is_blue(color: TestColor) -> Bool { color.b > color.r + 25 }

pub fn is_wood(color: TestColor) -> Bool { 130 > color.r > color.g > color.b > 5 }

pub fn brightness(color: TestColor) -> Int { color.r + color.g + color.b }

// How much the picture changes from pixel to pixel, along a short line under the bubbles.
pub fn roughness(tab: BrowserTab, x: Int) -> Int {
  levels = List.filled_by(13, k => brightness(color_at(tab, x - 6 + k, 125)))
  List.filled_by(12, k => (levels[k + 1] - levels[k]).abs()).sum()
}
