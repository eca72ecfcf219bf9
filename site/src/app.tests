import test_tabs { BrowserTab, TestColor, css, open_tab, role, wait }
import ./rules/grid { height, index, width }
import ./rules/sand { Sand }
import ./snapshot { Contents, Snapshot }
import ./tabs {
  brightness, color_at, draw_after, first_percent, first_snapshot, headline, is_blue, is_wood,
  open_page, roughness,
}

with test_tabs

// A stream may be falling across some of it.
fn shows_sun(tab: BrowserTab) -> Bool {
  [390, 406, 422].any(x => brightness(color_at(tab, x, 158)) > 640)
}

// The middle of a patch of one sand, apart from any mica, in the given rows.
fn patch_of(sand: Sand, snapshot: Snapshot, top: Int, bottom: Int) -> (Int, Int) {
  shades = snapshot.contents.shades
  for y in top..bottom {
    for x in 20..width - 20 {
      rows = [-1, 0, 1].flat_map(dy => shades[index(x - 2, y + dy)..=index(x + 2, y + dy)])
      if rows.all(shade => shade == Int(sand) + 1 or shade == Int(Sand.mica) + 1) { return (x, y) }
    }
  }

  panic("there's no patch of {sand.name}")
}

fn color_of(tab: BrowserTab, sand: Sand, snapshot: Snapshot, top: Int, bottom: Int) -> TestColor {
  (x, y) = patch_of(sand, snapshot, top, bottom)
  color_at(tab, x, y)
}

fn specks_near(contents: Contents, x: Int, reach: F32) -> Int {
  contents.specks.count(speck => (speck.at.x - F32(x)).abs() < reach and 115 < speck.at.y < 135)
}

// ---- The picture

test "the first picture has a sky, a sun and far ranges, in a wooden frame" {
  set_time_limit(5m)
  tab = open_page()
  draw_after(tab, 0s)
  expect is_blue(color_at(tab, 30, 125))
  expect shows_sun(tab)
  expect is_wood(color_at(tab, -11, 140)) and is_wood(color_at(tab, 300, 370))

  // The horizon is orange, and the nearest of the far ranges is slate blue.
  summit = 364 - (first_snapshot().ranges[314] * 0.9).to_int_clamped()
  expect color_at(tab, 314, 205).r > 200 and color_at(tab, 314, summit + 6).r < 150
}

test "each sand is drawn where it lies, in its own color" {
  set_time_limit(5m)
  (tab, snapshot) = (open_page(), first_snapshot())
  draw_after(tab, 0s)
  expect brightness(color_of(tab, :iron, snapshot, 20, 90)) < 130
  expect brightness(color_of(tab, :iron, snapshot, 300, 355)) < 130
  expect brightness(color_of(tab, :chalk, snapshot, 20, 355)) > 540

  (garnet, ochre) =
    (color_of(tab, :garnet, snapshot, 20, 90), color_of(tab, :ochre, snapshot, 20, 90))
  expect 130 > garnet.r > garnet.b > garnet.g
  expect ochre.r > 150 > ochre.g > ochre.b
}

test "each bubble has a glint, and streams fall only from the gaps" {
  set_time_limit(5m)
  (tab, contents) = (open_page(), first_snapshot().contents)
  draw_after(tab, 0s)
  for disk in contents.disks.filter(disk => disk.radius > 12 and 30 < disk.center.x < 540) {
    glint = disk.center + vec2(0.26, -0.45) * disk.radius
    expect color_at(tab, glint.x.to_int_clamped(), glint.y.to_int_clamped()).r > 200
  }

  columns = List.filled_by(width / 12 - 2, k => 12 + k * 12)
  streaming = columns.max_by(x => specks_near(contents, x, 6)) else panic("there are no columns")
  dry = columns.first_where(x => specks_near(contents, x, 20) == 0) else panic("nowhere is dry")
  expect roughness(tab, streaming) > 150 and roughness(tab, dry) < 30
}

test "the page says how much has fallen, and a turn hangs the range from the top" {
  set_time_limit(5m)
  tab = open_page()
  wait(50ms)
  expect headline(tab) == "{first_percent()}% has fallen."
  tab.click("Turn over")
  draw_after(tab, 3s)

  // The range still hangs from what's now the top, and the sky is still upright.
  (x, y) = patch_of(:iron, first_snapshot(), 335, 355)
  expect brightness(color_at(tab, width - 1 - x, height - 1 - y)) < 130
  expect shows_sun(tab)
}

test "tilting the frame lowers one end" {
  set_time_limit(5m)
  tab = open_page()
  tab.type("Tilt", "20")
  tab.press("]")
  tab.press("]")
  expect tab.texts(css(".reading"))[0] == "25°"
  draw_after(tab, 3s)

  // The left end has come up, so there's lit sky high on the left, and dim wall high on the right.
  (left, right) = (color_at(tab, 134, 75), color_at(tab, 460, 50))
  expect is_blue(left) and left.b > 100 > right.b
}

test "other colors fade in for the sand and the sky" {
  set_time_limit(5m)
  tab = open_page()
  tab.type("Colors", "Glacier")
  draw_after(tab, 2s)
  expect is_blue(color_of(tab, :garnet, first_snapshot(), 20, 90))
  expect color_at(tab, 314, 205).g > color_at(tab, 314, 205).r
}

// ---- The GPU

test "the picture comes back after the GPU is lost" {
  set_time_limit(5m)
  tab = open_page()
  wait(50ms)
  tab.lose_gpu(missing_for: 1s)
  draw_after(tab, 3s)
  expect is_wood(color_at(tab, -11, 140)) and shows_sun(tab)
}

test "a browser without WebGPU is told so" {
  tab = open_tab("/")
  expect tab.texts(role(:alert)) == ["This page needs a browser that has WebGPU."]
}
