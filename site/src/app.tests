import test_tabs { BrowserTab, TestColor, css, open_blank_tab, open_tab, role, wait }

with test_tabs

test "the first picture has mountains under a sky" {
  set_time_limit(120s)
  tab = open_blank_tab()
  tab.add_gpu()
  tab.resize(638, 522)
  tab.visit("/")
  wait(50ms)

  // In this window a cell is one pixel, and the glass begins at (31, 41).
  sky = tab.color_at(css("canvas"), 91.0, 181.0)
  expect sky.b > sky.r + 30
  ground = tab.color_at(css("canvas"), 231.0, 397.0)
  expect ground != tab.color_at(css("canvas"), 231.0, 311.0)
  wood = tab.color_at(css("canvas"), 20.0, 200.0)
  expect wood.r > wood.g > wood.b and wood.r < 130
}

test "a browser without WebGPU is told so" {
  tab = open_tab("/")
  expect tab.texts(role(:alert)) == ["This page needs a browser that has WebGPU."]
}
