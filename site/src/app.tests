import test_tabs { BrowserTab, TestColor, css, open_blank_tab, open_tab, role, wait }

with test_tabs

test "the first picture has mountains under a sky" {
  set_time_limit(120s)
  tab = open_blank_tab()
  tab.add_gpu()
  tab.resize(288, 180)
  tab.visit("/")
  wait(50ms)
  sky = tab.color_at(css("canvas"), 30.0, 70.0)
  expect sky.b > sky.r + 30
  ground = tab.color_at(css("canvas"), 100.0, 178.0)
  expect ground != tab.color_at(css("canvas"), 100.0, 135.0)
}

test "a browser without WebGPU is told so" {
  tab = open_tab("/")
  expect tab.texts(role(:alert)) == ["This page needs a browser that has WebGPU."]
}
