import test_tabs { css, open_tab, wait }

with test_tabs

test "the page paints a sky over damp soil" {
  tab = open_tab("/")
  wait(100ms)
  (sky, moss) =
    (tab.color_at(css("canvas"), 240.0, 20.0), tab.color_at(css("canvas"), 240.0, 640.0))
  expect sky.b > sky.g and moss.g > moss.b and moss.g > moss.r
}
