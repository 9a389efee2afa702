import test_tabs { css, open_tab, wait }

with test_tabs

test "the map is painted on the canvas" {
  tab = open_tab("/")
  wait(100ms)
  expect tab.color_at(css("canvas"), 2.0, 2.0).a == 0
  expect tab.color_at(css("canvas"), 420.0, 420.0).a == 255
}
