import test_tabs { css, open_tab, wait }

with test_tabs

test "the first field is drawn in wheat, in a green meadow" {
  tab = open_tab("/")
  wait(100ms)
  canvas = tab.bounding_box(css("canvas"))
  wheat = tab.color_at(css("canvas"), canvas.width / 2.0, canvas.height / 2.0)
  grass = tab.color_at(css("canvas"), canvas.width / 2.0, 4.0)
  expect wheat.r > 190 and wheat.r > wheat.g and grass.g > grass.r
  expect tab.is_visible("1. Home Paddock")
}
