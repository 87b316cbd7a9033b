import test_tabs { css, open_tab }

with test_tabs

test "the window is painted from corner to corner" {
  tab = open_tab("/")
  box = tab.bounding_box(css("canvas"))
  expect tab.color_at(css("canvas"), 2.0, 2.0).a == 255
  expect tab.color_at(css("canvas"), box.width - 3.0, box.height - 3.0).a == 255
}
