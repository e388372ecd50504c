import test_tabs { css, open_tab, wait }

with test_tabs

test "the model is white, and throws a shadow to its right" {
  tab = open_tab("/")
  wait(100ms)
  expect tab.color_at(css("canvas"), 116.0, 690.0).r == 255
  expect tab.color_at(css("canvas"), 40.0, 690.0).r == 231
  expect tab.color_at(css("canvas"), 965.0, 640.0).r < 215
}
