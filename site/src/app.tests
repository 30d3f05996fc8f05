import test_tabs { css, open_tab }

test "each object is painted" with test_tabs {
  tab = open_tab("/")
  expect tab.count(css("canvas")) == 56
  expect tab.color_at(css("canvas:first-child"), 75.0, 75.0).a == 255
}
