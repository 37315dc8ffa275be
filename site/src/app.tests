import test_tabs { css, open_tab }

test "the page shows a wooden lane" with test_tabs {
  tab = open_tab("/")
  wood = tab.color_at(css("canvas"), 450.0, 400.0)
  expect wood.r > wood.g > wood.b > 60
}
