import test_tabs { css, open_tab }

test "the sky is painted darker overhead than at the horizon" with test_tabs {
  tab = open_tab("/")
  box = tab.bounding_box(css("canvas"))
  overhead = tab.color_at(css("canvas"), 5.0, 5.0)
  horizon = tab.color_at(css("canvas"), box.width * 0.4, box.height * 0.68)
  expect overhead.a == 255 and overhead.r < 30 and horizon.r > 120
}
