import test_tabs { css, open_blank_tab, wait }

test "a drop of indigo lies in the middle of the honey" with test_tabs {
  tab = open_blank_tab()
  tab.add_gpu()
  tab.resize(272, 232)
  tab.visit("/")
  wait(100ms)
  (middle, side) = (tab.color_at(css("canvas"), 136, 116), tab.color_at(css("canvas"), 60, 116))
  expect middle.b > middle.r + 60 and side.r > side.b + 60
}
