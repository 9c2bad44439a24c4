import test_tabs { css, open_tab, wait }

test "the first wave runs up the shore" with test_tabs {
  tab = open_tab("/")
  tab.set_frame_rate(4)
  tab.click("Play")
  wait(1s)
  scale = tab.bounding_box(css("canvas")).width / 1200.0
  sand = tab.color_at(css("canvas"), 20.0 * scale, 420.0 * scale)
  wait(15s)
  water = tab.color_at(css("canvas"), 20.0 * scale, 420.0 * scale)
  expect sand.r > sand.b and water.b > water.r
}
