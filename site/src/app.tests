import test_tabs { css, open_tab, wait }

test "the first wave runs up the shore" with test_tabs {
  tab = open_tab("/")
  tab.set_frame_rate(4)
  tab.click("Play")
  wait(1s)
  scale = tab.bounding_box(css("canvas")).width / 1200.0
  sand = tab.color_at(css("canvas"), 20.0 * scale, 420.0 * scale)
  wait(15s)
  water = tab.color_at(css("canvas"), 20.0 * scale, 420.0 * scale)
  expect sand.r > sand.b and water.b > water.r
}

test "each nest is drawn from its own pebbles, under a guard in its own color" with test_tabs {
  tab = open_tab("/")
  wait(100ms)
  scale = tab.bounding_box(css("canvas")).width / 1200.0

  // The fifth pebble in the Gift Shop is number 24, a piece of sea glass.
  pebble = tab.color_at(css("canvas"), 507.0 * scale, 673.0 * scale)
  scarf = tab.color_at(css("canvas"), 508.0 * scale, 602.0 * scale)
  expect (pebble.r, pebble.g, pebble.b) == (0x4f, 0xc9, 0xa8)
  expect (scarf.r, scarf.g, scarf.b) == (0x4a, 0xa8, 0x5c)
}
