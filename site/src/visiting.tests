// Helpers for the page tests.
import json
import test_tabs { BrowserTab, TestColor, css, open_tab, wait }
import ./rules/cast { Bird }
import ./rules/colony { Colony }

// Nobody stirs in this colony, so only waves and the keeper change it. From left to right, its rims
// are at 34, 24, 40, 22, 37 and 28 cm. Its first waves are 14, 24, 28, 22, 32, 29, 34 and 44 cm.
pub fn sleeping_colony(now: Size = 0) -> Colony {
  var colony = Colony(1)
  colony.now = now
  for bird in Bird.all {
    colony.start(bird, :doze)
    colony.penguin(bird).fullness = 0
  }

  colony
}

pub fn open_with(colony: Colony) -> BrowserTab {
  tab = open_tab("/")
  tab.set_frame_rate(4)
  tab.store(:local, "colony", "\{\"colony\":{json.encode(colony)}}")
  wait(500ms)
  tab
}

// These take places in the picture's own units.
pub fn click_at(tab: BrowserTab, x: F64, y: F64) {
  scale = tab.bounding_box(css("canvas")).width / 1200.0
  tab.point_at(css("canvas"), x * scale, y * scale)
  tab.pointer_down()
  tab.pointer_up()
  wait(250ms)
}

pub fn color_at(tab: BrowserTab, x: F64, y: F64) -> TestColor {
  scale = tab.bounding_box(css("canvas")).width / 1200.0
  tab.color_at(css("canvas"), x * scale, y * scale)
}

pub fn hex_at(tab: BrowserTab, x: F64, y: F64) -> Text {
  color = color_at(tab, x, y)
  "#{color.r.hex(2)}{color.g.hex(2)}{color.b.hex(2)}"
}
