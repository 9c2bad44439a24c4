// Helpers for the page tests.
import json
import test_tabs { BrowserTab, TestColor, css, open_blank_tab, wait }
import ./rules/cast { Bird, Home }
import ./rules/colony { Colony }
import ./rules/penguin { Plot }
import ./rules/raids
import ./rules/sight { Gaze }
import ./rules/theft

// Nobody stirs in this colony, so only waves and the keeper change it. From left to right, its rims
// are at 34, 24, 40, 22, 37 and 28 cm. Its first waves are 22, 28, 33, 24, 36, 32, 37 and 44 cm.
pub fn sleeping_colony(now: Size = 0) -> Colony {
  var colony = Colony(1)
  colony.now = now
  for bird in Bird.all {
    colony.start(bird, :doze)
    colony.penguin(bird).fullness = 0
  }

  colony
}

// A window as narrow as a phone's has a touch screen too, which makes its text and buttons larger.
pub fn open_with(colony: Colony, width: Int = 1280, height: Int = 800) -> BrowserTab {
  tab = open_blank_tab()
  if width < 500 { tab.add_touch_screen() }
  tab.resize(width, height)
  tab.visit("/")
  tab.set_frame_rate(4)
  hand_over(tab, colony)
  tab
}

// The tab takes this up as if another had saved it.
pub fn hand_over(tab: BrowserTab, colony: Colony) {
  tab.store(:local, "colony", "\{\"colony\":{json.encode(colony)}}")
  wait(500ms)
}

// These take places in the picture's own units.
pub fn click_at(tab: BrowserTab, x: F64, y: F64) {
  scale = tab.bounding_box(css("canvas")).width / 1200.0
  tab.point_at(css("canvas"), x * scale, y * scale)
  tab.pointer_down()
  tab.pointer_up()
  wait(250ms)
}

pub fn color_at(tab: BrowserTab, x: F64, y: F64) -> TestColor {
  scale = tab.bounding_box(css("canvas")).width / 1200.0
  tab.color_at(css("canvas"), x * scale, y * scale)
}

pub fn hex_at(tab: BrowserTab, x: F64, y: F64) -> Text {
  color = color_at(tab, x, y)
  "#{color.r.hex(2)}{color.g.hex(2)}{color.b.hex(2)}"
}

// The thief takes a pebble from the left of a nest, and leaves it in its own.
pub fn rob(edit colony: Colony, thief: Bird, home: Home, is_seen: Bool) {
  guard = colony.pair(home).on_duty
  colony.penguin(thief).gaze = Gaze { at: home.center().plus(-76.0, 0.0), facing: :right }
  _ = theft.glance(edit colony, thief, home)
  colony.penguin(guard).gaze.is_open = is_seen
  colony.now += 60
  raids.tug(edit colony, thief, Plot { home, side: :left })
  colony.move(colony.carried(thief) else panic("the theft succeeds"), :nest(thief.home))
  for bird in [thief, guard] { colony.penguin(bird).start(:doze, 0) }
}
