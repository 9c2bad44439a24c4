// Helpers for the page tests.
import json
import test_tabs { BrowserTab, TestColor, css, open_blank_tab, wait }
import ./rules/cast { Home }
import ./rules/colony { Colony }
import ./rules/shore { Point }

// A window as narrow as a phone's has a touch screen too, which makes its text and buttons larger.
pub fn open_with(
  colony: Colony,
  width: Int = 1280,
  height: Int = 800,
  has_touch: Bool = false,
) -> BrowserTab {
  tab = open_blank_tab()
  if has_touch or width < 500 { tab.add_touch_screen() }
  tab.resize(width, height)
  tab.visit("/")
  tab.set_frame_rate(4)
  hand_over(tab, colony)
  tab
}

// The tab takes this up as if another had saved it.
pub fn hand_over(tab: BrowserTab, colony: Colony) {
  tab.store(:local, "colony", "\{\"colony\":{json.encode(colony)}}")
  wait(500ms)
}

// These take places in the picture's own units.
pub fn click_at(tab: BrowserTab, x: F64, y: F64) {
  scale = tab.bounding_box(css("canvas")).width / 1200.0
  tab.point_at(css("canvas"), x * scale, y * scale)
  tab.pointer_down()
  tab.pointer_up()
  wait(250ms)
}

pub fn color_at(tab: BrowserTab, x: F64, y: F64) -> TestColor {
  scale = tab.bounding_box(css("canvas")).width / 1200.0
  tab.color_at(css("canvas"), x * scale, y * scale)
}

pub fn hex_at(tab: BrowserTab, x: F64, y: F64) -> Text {
  color = color_at(tab, x, y)
  "#{color.r.hex(2)}{color.g.hex(2)}{color.b.hex(2)}"
}

// A finger taps on a phone, and the mouse clicks elsewhere. No frame is drawn afterward.
pub fn tap_at(tab: BrowserTab, at: Point) {
  scale = tab.bounding_box(css("canvas")).width / 1200.0
  if scale < 0.5 {
    tab.finger_down(css("canvas"), at.x * scale, at.y * scale)
    tab.finger_up()
  } else {
    tab.point_at(css("canvas"), at.x * scale, at.y * scale)
    tab.pointer_down()
    tab.pointer_up()
  }
}

// The places between two corners, on a grid of this step, that are as gold as a warning mark.
pub fn gold_between(tab: BrowserTab, from: Point, to: Point, step: F64) -> List<Point> {
  scale = tab.bounding_box(css("canvas")).width / 1200.0
  var found = List<Point>(), x = max(from.x, 0.0)
  while x < min(to.x, shore.width) {
    var y = from.y
    while y < min(to.y, shore.depth) {
      color = tab.color_at(css("canvas"), x * scale, y * scale)
      if (color.r, color.g, color.b) == (255, 201, 51) { found.push(Point(x, y)) }
      y += step
    }

    x += step
  }

  found
}

// The middle of the warning mark that's drawn by the left of a nest's label, if there is one.
pub fn mark_of(tab: BrowserTab, home: Home) -> Point? {
  gold = gold_between(tab, home.center().plus(-170.0, 0.0), home.center().plus(-40.0, 66.0), 7.0)
  if gold.is_empty() { return none }
  Point(gold.sum(at => at.x) / F64(gold.size), gold.sum(at => at.y) / F64(gold.size))
}

// How large a label's letters are, in the picture's units.
pub fn lettering(tab: BrowserTab) -> F64 {
  if tab.bounding_box(css("canvas")).width < 600.0 { 27.0 } else { 16.0 }
}

// The places just inside the left and right ends of a nest's label.
pub fn label_ends(tab: BrowserTab, home: Home) -> List<Point> {
  y = home.center().y + 27.0 + lettering(tab) * 0.75
  color = hex_at(tab, home.x, home.center().y + 27.0 + lettering(tab) * 0.2)
  [-1.0, 1.0].map(side => {
    var x = home.x + side * 154.0
    while hex_at(tab, x, y) != color { x -= side * 4.0 }
    Point(x - side * 2.0, y)
  })
}
