// Helpers that point at the picture and read its pixels. Places are in the picture's own units.
import test_tabs { BrowserTab, TestColor, css, wait }
import ./rules/cast { Home }
import ./rules/shore { Point }

pub const gold = "#ffc933"

// How many pixels make one of the picture's units.
pub fn scale_of(tab: BrowserTab) -> F64 { tab.bounding_box(css("canvas")).width / 1200.0 }

fn is_phone(tab: BrowserTab) -> Bool { scale_of(tab) < 0.5 }

// Pointing lets no time pass, so the picture only shows what it did after this.
pub fn next_frame() { wait(250ms) }

pub fn hover_at(tab: BrowserTab, at: Point) {
  scale = scale_of(tab)
  tab.point_at(css("canvas"), at.x * scale, at.y * scale)
}

// A finger taps on a phone, and the mouse clicks elsewhere.
pub fn click_at(tab: BrowserTab, at: Point) {
  if is_phone(tab) {
    scale = scale_of(tab)
    tab.finger_down(css("canvas"), at.x * scale, at.y * scale)
    tab.finger_up()
  } else {
    hover_at(tab, at)
    tab.pointer_down()
    tab.pointer_up()
  }
}

// A loop over many pixels passes the scale, to save asking the browser for it each time.
pub fn color_at(tab: BrowserTab, x: F64, y: F64, known_scale: F64? = none) -> TestColor {
  scale = known_scale else scale_of(tab)
  tab.color_at(css("canvas"), x * scale, y * scale)
}

pub fn hex_at(tab: BrowserTab, x: F64, y: F64, known_scale: F64? = none) -> Text {
  color = color_at(tab, x, y, known_scale)
  "#{color.r.hex(2)}{color.g.hex(2)}{color.b.hex(2)}"
}

// The places between two corners, on a grid of this step, that are as gold as a warning triangle.
pub fn gold_between(tab: BrowserTab, from: Point, to: Point, step: F64) -> List<Point> {
  scale = scale_of(tab)
  var found = List<Point>(), x = max(from.x, 0.0)
  while x < min(to.x, shore.width) {
    var y = from.y
    while y < min(to.y, shore.depth) {
      if hex_at(tab, x, y, scale) == gold { found.push(Point(x, y)) }
      y += step
    }

    x += step
  }

  found
}

// The middle of the warning triangle that's drawn by the left of a nest's label, if there is one.
pub fn triangle_of(tab: BrowserTab, home: Home) -> Point? {
  face = gold_between(tab, home.center().plus(-170.0, 0.0), home.center().plus(-40.0, 66.0), 7.0)
  if face.is_empty() { return none }
  Point(face.sum(at => at.x) / F64(face.size), face.sum(at => at.y) / F64(face.size))
}

// How large a label's letters are, in the picture's units.
pub fn lettering(tab: BrowserTab) -> F64 {
  if is_phone(tab) { 27.0 } else { 16.0 }
}

// The places just inside the left and right ends of a nest's label.
pub fn label_ends(tab: BrowserTab, home: Home) -> List<Point> {
  y = home.center().y + 27.0 + lettering(tab) * 0.75
  color = hex_at(tab, home.x, home.center().y + 27.0 + lettering(tab) * 0.2)
  [-1.0, 1.0].map(side => {
    var x = home.x + side * 154.0
    while hex_at(tab, x, y) != color { x -= side * 4.0 }
    Point(x - side * 2.0, y)
  })
}

pub fn has_ring(tab: BrowserTab, middle: Point, radius: F64) -> Bool {
  [middle.plus(radius, 0.0), middle.plus(0.0, radius)].all(at => hex_at(tab, at.x, at.y) == gold)
}
