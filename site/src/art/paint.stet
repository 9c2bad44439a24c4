// The few strokes that every drawing is made of. A path is written as in SVG.
import browser
import math { tau }
import ../rules/shore { Point }

pub type Pen = CanvasRenderingContext2D

pub const ink = "#1d2b3a"
pub const gold = "#ffc933"

pub fn shape(pen: Pen, path: Str, color: Str) {
  pen.fill_style = color
  pen.fill(Path2D(path))
}

pub fn line(pen: Pen, path: Str, color: Str, width: F64) {
  pen.stroke_style = color
  pen.line_width = width
  pen.stroke(Path2D(path))
}

pub fn dashes(pen: Pen, path: Str, color: Str, width: F64) {
  pen.save()
  pen.set_line_dash([width * 2.5, width * 3.0])
  line(pen, path, color, width)
  pen.restore()
}

pub fn oval(pen: Pen, x: F64, y: F64, across: F64, down: F64, color: Str) {
  pen.fill_style = color
  pen.begin_path()
  pen.ellipse(x, y, across, down, 0, 0, tau)
  pen.fill()
}

pub fn dot(pen: Pen, x: F64, y: F64, radius: F64, color: Str) {
  oval(pen, x, y, radius, radius, color)
}

pub fn ring(pen: Pen, center: Point, across: F64, down: F64, color: Str, width: F64) {
  pen.stroke_style = color
  pen.line_width = width
  pen.begin_path()
  pen.ellipse(center.x, center.y, across, down, 0, 0, tau)
  pen.stroke()
}

pub fn box(pen: Pen, x: F64, y: F64, width: F64, height: F64, color: Str, corner: F64 = 0.0) {
  pen.fill_style = color
  pen.begin_path()
  pen.round_rect(x, y, width, height, corner)
  pen.fill()
}

pub fn set_font(pen: Pen, size: F64) {
  pen.font = "700 {size}px ui-rounded, 'Trebuchet MS', system-ui, sans-serif"
}

// Writes text with its middle at this place.
pub fn write(pen: Pen, text: Str, x: F64, y: F64, size: F64, color: Str) {
  set_font(pen, size)
  pen.text_align = :center
  pen.text_baseline = :middle
  pen.fill_style = color
  pen.fill_text(text, x, y)
}

// Runs `draw` with the origin moved to a point, and turned about it.
pub fn placed(pen: Pen, at: Point, angle: F64, draw: fn()) {
  pen.save()
  pen.translate(at.x, at.y)
  pen.rotate(angle)
  draw()
  pen.restore()
}

// Where a place in the picture is, to a drawing that's `placed` like this.
pub fn seen_from(origin: Point, angle: F64, at: Point) -> Point {
  (x, y) = (at.x - origin.x, at.y - origin.y)
  Point(x * angle.cos() + y * angle.sin(), y * angle.cos() - x * angle.sin())
}

pub fn is_in_oval(at: Point, x: F64, y: F64, across: F64, down: F64) -> Bool {
  ((at.x - x) / across).hypot((at.y - y) / down) <= 1.0
}

// A number from 0 to 1 that looks random, but is the same in every frame.
pub fn scatter(n: Int) -> F64 {
  noise = (F64(n) * 12.9898).sin() * 43758.5453
  noise - noise.floor()
}
