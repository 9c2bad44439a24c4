// The lie of the land. The pool is at the back, and the shore climbs from it toward the viewer.
// Places are in the picture's own units, and heights are in centimeters above the still pool.
import json { Json }

pub const width = 1200.0
pub const depth = 760.0
pub const back_wall = 240.0
pub const waterline = 360.0

const units_per_cm = 10.0

pub data Point is Json { x: F64, y: F64 }

pub fn Point.new(x: F64, y: F64) -> Point { Point { x, y } }

pub fn Point.plus(self, x: F64, y: F64) -> Point { Point(@x + x, @y + y) }

pub fn Point.distance(self, other: Point) -> F64 {
  (across, down) = (other.x - @x, other.y - @y)
  (across * across + down * down).sqrt()
}

// The point that is this fraction of the way to the other.
pub fn Point.blend(self, other: Point, fraction: F64) -> Point {
  @plus((other.x - @x) * fraction, (other.y - @y) * fraction)
}

// Takes one stride toward the goal, and never overshoots it.
pub fn Point.toward(self, goal: Point, stride: F64) -> Point {
  gap = @distance(goal)
  if gap <= stride { goal } else { @blend(goal, stride / gap) }
}

// How far down the picture the ground stands at this height.
pub fn contour(height: F64) -> F64 { waterline + height * units_per_cm }

pub fn is_covered_by(wave: Int) -> Bool { contour(F64(wave)) >= depth }

// The nearest place on dry land that a penguin can walk to.
pub fn ashore(point: Point) -> Point {
  Point(point.x.clamp(30.0, width - 30.0), point.y.clamp(waterline + 15.0, depth - 25.0))
}

expect Point(0.0, 0.0).toward(Point(30.0, 40.0), 25.0) == Point(15.0, 20.0)
expect Point(0.0, 0.0).toward(Point(3.0, 4.0), 25.0) == Point(3.0, 4.0)
expect ashore(Point(-5.0, 100.0)) == Point(30.0, 375.0)
