// What a penguin can see: a wedge that opens out in front of it.
import json { Json }
import ./shore { Point }

pub const range = 170.0

pub table Side | sign: F64 {
  left         | -1.0
  right        | 1.0
}

pub Side is Json

pub fn Side.opposite(self) -> Side {
  if self == :left { :right } else { :left }
}

pub fn side_of(from: Point, target: Point) -> Side {
  if target.x < from.x { :left } else { :right }
}

// How far the wedge reaches to either side, at this distance ahead.
pub fn spread(ahead: F64) -> F64 { 14.0 + ahead * 0.25 }

pub data Gaze is Json { at: Point, facing: Side, is_open: Bool = true }

pub fn Gaze.sees(self, spot: Point) -> Bool {
  // Nobody sees with their eyes shut, or behind their back.
  claim if result { @is_open }
  claim if result {
    if @facing == :left { spot.x < @at.x } else { spot.x > @at.x }
  }

  is_in_front = if @facing == :left { spot.x < @at.x } else { spot.x > @at.x }
  ahead = (spot.x - @at.x).abs()
  @is_open and is_in_front and ahead <= range and (spot.y - @at.y).abs() <= spread(ahead)
}

test "a penguin sees only what's in the wedge ahead of it" {
  gaze = Gaze { at: Point(500.0, 500.0), facing: each(Side.all) }
  (ahead, aside) = (gaze.facing.sign, each(-1.0, 1.0))
  expect gaze.sees(gaze.at.plus(ahead * 170.0, 0.0))
  expect not gaze.sees(gaze.at.plus(ahead * 171.0, 0.0))
  expect gaze.sees(gaze.at.plus(ahead * 100.0, aside * 39.0))
  expect not gaze.sees(gaze.at.plus(ahead * 100.0, aside * 40.0))
  expect not gaze.sees(gaze.at.plus(ahead * -10.0, 0.0))
}
