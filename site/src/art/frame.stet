// What one frame is drawn from. In the rules a throw takes no time, so a flight is only for show.
import ../rules/colony { Colony }
import ../rules/sanctuary { Progress }
import ../rules/shore { Point }
import ../rules/waves { Tick }

const flight_ticks = 22

// The keeper stands just out of the picture.
pub const keepers_hand = Point(600.0, 800.0)

// Whatever was thrown up to `paused_at`, the tick of the latest pause, is drawn as landed.
// `turns` is how many turns of the valve the wheel has been seen to make.
pub data Frame { colony: read Colony, time: F64, paused_at: Tick, turns: F64, progress: Progress }

// How far something that was thrown at this tick has flown, or none if it has landed.
pub fn flight(colony: Colony, paused_at: Tick, thrown: Int) -> F64? {
  age = colony.now - thrown
  if thrown > paused_at and age < flight_ticks { F64(age) / F64(flight_ticks) } else { none }
}

pub fn arc(from: Point, to: Point, along: F64) -> Point {
  from.blend(to, along).plus(0.0, -from.distance(to) * along * (1.0 - along))
}
