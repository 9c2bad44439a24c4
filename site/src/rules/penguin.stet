// One penguin: where it's looking, what it's doing and how hungry it is.
import json { Json }
import ./cast { Bird, Home }
import ./mind { Mind }
import ./pebbles { PebbleId }
import ./shore { Point }
import ./sight { Gaze, Side }
import ./waves { Tick, second }

// Fullness is counted in ticks until the belly is empty.
pub const full = 50 * second
pub const hungry = 15 * second

pub type Fullness = Int where 0 <= it <= full

// A nest to rob, and the side to come at it from.
pub data Plot is Json { home: Home, side: Side }

pub type Job =
  | guard(turns_at: Tick)
  | doze
  | chase(Bird)
  | return_to_nest
  | stroll(Point)
  | feed(Point)
  | relieve
  | fetch(PebbleId)
  | carry
  | approach(Plot)
  | loiter(Plot)
  | creep(Plot)
  | tug(Plot)
  | flee

pub Job is Json

pub data Penguin is Json {
  gaze: Gaze,
  job: Job,
  job_since: Tick = 0,
  fullness: Fullness,
  fed_at: Tick? = none,
  is_walking: Bool = false,
  mind: Mind = Mind(),
}

pub fn Penguin.is_sitting(self) -> Bool { @job is :guard(_) | :doze }

pub fn Penguin.is_hungry(self) -> Bool { @fullness < hungry }

pub fn Penguin.is_swimming(self) -> Bool { @gaze.at.y < shore.waterline }

pub fn Penguin.plot(self) -> Plot? {
  match @job {
    :approach(plot) | :loiter(plot) | :creep(plot) | :tug(plot) => plot
    else => none
  }
}

pub fn Penguin.start(edit self, job: Job, now: Tick) {
  @job = job
  @job_since = now
  @gaze.is_open = job is not :doze | :tug(_)
}

pub fn Penguin.face(edit self, target: Point) { @gaze.facing = sight.side_of(@gaze.at, target) }
