// The wave machine's timetable, which is also the colony's calendar. Time is a count of ticks since
// the penguins moved in.
import random

pub const second = 60
pub const waves_a_year = 8
pub const cycle_ticks = 20 * second
pub const year_ticks = waves_a_year * cycle_ticks

// In each cycle a wave leaves the machine, reaches the shore, stands at its crest and drains away.
pub const launch_tick = 11 * second
pub const landing_tick = 14 * second
pub const crest_tick = 16 * second
pub const drained_tick = 19 * second

// The last wave runs this many centimeters higher each year, until the machine has no more to give.
// The earlier waves rise less, since the nests start low every spring.
const yearly_rise = 3
const most_rise = 12

const usual_heights = [23, 27, 32, 25, 36, 31, 38, 43]

pub type Tick = Size

pub fn year(now: Tick) -> Int { now / year_ticks + 1 }

// Which of the year's waves this cycle is for, counting from 0.
pub fn cycle(now: Tick) -> Int { now % year_ticks / cycle_ticks }

pub fn phase(now: Tick) -> Int { now % cycle_ticks }

pub fn is_year_over(now: Tick) -> Bool { now % year_ticks == year_ticks - 1 }

// How many of this year's waves have reached their crest.
pub fn broken(now: Tick) -> Int {
  cycle(now) + if phase(now) >= crest_tick { 1 } else { 0 }
}

// Whether the next wave has left the machine.
pub fn is_under_way(now: Tick) -> Bool { launch_tick <= phase(now) < crest_tick }

// The heights that are planned for a year's waves, in centimeters.
pub fn plan(seed: Int, year_number: Int) -> List<Int> {
  claim result.size == waves_a_year

  var rng = random.stream(seed, year_number)
  rise = min((year_number - 1) * yearly_rise, most_rise)
  List.filled_by(
    waves_a_year,
    i => usual_heights[i] + rise * (i + 1) / waves_a_year + rng.between(-1, 1),
  )
}

pub fn seconds_to_crest(now: Tick) -> Int {
  // The next crest comes in the last of these seconds.
  claim every ticks in 1..=cycle_ticks {
    if (now + ticks) % cycle_ticks == crest_tick {
      (result - 1) * second < ticks <= result * second
    }
  }

  ((crest_tick - 1 - phase(now)).floor_mod(cycle_ticks) + 1).ceil_div(second)
}

// How much of its full height the wave has on the shore, from 0 to 1.
pub fn swell(now: Tick) -> F64 {
  span = if phase(now) < crest_tick { crest_tick - landing_tick } else { drained_tick - crest_tick }
  from_crest = F64(phase(now) - crest_tick) / F64(span)
  max(1.0 - from_crest * from_crest, 0.0)
}
