// The wave machine's valve, which moves water from one of a year's waves to another.
import json { Json }
import ./waves { Tick, waves_a_year }

pub const cm_per_turn = 2
pub const fish_per_turn = 2

// One of a year's waves, counting from 0.
pub type Wave = Int where 0 <= it < waves_a_year

// What a turn does to one wave's height, in centimeters.
pub data Change is Json { wave: Wave, from: Int, to: Int }

pub data Turn is Json { raised: Change, lowered: Change }

pub type Valve {
  // How many centimeters each of this year's waves stands above its plan.
  pub readonly shifts: List<i32> = [0, 0, 0, 0, 0, 0, 0, 0],
  // Every turn of every year is listed, so that a tab can tell that it has missed one.
  pub readonly turned_at: List<Tick> = [],
}
  // The valve only moves water.
  claim @shifts.size == waves_a_year and @shifts.sum() == 0

pub Valve is Json

pub fn Valve.new() -> Valve { Valve {} }

pub fn Valve.turn(edit self, raised: Wave, lowered: Wave, now: Tick) {
  @shifts[raised] += cm_per_turn
  @shifts[lowered] -= cm_per_turn
  @turned_at.push(now)
}

// Puts the waves back to their plan, for a new year.
pub fn Valve.reset(edit self) { self = Valve { turned_at: @turned_at } }
