// The colony as the page holds it. Anything may read it, but only these methods can change it.
import ./cast { Bird, Home }
import ./colony { Colony, is_later_by }
import ./dryness { is_fair_weather }
import ./fair_play { is_fair_play }
import ./keeper
import ./pebbles { PebbleId, keeps_histories }
import ./seasons
import ./shore { Point }
import ./soundness

pub type World { pub readonly colony: Colony }
  // Its parts always agree.
  claim soundness.is_sound(@colony)
  // Nothing that happens erases or rewrites any part of a pebble's history.
  claim every method { keeps_histories(old @colony.pebbles, @colony.pebbles) }
  // Nobody steals without believing that the coast is clear, or resents a theft that it didn't see.
  claim every method { is_fair_play(old @colony, @colony) }
  // A nest stays dry whenever its rim stands above the wave.
  claim every method { is_fair_weather(old @colony, @colony) }
  // Time never runs back or skips a wave, and no pair forgets a year.
  claim every method {
    is_later_by(old @colony, @colony, 0) or is_later_by(old @colony, @colony, 1)
  }

pub fn World.new(seed: Int) -> World { World { colony: Colony(seed) } }

pub fn World.resume(take saved: Colony) -> World? {
  claim (result is not none) == soundness.can_resume(saved)
  claim if result is some(world) { identical(world.colony, saved) }

  if soundness.can_resume(saved) { World { colony: saved } } else { none }
}

pub fn World.tick(edit self) { seasons.tick(edit @colony) }

pub fn World.begin_year(edit self) { seasons.begin_year(edit @colony) }

pub fn World.give_pebble(edit self, home: Home) { keeper.give_pebble(edit @colony, home) }

pub fn World.scatter_pebble(edit self, spot: Point) { keeper.scatter_pebble(edit @colony, spot) }

pub fn World.give_fish(edit self, bird: Bird) { keeper.give_fish(edit @colony, bird) }

pub fn World.turn_valve(edit self) { keeper.turn_valve(edit @colony) }

pub fn World.prize(edit self, id: PebbleId) { @colony.prized = id }
