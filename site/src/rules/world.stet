// The colony as the page holds it. Anything may read it, but only these methods can change it.
import ./cast { Bird, Home }
import ./colony { Colony, is_later_by }
import ./dryness { brings_no_surprise, has_no_surprise, is_fair_weather, keeps_launched_waves }
import ./fair_play { is_fair_play }
import ./keeper { Toss, is_taken_back, is_tossed }
import ./pebbles { PebbleId, keeps_histories }
import ./seasons
import ./shore { Point }
import ./soundness

// Where a pebble is tossed to.
pub type Landing = nest(Home) | ground(Point)

pub type World {
  pub readonly colony: Colony,
  // The latest toss, until it's taken back. It isn't saved.
  pub readonly toss: Toss? = none,
}
  // Its parts always agree.
  claim soundness.is_sound(@colony)
  // Nothing that happens erases or rewrites any part of a pebble's history.
  claim every method { keeps_histories(old @colony.pebbles, @colony.pebbles) }
  // Nobody steals without believing that the coast is clear, or resents a theft that it didn't see.
  claim every method { is_fair_play(old @colony, @colony) }
  // A nest stays dry whenever its rim stands above the wave. A take-back may lower a rim, but wets
  // nothing.
  claim every method {
    is_fair_weather(old @colony, @colony)
      or (old @toss is some(toss) and is_taken_back(old @colony, @colony, toss))
  }
  // Only another toss, or taking it back, changes which toss is the latest.
  claim every method {
    @toss == old @toss
      or (@toss is some(toss) and is_tossed(old @colony, @colony, toss))
      or (@toss is none and old @toss is some(toss) and is_taken_back(old @colony, @colony, toss))
  }
  // A wave never changes once it has left the machine.
  claim every method { keeps_launched_waves(old @colony, @colony) }
  // A nest with no warning loses no young to the next wave, unless it's robbed or the valve is
  // turned.
  claim every method { has_no_surprise(old @colony, @colony) }
  // Time never runs back or skips a wave, no pair forgets a year, and only a turn changes a wave.
  claim every method {
    is_later_by(old @colony, @colony, 0)
      or is_later_by(old @colony, @colony, 1)
      or keeper.is_turned(old @colony, @colony)
  }

pub fn World.new(seed: Int) -> World { World { colony: Colony(seed) } }

pub fn World.resume(take saved: Colony) -> World? {
  claim (result is not none) == soundness.can_resume(saved)
  claim if result is some(world) { identical(world.colony, saved) }

  if soundness.can_resume(saved) { World { colony: saved } } else { none }
}

pub fn World.tick(edit self) {
  seasons.tick(edit @colony)
  proof brings_no_surprise(old @colony, @colony)
}

pub fn World.begin_year(edit self) {
  seasons.begin_year(edit @colony)
  proof brings_no_surprise(old @colony, @colony)
}

pub fn World.toss_pebble(edit self, landing: Landing) {
  claim if fails { identical(self, old self) }
  claim if succeeds {
    @toss is some(toss) and is_tossed(old @colony, @colony, toss)
  }

  toss = keeper.next_toss(@colony)
  match landing {
    :nest(home) => keeper.give_pebble(edit @colony, home)
    :ground(spot) => keeper.scatter_pebble(edit @colony, spot)
  }

  @toss = toss
  proof brings_no_surprise(old @colony, @colony)
}

pub fn World.take_back(edit self) {
  claim succeeds == (old @toss is some(toss) and keeper.can_take_back(old @colony, toss))

  // A take-back that's refused changes nothing.
  claim if fails { identical(self, old self) }

  // Any other returns the very pebble that was tossed, moves no other, and can't be repeated.
  claim if succeeds {
    old @toss is some(toss) and is_taken_back(old @colony, @colony, toss) and @toss is none
  }

  keeper.take_back(edit @colony, @toss)
  @toss = none
}

pub fn World.give_fish(edit self, bird: Bird) { keeper.give_fish(edit @colony, bird) }

pub fn World.turn_valve(edit self) { keeper.turn_valve(edit @colony) }

pub fn World.prize(edit self, id: PebbleId) { @colony.prized = id }
