// Helpers that play the game, for the other tests.
import random
import ./brood
import ./cast { Bird, Home }
import ./colony { Colony }
import ./keeper
import ./seasons
import ./shore { Point }
import ./waves { second }

pub fn run(edit colony: Colony, ticks: Int) {
  for _ in 0..ticks { seasons.tick(edit colony) }
}

// What an attentive keeper does at this tick: feeds a hungry guard, and tops up whichever nest is
// nearest to being safe from the coming wave.
pub fn tend(edit colony: Colony) {
  if colony.now % (second / 2) != 0 { return }
  hungry = Bird.all.first_where(
    bird => colony.penguin(bird).is_sitting() and colony.penguin(bird).is_hungry()
  )
  if hungry is some(bird) {
    keeper.give_fish(edit colony, bird) catch _ {}
  }

  wave = colony.next_wave() else return
  low = Home.all.filter(home => colony.rim(home) <= wave and colony.pair(home).brood.young > 0)
  home = low.min_by(home => brood.shortfall(colony.rim(home), wave)) else return
  if waves.seconds_to_crest(colony.now) <= 6 {
    keeper.give_pebble(edit colony, home) catch _ {}
  }
}

// Throws things about at random.
pub fn meddle(edit colony: Colony, edit rng: random.Rng) {
  {
    match rng.below(500) {
      0 => keeper.give_pebble(edit colony, Home.all[rng.below(6)])
      1 => keeper.give_fish(edit colony, Bird.all[rng.below(12)])
      2 => keeper.scatter_pebble(edit colony, Point(rng.float() * 1200.0, rng.float() * 760.0))
      3 => colony.prized = rng.below(120)
      4 => keeper.turn_valve(edit colony)
      else => {}
    }
  } catch _ {}
}

pub fn play_year(edit colony: Colony, is_tended: Bool) {
  while not waves.is_year_over(colony.now) {
    if is_tended { tend(edit colony) }
    seasons.tick(edit colony)
  }
}
