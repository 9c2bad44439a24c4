// The passing of time, from one tick to the next and from one year to the next.
import random { Rng }
import ./brood { Brood }
import ./cast { Bird, Home }
import ./colony { Colony, Pair, is_later_by, spring_bucket, most_fish, nest_base }
import ./dryness { is_dry_spell, is_fair_wave, is_fair_weather, stays_dry }
import ./fair_play { are_fair_turns, are_still, has_wintered, is_fair_play, is_quiet }
import ./luck { Luck }
import ./pebbles { empties_no_beak, fills_no_beak, keeps_histories }
import ./raids
import ./routine
import ./soundness { is_sound }
import ./surf
import ./waves { second }

const warmth_per_second = 2

// Does nothing once the year is over, until `begin_year` is called.
pub fn tick(edit colony: Colony) {
  proved require is_sound(colony)
  claim is_sound(colony)
  claim keeps_histories(old colony.pebbles, colony.pebbles)
  claim is_fair_play(old colony, colony)
  claim is_fair_weather(old colony, colony)
  claim is_later_by(old colony, colony, if waves.is_year_over(old colony.now) { 0 } else { 1 })

  // The wave that breaks is the one that was forecast.
  claim before surf.break_wave(_, height, _) { (old colony).next_wave() == height }

  if waves.is_year_over(colony.now) { return }

  colony.now += 1
  var rng = random.stream(colony.seed, colony.now)
  for edit penguin in colony.penguins {
    penguin.fullness = max(penguin.fullness - 1, 0)
    penguin.is_walking = false
  }

  for turn, bird in Bird.all {
    invariant are_fair_turns(old colony, colony, turn)
    invariant is_dry_spell(old colony, colony)

    routine.act(edit colony, bird, edit rng)
  }

  end_tick(edit colony, edit rng)
}

// Once the penguins have had their turns, eggs warm, waves break and chicks hatch.
fn end_tick(edit colony: Colony, edit rng: Rng) {
  proved require is_sound(colony)
  claim is_sound(colony)
  claim is_quiet(old colony, colony) and are_still(old colony, colony)
  claim is_later_by(old colony, colony, 0)
  claim if waves.phase(colony.now) == waves.crest_tick {
    is_fair_wave(old colony, colony, colony.heights()[waves.cycle(colony.now)])
  } else {
    is_dry_spell(old colony, colony)
  }

  if colony.now % second == 0 { incubate(edit colony) }

  if waves.phase(colony.now) == waves.crest_tick {
    height = colony.heights()[waves.cycle(colony.now)]
    surf.break_wave(edit colony, height, edit rng)
    surf.restock(edit colony, height, edit rng)
  }

  if surf.has_hatched(colony.now) and not surf.has_hatched(colony.now - 1) {
    colony.report(:hatched(colony.young()))
  }
}

// A hungry parent has no warmth to spare.
fn incubate(edit colony: Colony) {
  proved require is_sound(colony)
  claim is_sound(colony)
  claim identical(colony, Colony { ..old colony, pairs: colony.pairs })
  claim is_later_by(old colony, colony, 0)
  claim every home: Home {
    stays_dry(old colony.pair(home).brood, colony.pair(home).brood)
  }

  for bird in Bird.all {
    is_warm = colony.penguin(bird).is_sitting() and not colony.penguin(bird).is_hungry()
    if is_warm { colony.pair(bird.home).brood.warm(warmth_per_second) }
  }
}

// Every year that a pair has finished, including this one if it's over.
pub fn finished_years(colony: Colony, home: Home) -> List<Luck> {
  pair = colony.pair(home)
  if not waves.is_year_over(colony.now) { return pair.past_years }
  pair.past_years + [Luck { ..pair.this_year, chicks: pair.brood.young }]
}

// Over the winter, the nests tumble down to their lowest course, and raids are called off. Each
// pair comes back with two new eggs, its memories, and the grudges of the year just gone.
pub fn begin_year(edit colony: Colony) {
  proved require is_sound(colony)
  claim is_sound(colony)
  claim is_fair_play(old colony, colony)
  claim is_fair_weather(old colony, colony)
  claim is_later_by(old colony, colony, if waves.is_year_over(old colony.now) { 1 } else { 0 })

  if not waves.is_year_over(colony.now) { return }

  start_afresh(edit colony)
  for home in Home.all {
    invariant fills_no_beak(old colony.pebbles, colony.pebbles)
    invariant empties_no_beak(old colony.pebbles, colony.pebbles)

    tumble(edit colony, home)
  }

  colony.now += 1
  colony.valve.reset()
  make_peace(edit colony)
  colony.dredge(max(spring_bucket - colony.pebbles.count(:bucket), 0))
  colony.fish = most_fish
}

// Old grudges are forgiven, and raids are called off.
fn make_peace(edit colony: Colony) {
  proved require is_sound(colony)
  claim is_sound(colony)
  claim identical(colony, Colony { ..old colony, penguins: colony.penguins })
  claim every bird: Bird {
    has_wintered(old colony.penguin(bird), colony.penguin(bird), colony.now)
  }

  last_spring = colony.now - waves.year_ticks
  for done, bird in Bird.all {
    invariant every other: Bird {
      (was, now) = (old colony.penguin(other), colony.penguin(other))
      if Int(other) < done { has_wintered(was, now, colony.now) } else { identical(now, was) }
    }

    colony.penguin(bird).mind.forgive_before(last_spring)
    raids.call_off(edit colony, bird)
  }
}

// Each pair adds the year to its memories, and lays a new clutch.
fn start_afresh(edit colony: Colony) {
  proved require is_sound(colony) and waves.is_year_over(colony.now)
  claim is_sound(colony)
  claim identical(colony, Colony { ..old colony, pairs: colony.pairs })
  claim every home: Home {
    (was, now) = (old colony.pair(home), colony.pair(home))
    now.past_years == was.past_years + [Luck { ..was.this_year, chicks: was.brood.young }]
      and now.brood == Brood()
  }

  colony.pairs = Home.all.map(home => {
    past_years = finished_years(colony, home)
    Pair { ..colony.pair(home), brood: Brood(), this_year: Luck {}, past_years }
  })
}

fn tumble(edit colony: Colony, home: Home) {
  proved require is_sound(colony)
  claim is_sound(colony)
  claim identical(colony, Colony { ..old colony, pebbles: colony.pebbles })
  claim fills_no_beak(old colony.pebbles, colony.pebbles)
  claim empties_no_beak(old colony.pebbles, colony.pebbles)

  for level, id in colony.pebbles.at(:nest(home)) {
    if level >= nest_base { colony.move(id, :pool) }
  }
}
