// How a nest stands against the waves. Its label and its card both go by this.
import ./brood { cm_per_pebble, full_warmth, is_fatal, is_too_cold }
import ./cast { Home }
import ./colony { Colony }
import ./waves { crest_tick, cycle_ticks, year_ticks }

pub type Prospect = empty | soaked | dry | needs(pebbles: Int) | safe

pub fn prospect(colony: Colony, home: Home) -> Prospect {
  spec last_crest = waves.year(colony.now) * year_ticks - cycle_ticks + crest_tick

  // A nest is safe only from a wave that's still to come this year, and that its rim stands above.
  claim if result is :safe {
    colony.now < last_crest and colony.next_wave() is some(next) and colony.rim(home) > next
  }

  claim (result is :empty) == (colony.pair(home).brood.young == 0)
  claim if result is :soaked | :dry {
    colony.now >= last_crest
      and (result is :soaked) == (colony.pair(home).brood.soaked_at == last_crest)
  }

  // That many pebbles would do, and one fewer wouldn't.
  claim if result is :needs(count) {
    count > 0
      and colony.next_wave() is some(next)
      and next < colony.rim(home) + 2 * count <= next + 2
  }

  if colony.pair(home).brood.young == 0 { return :empty }
  wave = colony.next_wave() else return if was_just_soaked(colony, home) { :soaked } else { :dry }
  short = brood.shortfall(colony.rim(home), wave)
  if short > 0 { :needs(short) } else { :safe }
}

// A nest's warning says what would prevent a loss: this many more pebbles, and perhaps full warmth
// with none.
pub data Warning { pebbles: Int, is_warmth_enough: Bool }

// The next wave would cost one of the young, at the nest's present rim and warmth.
pub spec fn is_warned(colony: Colony, home: Home) -> Bool {
  own = colony.pair(home).brood
  colony.next_wave() is some(next) and is_fatal(own.young, own.warmth, colony.rim(home), next)
}

pub fn warning(colony: Colony, home: Home) -> Warning? {
  spec young = colony.pair(home).brood.young
  spec warmth = colony.pair(home).brood.warmth
  claim (result is not none) == is_warned(colony, home)

  // That many pebbles would do, and no fewer would.
  claim if result is some(found) and colony.next_wave() is some(next) {
    (every more: Size {
      is_fatal(young, warmth, colony.rim(home) + 2 * more, next) == (more < found.pebbles)
    }) and found.is_warmth_enough == not is_fatal(young, 100, colony.rim(home), next)
  }

  (nestlings, rim, wave) = (colony.pair(home).brood, colony.rim(home), try colony.next_wave())
  if nestlings.young == 0 or not is_too_cold(nestlings.warmth, rim, wave) { return none }

  var pebbles = 1
  while is_too_cold(nestlings.warmth, rim + pebbles * cm_per_pebble, wave) { pebbles += 1 }
  Warning { pebbles, is_warmth_enough: not is_too_cold(full_warmth, rim, wave) }
}

// Whether a nest has no warning, but would have one with a pebble fewer.
pub fn has_none_to_spare(colony: Colony, home: Home) -> Bool {
  (nestlings, rim) = (colony.pair(home).brood, colony.rim(home))
  wave = colony.next_wave() else return false
  nestlings.young > 0
    and not is_too_cold(nestlings.warmth, rim, wave)
    and is_too_cold(nestlings.warmth, rim - cm_per_pebble, wave)
}

// Whether this cycle's wave has crested, and got into the nest.
pub fn was_just_soaked(colony: Colony, home: Home) -> Bool {
  colony.pair(home).brood.soaked_at == colony.now - waves.phase(colony.now) + crest_tick
}
