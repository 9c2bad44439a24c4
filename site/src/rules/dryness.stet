// What may become of a brood. These words are only for claims, and compare the colony before and
// after one tick or one of the player's moves.
import ./brood { Brood, clutch }
import ./cast { Home }
import ./colony { Colony, is_later_by }
import ./pebbles { fills_no_beak, spills_none }
import ./waves { Tick }

// A brood is soaked when the forecast wave crests at its rim or above, and at no other time. Until
// then, only a thief can lower its nest. Only a new year brings new eggs.
pub spec fn is_fair_weather(before: Colony, after: Colony) -> Bool {
  if waves.year(after.now) > waves.year(before.now) {
    every home: Home {
      after.pair(home).brood.young == clutch and after.pair(home).brood.soaked_at is none
    }
  } else if waves.broken(after.now) > waves.broken(before.now)
      and before.next_wave() is some(wave) {
    any crest: Colony {
      is_dry_spell(before, crest) and is_fair_wave(crest, after, wave)
    }
  } else {
    is_dry_spell(before, after)
  }
}

pub spec fn is_dry_spell(before: Colony, after: Colony) -> Bool {
  every home: Home {
    stays_dry(before.pair(home).brood, after.pair(home).brood)
      and spills_none(before.pebbles, after.pebbles, home)
  }
}

// Each nest is judged by the rim that the wave meets, and not by what the backwash leaves of it.
pub spec fn is_fair_wave(crest: Colony, after: Colony, wave: Int) -> Bool {
  fills_no_beak(crest.pebbles, after.pebbles) and every home: Home {
    (was, now) = (crest.pair(home).brood, after.pair(home).brood)
    if crest.rim(home) > wave {
      stays_dry(was, now) and after.rim(home) == crest.rim(home)
    } else {
      is_soaked(was, now, after.now) and after.rim(home) <= crest.rim(home)
    }
  }
}

// It got wet at this tick, and lost one of its young at most.
pub spec fn is_soaked(was: Brood, now: Brood, tick: Tick) -> Bool {
  now.soaked_at == tick and was.young - 1 <= now.young <= was.young
}

// It has the same young, and is no wetter and no colder.
pub spec fn stays_dry(was: Brood, now: Brood) -> Bool {
  now.soaked_at == was.soaked_at and now.young == was.young and now.warmth >= was.warmth
}

// No time has passed, the broods are as they were, and no nest has spilled a pebble.
pub spec fn is_calm(before: Colony, after: Colony) -> Bool {
  is_later_by(before, after, 0) and every home: Home {
    identical(after.pair(home).brood, before.pair(home).brood)
      and spills_none(before.pebbles, after.pebbles, home)
  }
}
