// What may become of a brood. These words are only for claims, and compare the colony before and
// after one tick or one of the player's moves.
import ./brood { Brood, clutch }
import ./cast { Home }
import ./colony { Colony, is_later_by }
import ./waves { Tick }

// A brood is soaked when the forecast wave crests at its rim or above, and at no other time. Only a
// new year brings new eggs.
pub spec fn is_fair_weather(before: Colony, after: Colony) -> Bool {
  every home: Home {
    (was, now) = (before.pair(home).brood, after.pair(home).brood)
    if waves.year(after.now) > waves.year(before.now) {
      now.young == clutch and now.soaked_at is none
    } else if is_overtopped(before, after, home) {
      is_soaked(was, now, after.now)
    } else {
      stays_dry(was, now)
    }
  }
}

spec fn is_overtopped(before: Colony, after: Colony, home: Home) -> Bool {
  waves.broken(after.now) > waves.broken(before.now)
    and before.next_wave() is some(wave)
    and after.rim(home) <= wave
}

// It got wet at this tick, and lost one of its young at most.
pub spec fn is_soaked(was: Brood, now: Brood, tick: Tick) -> Bool {
  now.soaked_at == tick and was.young - 1 <= now.young <= was.young
}

// It has the same young, and is no wetter and no colder.
pub spec fn stays_dry(was: Brood, now: Brood) -> Bool {
  now.soaked_at == was.soaked_at and now.young == was.young and now.warmth >= was.warmth
}

// No time has passed, and the broods are as they were.
pub spec fn is_calm(before: Colony, after: Colony) -> Bool {
  is_later_by(before, after, 0)
    and every home: Home { identical(after.pair(home).brood, before.pair(home).brood) }
}
