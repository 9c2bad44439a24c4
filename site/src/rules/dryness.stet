// What may become of a brood. These words are only for claims, and compare the colony before and
// after one tick or one of the player's moves.
import ./brood { Brood, clutch, is_fatal }
import ./cast { Home }
import ./colony { Colony, is_later_by }
import ./pebbles { fills_no_beak, is_robbed, spills_none }
import ./prospects { is_warned }
import ./waves { Tick }

// A brood is soaked when the forecast wave crests at its rim or above, and at no other time. Until
// then, only a thief can lower its nest. Only a new year brings new eggs.
pub spec fn is_fair_weather(before: Colony, after: Colony) -> Bool {
  if waves.year(after.now) > waves.year(before.now) {
    every home: Home {
      after.pair(home).brood.young == clutch and after.pair(home).brood.soaked_at is none
    }
  } else if waves.broken(after.now) > waves.broken(before.now)
      and before.next_wave() is some(wave) {
    any crest: Colony {
      is_dry_spell(before, crest) and is_fair_wave(crest, after, wave)
    }
  } else {
    is_dry_spell(before, after)
  }
}

pub spec fn is_dry_spell(before: Colony, after: Colony) -> Bool {
  every home: Home {
    stays_dry(before.pair(home).brood, after.pair(home).brood)
      and spills_none(before.pebbles, after.pebbles, home)
  }
}

// Each nest is judged by the rim that the wave meets, and not by what the backwash leaves of it.
pub spec fn is_fair_wave(crest: Colony, after: Colony, wave: Int) -> Bool {
  fills_no_beak(crest.pebbles, after.pebbles) and every home: Home {
    (was, now) = (crest.pair(home).brood, after.pair(home).brood)
    if crest.rim(home) > wave {
      stays_dry(was, now) and after.rim(home) == crest.rim(home)
    } else {
      is_soaked(was, now, after.now, crest.rim(home), wave) and after.rim(home) <= crest.rim(home)
    }
  }
}

// It got wet at this tick, and lost one of its young at most, and none that had warmth to spare.
pub spec fn is_soaked(was: Brood, now: Brood, tick: Tick, rim: Int, wave: Int) -> Bool {
  now.soaked_at == tick
    and was.young - 1 <= now.young <= was.young
    and (now.young == was.young or is_fatal(was.young, was.warmth, rim, wave))
}

// It has the same young, and is no wetter and no colder.
pub spec fn stays_dry(was: Brood, now: Brood) -> Bool {
  now.soaked_at == was.soaked_at and now.young == was.young and now.warmth >= was.warmth
}

// No time has passed, the broods are as they were, and no nest has spilled a pebble.
pub spec fn is_calm(before: Colony, after: Colony) -> Bool {
  is_later_by(before, after, 0) and every home: Home {
    identical(after.pair(home).brood, before.pair(home).brood)
      and spills_none(before.pebbles, after.pebbles, home)
  }
}

// Unless it's robbed or the valve is turned, a nest with no warning keeps its young, and gets no
// warning until the wave has crested. So it comes through that wave, however many steps away it is.
pub spec fn has_no_surprise(before: Colony, after: Colony) -> Bool {
  every home: Home {
    if not is_warned(before, home)
        and waves.year(after.now) == waves.year(before.now)
        and after.valve.turned_at.size == before.valve.turned_at.size
        and not is_robbed(before.pebbles, after.pebbles, home) {
      after.pair(home).brood.young == before.pair(home).brood.young
        and (not is_warned(after, home) or waves.broken(after.now) > waves.broken(before.now))
    }
  }
}

// That follows from the weather's being fair, since only a thief lowers a nest before the crest.
pub proof fn brings_no_surprise(before: Colony, after: Colony) {
  require is_fair_weather(before, after)
  require is_later_by(before, after, 0) or is_later_by(before, after, 1)
  claim has_no_surprise(before, after)

  prove every crest: Colony {
    every home: Home {
      if spills_none(before.pebbles, crest.pebbles, home)
          and pebbles.keeps_histories(crest.pebbles, after.pebbles)
          and not is_robbed(before.pebbles, after.pebbles, home) {
        crest.rim(home) >= before.rim(home)
      }
    }
  } by {
    pebbles.none_leave(before.pebbles, crest.pebbles, after.pebbles, home)
  }
}

// Each of this year's waves that had left the machine, five seconds before its crest, is as it was.
pub spec fn keeps_launched_waves(before: Colony, after: Colony) -> Bool {
  waves.year(after.now) > waves.year(before.now) or every i in 0..waves.waves_a_year {
    crest =
      (waves.year(before.now) - 1) * waves.year_ticks + i * waves.cycle_ticks + waves.crest_tick
    before.now < crest - 5 * waves.second or after.heights()[i] == before.heights()[i]
  }
}
