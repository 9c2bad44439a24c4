// What happens at the moment that a wave stands highest.
import random { Rng }
import ./cast { Home }
import ./colony { Colony, is_later_by, most_fish }
import ./dryness { is_calm, is_soaked }
import ./fair_play { are_still, is_quiet }
import ./soundness { is_sound }
import ./waves { Tick }

pub const pebbles_per_wave = 3
pub const fish_per_wave = 3

// The eggs hatch once this many waves have come and gone.
pub const waves_to_hatch = 5

const washed_up_per_wave = 2

pub fn has_hatched(now: Tick) -> Bool { waves.cycle(now) >= waves_to_hatch }

pub fn break_wave(edit colony: Colony, height: Int, edit rng: Rng) {
  proved require is_sound(colony)
  claim is_sound(colony)

  // A nest whose rim stands above the wave is as dry, as warm and as high as it was. The others
  // are soaked.
  claim every home: Home {
    if old colony.rim(home) > height {
      identical(colony.pair(home).brood, old colony.pair(home).brood)
    } else {
      is_soaked(
        old colony.pair(home).brood,
        colony.pair(home).brood,
        colony.now,
        old colony.rim(home),
        height,
      )
    }
  }

  claim every home: Home {
    if old colony.rim(home) > height { colony.rim(home) == old colony.rim(home) }
  }

  claim is_quiet(old colony, colony) and are_still(old colony, colony)
  claim is_later_by(old colony, colony, 0)
  claim every home: Home { colony.rim(home) <= old colony.rim(home) }

  soaked = Home.all.filter(home => colony.rim(home) <= height)
  colony.report(:wave(height, soaked))
  for done, home in Home.all {
    invariant every other: Home {
      (was, now) = (old colony.pair(other).brood, colony.pair(other).brood)
      if Int(other) < done and colony.rim(other) <= height {
        is_soaked(was, now, colony.now, colony.rim(other), height)
      } else {
        identical(now, was)
      }
    }

    splash(edit colony, home, height)
  }

  for home in soaked { wash_out(edit colony, home, edit rng) }
}

fn splash(edit colony: Colony, home: Home, height: Int) {
  proved require is_sound(colony)
  claim is_sound(colony)

  (rim, now, young) = (colony.rim(home), colony.now, colony.pair(home).brood.young)
  edit pair = colony.pair(home)
  if not pair.brood.meet_wave(rim, height, now) { return }

  pair.this_year.soakings += 1
  if pair.brood.young < young {
    colony.report(if has_hatched(now) { :lost_chick(home) } else { :lost_egg(home) })
  }
}

// The backwash drags a soaked nest's top pebble a little way down the shore.
fn wash_out(edit colony: Colony, home: Home, edit rng: Rng) {
  proved require is_sound(colony)
  claim is_sound(colony)
  claim identical(colony, Colony { ..old colony, pebbles: colony.pebbles })
  claim colony.rim(home) <= old colony.rim(home)
  claim every other: Home { other == home or colony.rim(other) == old colony.rim(other) }
  claim is_quiet(old colony, colony) and are_still(old colony, colony)

  top = colony.pebbles.at(:nest(home)).last() else return
  across = if rng.chance(0.5) { -90.0 } else { 90.0 }
  colony.move(top, :shore(home.center().plus(across, -30.0 - rng.float() * 50.0)))
}

// Each wave leaves pebbles on the shore, and the machine's filter catches more for the keeper.
pub fn restock(edit colony: Colony, height: Int, edit rng: Rng) {
  proved require is_sound(colony)
  claim is_sound(colony)
  claim is_calm(old colony, colony)
  claim every home: Home { colony.rim(home) == old colony.rim(home) }
  claim is_quiet(old colony, colony) and are_still(old colony, colony)

  colony.wash_up(washed_up_per_wave, height, edit rng)
  colony.dredge(pebbles_per_wave)
  colony.fish = min(colony.fish + fish_per_wave, most_fish)
}
