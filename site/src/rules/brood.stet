// What's inside a nest, and what a wave does to it.
import json { Json }
import ./cast { Home }
import ./pebbles { Pebbles }
import ./waves { Tick }

pub const cm_per_pebble = 2
pub const clutch = 2
pub const full_warmth = 100

// A soaking costs this much warmth, and more for each centimeter of water above the rim.
const splash_chill = 55
const chill_per_cm = 8

// When one of the young is lost to the cold, the other is left with this much warmth.
const survivor_warmth = 50

pub type Young = Int where 0 <= it <= clutch
pub type Warmth = Int where 1 <= it <= full_warmth

// The height of a nest's rim, in centimeters above the still pool.
pub fn rim(pebbles: Pebbles, home: Home) -> Int {
  claim result == home.ground + 2 * pebbles.all.count(pebble => pebble.place() == :nest(home))

  home.ground + cm_per_pebble * pebbles.count(:nest(home))
}

// The fewest pebbles that would lift a rim above a wave.
pub fn shortfall(rim_height: Int, wave: Int) -> Int {
  claim result >= 0 and rim_height + result * cm_per_pebble > wave
  claim result == 0 or rim_height + (result - 1) * cm_per_pebble <= wave

  if rim_height > wave { 0 } else { (wave - rim_height) / cm_per_pebble + 1 }
}

// The warmth that's lost when a wave gets in over a rim.
fn chill(rim_height: Int, wave: Int) -> Int { splash_chill + chill_per_cm * (wave - rim_height) }

// Whether a wave would cost one of the young, in a nest that's this warm and this high.
pub fn is_too_cold(warmth: Warmth, rim_height: Int, wave: Int) -> Bool {
  wave >= rim_height and chill(rim_height, wave) >= warmth
}

// For claims: the water gets in, and takes all the warmth of a nest that has young.
pub spec fn is_fatal(young: Int, warmth: Int, rim_height: Int, wave: Int) -> Bool {
  young > 0 and rim_height <= wave and warmth <= 55 + 8 * (wave - rim_height)
}

// Other files can't write these fields, so `meet_wave` is the only way to get wet or cold.
pub type Brood {
  pub readonly young: Young = clutch,
  pub readonly warmth: Warmth = full_warmth,
  pub readonly soaked_at: Tick? = none,
}

pub Brood is Json

pub fn Brood.new() -> Brood { Brood {} }

// Whether the slightest splash would now cost one of the young.
pub fn Brood.is_chilled(self) -> Bool { @young > 0 and @warmth <= splash_chill }

// Returns true if the water got in, which it does when it's level with the rim.
pub fn Brood.meet_wave(edit self, rim_height: Int, wave: Int, now: Tick) -> Bool {
  claim result == (wave >= rim_height)
  claim if result { @soaked_at == now } else { identical(self, old self) }

  // No one wave, however high, takes a whole clutch.
  claim old @young - 1 <= @young <= old @young
  claim (@young < old @young) == is_fatal(old @young, old @warmth, rim_height, wave)

  if rim_height > wave { return false }

  @soaked_at = now
  left = @warmth - chill(rim_height, wave)
  if left > 0 {
    @warmth = left
  } else {
    @young = max(@young - 1, 0)
    @warmth = survivor_warmth
  }

  true
}

pub fn Brood.warm(edit self, amount: u8) {
  claim @warmth >= old @warmth and @young == old @young and @soaked_at == old @soaked_at

  @warmth = min(@warmth + amount, full_warmth)
}
