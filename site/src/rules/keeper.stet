// What the player can do: deliver pebbles and fish.
import ./cast { Bird, Home }
import ./colony { Colony }
import ./pebbles { PebbleId }
import ./penguin
import ./shore { Point }
import ./soundness { is_sound }
import ./waves

// A penguin that's this full turns its beak up, so that a double click wastes nothing.
const sated = penguin.full * 9 / 10

pub type Refusal = no_pebbles | no_fish | not_hungry(Bird) | year_over

// The prized pebble is kept on top of the bucket.
pub fn next_pebble(colony: Colony) -> PebbleId? {
  colony.pebbles.at(:bucket).min_by(id => id != colony.prized)
}

fn pick_pebble(colony: Colony) -> PebbleId {
  if waves.is_year_over(colony.now) { fail Refusal.year_over }
  next_pebble(colony) else fail Refusal.no_pebbles
}

pub fn give_pebble(edit colony: Colony, home: Home) {
  proved require is_sound(colony)
  claim if fails { identical(colony, old colony) }
  claim succeeds == (old colony.pebbles.count(:bucket) > 0 and not waves.is_year_over(colony.now))
  claim if succeeds {
    every other: Home {
      colony.rim(other) == old colony.rim(other) + if other == home { 2 } else { 0 }
    }
  }

  colony.move(pick_pebble(colony), :nest(home))
}

// Leaves a pebble on the shore, for whoever gets there first.
pub fn scatter_pebble(edit colony: Colony, spot: Point) {
  proved require is_sound(colony)
  claim if fails { identical(colony, old colony) }

  colony.move(pick_pebble(colony), :shore(shore.ashore(spot)))
}

pub fn give_fish(edit colony: Colony, bird: Bird) {
  claim if fails { identical(colony, old colony) } else { colony.fish == old colony.fish - 1 }

  now = colony.now
  if waves.is_year_over(now) { fail Refusal.year_over }
  if colony.fish == 0 { fail Refusal.no_fish }
  if colony.penguin(bird).fullness >= sated { fail Refusal.not_hungry(bird) }

  colony.fish -= 1
  edit eater = colony.penguin(bird)
  eater.fullness = penguin.full
  eater.fed_at = now
  if eater.job is :doze { eater.start(:guard(now), now) }
}
