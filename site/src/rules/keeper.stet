// What the player can do: deliver pebbles and fish, and have the valve turned.
import ./brood { full_warmth }
import ./cast { Bird, Home }
import ./colony { Colony }
import ./pebbles { PebbleId }
import ./penguin
import ./shore { Point }
import ./soundness { is_sound }
import ./valve { Change, Turn, cm_per_turn, fish_per_turn }
import ./waves { waves_a_year }

// A penguin that's this full turns its beak up, so that a double click wastes nothing.
const sated = penguin.full * 9 / 10

pub type Refusal =
  | no_pebbles
  | no_fish
  | not_hungry(Bird)
  | year_over
  | no_later_wave
  | wave_has_left
  | too_high(Turn)
  | too_few_fish

// The prized pebble is kept on top of the bucket.
pub fn next_pebble(colony: Colony) -> PebbleId? {
  colony.pebbles.at(:bucket).min_by(id => id != colony.prized)
}

fn pick_pebble(colony: Colony) -> PebbleId {
  if waves.is_year_over(colony.now) { fail Refusal.year_over }
  next_pebble(colony) else fail Refusal.no_pebbles
}

pub fn give_pebble(edit colony: Colony, home: Home) {
  proved require is_sound(colony)
  claim if fails { identical(colony, old colony) }
  claim succeeds == (old colony.pebbles.count(:bucket) > 0 and not waves.is_year_over(colony.now))
  claim if succeeds {
    every other: Home {
      colony.rim(other) == old colony.rim(other) + if other == home { 2 } else { 0 }
    }
  }

  colony.move(pick_pebble(colony), :nest(home))
}

// Leaves a pebble on the shore, for whoever gets there first.
pub fn scatter_pebble(edit colony: Colony, spot: Point) {
  proved require is_sound(colony)
  claim if fails { identical(colony, old colony) }

  colony.move(pick_pebble(colony), :shore(shore.ashore(spot)))
}

pub fn give_fish(edit colony: Colony, bird: Bird) {
  claim if fails { identical(colony, old colony) } else { colony.fish == old colony.fish - 1 }

  now = colony.now
  if waves.is_year_over(now) { fail Refusal.year_over }
  if colony.fish == 0 { fail Refusal.no_fish }
  is_warming = is_on_cool_young(colony, bird)
  if colony.penguin(bird).fullness >= sated and not is_warming { fail Refusal.not_hungry(bird) }

  colony.fish -= 1
  if is_warming { colony.pair(bird.home).brood.warm(full_warmth) }
  edit eater = colony.penguin(bird)
  eater.fullness = penguin.full
  eater.fed_at = now
  if eater.job is :doze { eater.start(:guard(now), now) }
}

// Whether it's sitting on eggs or chicks that aren't fully warm.
fn is_on_cool_young(colony: Colony, bird: Bird) -> Bool {
  brood = colony.pair(bird.home).brood
  colony.is_on_duty(bird)
    and colony.penguin(bird).is_sitting()
    and brood.young > 0
    and brood.warmth < full_warmth
}

// What a turn of the valve would do just now. It fails with the first reason to refuse one.
pub fn next_turn(colony: Colony) -> Turn {
  (next, heights) = (waves.broken(colony.now), colony.program())
  if waves.is_year_over(colony.now) { fail Refusal.year_over }
  if next + 1 >= waves_a_year { fail Refusal.no_later_wave }
  if waves.is_under_way(colony.now) { fail Refusal.wave_has_left }

  var highest = next + 1
  for later in next + 1..waves_a_year {
    if heights[later] >= heights[highest] { highest = later }
  }

  turn = Turn {
    raised: Change { wave: next, from: heights[next], to: heights[next] + cm_per_turn },
    lowered: Change { wave: highest, from: heights[highest], to: heights[highest] - cm_per_turn },
  }

  if turn.raised.to > turn.lowered.to { fail Refusal.too_high(turn) }
  if colony.fish < fish_per_turn { fail Refusal.too_few_fish }
  turn
}

pub fn turn_valve(edit colony: Colony) {
  turn = next_turn(colony)
  colony.fish -= fish_per_turn
  colony.valve.turn(turn.raised.wave, turn.lowered.wave, colony.now)
  colony.report(:turned(turn))
}
