// Feeding a penguin.
part of keeper

// A penguin that's this full turns its beak up, so that a double click wastes nothing.
const sated = penguin.full * 9 / 10

pub fn give_fish(edit colony: Colony, bird: Bird) {
  claim if fails { identical(colony, old colony) } else { colony.fish == old colony.fish - 1 }

  // The sitter's young are fully warm, and nothing else about any pair changes.
  spec was = old colony.penguin(bird)
  spec own = old colony.pair(bird.home)
  spec is_on_young = own.on_duty == bird and was.job is :guard(_) | :doze and own.brood.young > 0
  claim succeeds
    == (not waves.is_year_over(colony.now)
      and old colony.fish > 0
      and (was.fullness < sated or (is_on_young and own.brood.warmth < 100)))
  claim every home: Home {
    (before, after) = (old colony.pair(home), colony.pair(home))
    is_warmed = succeeds and is_on_young and home == bird.home
    identical(after, Pair { ..before, brood: after.brood })
      and after.brood.warmth == (if is_warmed { 100 } else { before.brood.warmth })
      and after.brood.young == before.brood.young
      and after.brood.soaked_at == before.brood.soaked_at
  }

  now = colony.now
  if waves.is_year_over(now) { fail Refusal.year_over }
  if colony.fish == 0 { fail Refusal.no_fish }
  is_warming = is_on_cool_young(colony, bird)
  if colony.penguin(bird).fullness >= sated and not is_warming { fail Refusal.not_hungry(bird) }

  colony.fish -= 1
  if is_warming { colony.pair(bird.home).brood.warm(full_warmth) }
  edit eater = colony.penguin(bird)
  eater.fullness = penguin.full
  eater.fed_at = now
  if eater.job is :doze { eater.start(:guard(now), now) }
}

// Whether it's sitting on eggs or chicks that aren't fully warm.
fn is_on_cool_young(colony: Colony, bird: Bird) -> Bool {
  brood = colony.pair(bird.home).brood
  colony.is_on_duty(bird)
    and colony.penguin(bird).is_sitting()
    and brood.young > 0
    and brood.warmth < full_warmth
}
