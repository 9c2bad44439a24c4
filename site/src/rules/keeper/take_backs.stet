// Taking the latest toss back.
part of keeper

pub fn take_back(edit colony: Colony, latest: Toss?) {
  proved require is_sound(colony)
  claim is_sound(colony)
  claim succeeds == (latest is some(toss) and can_take_back(old colony, toss))
  claim if fails { identical(colony, old colony) }
  claim if succeeds and latest is some(toss) {
    is_taken_back(old colony, colony, toss) and every home: Home {
      had_it = (old colony).pebbles.all[toss.pebble].place() == :nest(home)
      colony.rim(home) == old colony.rim(home) - if had_it { 2 } else { 0 }
    }
  }

  // No pebble is lent to a nest for a wave.
  claim if succeeds and latest is some(toss) {
    every tick in toss.when + 1..=colony.now { tick % waves.cycle_ticks != waves.crest_tick }
  }

  // No nest that was promised its young is put in danger.
  claim has_no_surprise(old colony, colony)

  id = pebble_to_take_back(colony, latest)
  colony.pebbles.retrieve(id, colony.now)
  proof pebbles.recount(old colony.pebbles, colony.pebbles, id, Stay {
    place: :bucket,
    since: colony.now,
  })
}

// The pebble that a take-back would return just now. It fails with the first reason to refuse one.
pub fn pebble_to_take_back(colony: Colony, latest: Toss?) -> PebbleId {
  claim if is_sound(colony) {
    succeeds == (latest is some(toss) and can_take_back(colony, toss))
  }

  claim if succeeds { result == latest?.pebble }

  Toss { pebble: id, when } = latest else fail Refusal.no_toss
  (now, pebble) = (colony.now, colony.pebbles.all[id])
  if waves.is_year_over(now)
      or waves.year(now) != waves.year(when)
      or waves.broken(now) != waves.broken(when) {
    fail Refusal.too_late
  }

  if not pebble.is_as_tossed() or pebble.latest().since != when { fail Refusal.picked_up }

  // A nest with no warning has been promised its young.
  if pebble.place() is :nest(home) and prospects.has_none_to_spare(colony, home) {
    fail Refusal.needed(home)
  }

  id
}

// The rest is only for claims.

// The toss is still the pebble's last move, no wave has crested since, and its year isn't over. Its
// nest, if it has one, already has a warning, or would have none without it.
pub spec fn can_take_back(colony: Colony, toss: Toss) -> Bool {
  history = colony.pebbles.all[toss.pebble].history
  next_crest = toss.when + 1 + (waves.crest_tick - toss.when - 1).floor_mod(waves.cycle_ticks)
  history.size >= 2
    and history[history.size - 2].place is :bucket
    and history[history.size - 1].since == toss.when
    and colony.now < next_crest
    and colony.now < waves.year(toss.when) * waves.year_ticks - 1
    and if history[history.size - 1].place is :nest(home) and colony.next_wave() is some(next) {
      own = colony.pair(home).brood
      prospects.is_warned(colony, home)
        or not is_fatal(own.young, own.warmth, colony.rim(home) - 2, next)
    }
}

// This toss could be taken back, its pebble is in the bucket again, and nothing else has changed.
pub spec fn is_taken_back(before: Colony, after: Colony, toss: Toss) -> Bool {
  stay = Stay { place: :bucket, since: before.now }
  identical(after, Colony { ..before, pebbles: after.pebbles })
    and can_take_back(before, toss)
    and is_one_move(before.pebbles, after.pebbles, toss.pebble, stay)
}
