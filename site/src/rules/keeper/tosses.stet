// Tossing a pebble from the bucket, to a nest or the shore.
part of keeper

pub data Toss { pebble: PebbleId, when: Tick }

pub fn give_pebble(edit colony: Colony, home: Home) {
  proved require is_sound(colony)
  claim if fails { identical(colony, old colony) }
  claim succeeds == (old colony.pebbles.count(:bucket) > 0 and not waves.is_year_over(colony.now))
  claim if succeeds {
    every other: Home {
      colony.rim(other) == old colony.rim(other) + if other == home { 2 } else { 0 }
    }
  }

  colony.move(pick_pebble(colony), :nest(home))
}

// Leaves a pebble on the shore, for whoever gets there first.
pub fn scatter_pebble(edit colony: Colony, spot: Point) {
  proved require is_sound(colony)
  claim if fails { identical(colony, old colony) }

  colony.move(pick_pebble(colony), :shore(shore.ashore(spot)))
}

pub fn next_toss(colony: Colony) -> Toss { Toss { pebble: pick_pebble(colony), when: colony.now } }

fn pick_pebble(colony: Colony) -> PebbleId {
  if waves.is_year_over(colony.now) { fail Refusal.year_over }
  next_pebble(colony) else fail Refusal.no_pebbles
}

// The prized pebble is kept on top of the bucket. The rest go in the order that they were dredged
// up, so one that's taken back has its old place.
pub fn next_pebble(colony: Colony) -> PebbleId? {
  colony.pebbles.at(:bucket)
    .min_by(id => (id != colony.prized, colony.pebbles.all[id].surfaced_at(), id))
}

// The rest is only for claims.

// This pebble has just left the bucket, and nothing else has changed.
pub spec fn is_tossed(before: Colony, after: Colony, toss: Toss) -> Bool {
  stay = Stay { place: after.pebbles.all[toss.pebble].place(), since: toss.when }
  identical(after, Colony { ..before, pebbles: after.pebbles })
    and before.pebbles.all[toss.pebble].place() is :bucket
    and toss.when == before.now
    and is_one_move(before.pebbles, after.pebbles, toss.pebble, stay)
}
