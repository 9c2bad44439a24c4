// What the player can do: deliver pebbles and fish, take a toss back, and have the valve turned.
import ./brood { full_warmth, is_fatal }
import ./cast { Bird, Home }
import ./colony { Colony, Pair }
import ./dryness { has_no_surprise }
import ./pebbles { PebbleId, Stay, is_one_move }
import ./penguin
import ./prospects
import ./shore { Point }
import ./soundness { is_sound }
import ./valve { Change, Turn, cm_per_turn, fish_per_turn }
import ./waves { Tick, waves_a_year }

// A penguin that's this full turns its beak up, so that a double click wastes nothing.
const sated = penguin.full * 9 / 10

pub type Refusal =
  | no_pebbles
  | no_fish
  | not_hungry(Bird)
  | year_over
  | no_later_wave
  | wave_has_left
  | too_high(Turn)
  | too_few_fish
  | no_toss
  | too_late
  | picked_up
  | needed(Home)

pub data Toss { pebble: PebbleId, when: Tick }

// The prized pebble is kept on top of the bucket. The rest go in the order that they were dredged
// up, so one that's taken back has its old place.
pub fn next_pebble(colony: Colony) -> PebbleId? {
  colony.pebbles.at(:bucket)
    .min_by(id => (id != colony.prized, colony.pebbles.all[id].surfaced_at(), id))
}

fn pick_pebble(colony: Colony) -> PebbleId {
  if waves.is_year_over(colony.now) { fail Refusal.year_over }
  next_pebble(colony) else fail Refusal.no_pebbles
}

pub fn next_toss(colony: Colony) -> Toss { Toss { pebble: pick_pebble(colony), when: colony.now } }

pub fn give_pebble(edit colony: Colony, home: Home) {
  proved require is_sound(colony)
  claim if fails { identical(colony, old colony) }
  claim succeeds == (old colony.pebbles.count(:bucket) > 0 and not waves.is_year_over(colony.now))
  claim if succeeds {
    every other: Home {
      colony.rim(other) == old colony.rim(other) + if other == home { 2 } else { 0 }
    }
  }

  colony.move(pick_pebble(colony), :nest(home))
}

// Leaves a pebble on the shore, for whoever gets there first.
pub fn scatter_pebble(edit colony: Colony, spot: Point) {
  proved require is_sound(colony)
  claim if fails { identical(colony, old colony) }

  colony.move(pick_pebble(colony), :shore(shore.ashore(spot)))
}

// The pebble that a take-back would return just now. It fails with the first reason to refuse one.
pub fn pebble_to_take_back(colony: Colony, latest: Toss?) -> PebbleId {
  claim if is_sound(colony) {
    succeeds == (latest is some(toss) and can_take_back(colony, toss))
  }

  claim if succeeds { result == latest?.pebble }

  Toss { pebble: id, when } = latest else fail Refusal.no_toss
  (now, pebble) = (colony.now, colony.pebbles.all[id])
  if waves.is_year_over(now)
      or waves.year(now) != waves.year(when)
      or waves.broken(now) != waves.broken(when) {
    fail Refusal.too_late
  }

  if not pebble.is_as_tossed() or pebble.latest().since != when { fail Refusal.picked_up }

  // A nest with no warning has been promised its young.
  if pebble.place() is :nest(home) and prospects.has_none_to_spare(colony, home) {
    fail Refusal.needed(home)
  }

  id
}

// The toss is still the pebble's last move, no wave has crested since, and its year isn't over. Its
// nest, if it has one, already has a warning, or would have none without it.
pub spec fn can_take_back(colony: Colony, toss: Toss) -> Bool {
  history = colony.pebbles.all[toss.pebble].history
  next_crest = toss.when + 1 + (waves.crest_tick - toss.when - 1).floor_mod(waves.cycle_ticks)
  history.size >= 2
    and history[history.size - 2].place is :bucket
    and history[history.size - 1].since == toss.when
    and colony.now < next_crest
    and colony.now < waves.year(toss.when) * waves.year_ticks - 1
    and if history[history.size - 1].place is :nest(home) and colony.next_wave() is some(next) {
      own = colony.pair(home).brood
      prospects.is_warned(colony, home)
        or not is_fatal(own.young, own.warmth, colony.rim(home) - 2, next)
    }
}

// This pebble has just left the bucket, and nothing else has changed.
pub spec fn is_tossed(before: Colony, after: Colony, toss: Toss) -> Bool {
  stay = Stay { place: after.pebbles.all[toss.pebble].place(), since: toss.when }
  identical(after, Colony { ..before, pebbles: after.pebbles })
    and before.pebbles.all[toss.pebble].place() is :bucket
    and toss.when == before.now
    and is_one_move(before.pebbles, after.pebbles, toss.pebble, stay)
}

// This toss could be taken back, its pebble is in the bucket again, and nothing else has changed.
pub spec fn is_taken_back(before: Colony, after: Colony, toss: Toss) -> Bool {
  stay = Stay { place: :bucket, since: before.now }
  identical(after, Colony { ..before, pebbles: after.pebbles })
    and can_take_back(before, toss)
    and is_one_move(before.pebbles, after.pebbles, toss.pebble, stay)
}

pub fn take_back(edit colony: Colony, latest: Toss?) {
  proved require is_sound(colony)
  claim is_sound(colony)
  claim succeeds == (latest is some(toss) and can_take_back(old colony, toss))
  claim if fails { identical(colony, old colony) }
  claim if succeeds and latest is some(toss) {
    is_taken_back(old colony, colony, toss) and every home: Home {
      had_it = (old colony).pebbles.all[toss.pebble].place() == :nest(home)
      colony.rim(home) == old colony.rim(home) - if had_it { 2 } else { 0 }
    }
  }

  // No pebble is lent to a nest for a wave.
  claim if succeeds and latest is some(toss) {
    every tick in toss.when + 1..=colony.now { tick % waves.cycle_ticks != waves.crest_tick }
  }

  // No nest that was promised its young is put in danger.
  claim has_no_surprise(old colony, colony)

  id = pebble_to_take_back(colony, latest)
  colony.pebbles.retrieve(id, colony.now)
  proof pebbles.recount(old colony.pebbles, colony.pebbles, id, Stay {
    place: :bucket,
    since: colony.now,
  })
}

pub fn give_fish(edit colony: Colony, bird: Bird) {
  claim if fails { identical(colony, old colony) } else { colony.fish == old colony.fish - 1 }

  // The sitter's young are fully warm, and nothing else about any pair changes.
  spec was = old colony.penguin(bird)
  spec own = old colony.pair(bird.home)
  spec is_on_young = own.on_duty == bird and was.job is :guard(_) | :doze and own.brood.young > 0
  claim succeeds
    == (not waves.is_year_over(colony.now)
      and old colony.fish > 0
      and (was.fullness < sated or (is_on_young and own.brood.warmth < 100)))
  claim every home: Home {
    (before, after) = (old colony.pair(home), colony.pair(home))
    is_warmed = succeeds and is_on_young and home == bird.home
    identical(after, Pair { ..before, brood: after.brood })
      and after.brood.warmth == (if is_warmed { 100 } else { before.brood.warmth })
      and after.brood.young == before.brood.young
      and after.brood.soaked_at == before.brood.soaked_at
  }

  now = colony.now
  if waves.is_year_over(now) { fail Refusal.year_over }
  if colony.fish == 0 { fail Refusal.no_fish }
  is_warming = is_on_cool_young(colony, bird)
  if colony.penguin(bird).fullness >= sated and not is_warming { fail Refusal.not_hungry(bird) }

  colony.fish -= 1
  if is_warming { colony.pair(bird.home).brood.warm(full_warmth) }
  edit eater = colony.penguin(bird)
  eater.fullness = penguin.full
  eater.fed_at = now
  if eater.job is :doze { eater.start(:guard(now), now) }
}

// Whether it's sitting on eggs or chicks that aren't fully warm.
fn is_on_cool_young(colony: Colony, bird: Bird) -> Bool {
  brood = colony.pair(bird.home).brood
  colony.is_on_duty(bird)
    and colony.penguin(bird).is_sitting()
    and brood.young > 0
    and brood.warmth < full_warmth
}

// What a turn of the valve would do just now. It fails with the first reason to refuse one.
pub fn next_turn(colony: Colony) -> Turn {
  claim succeeds == can_turn(colony)
  claim if succeeds { is_due(colony, result) }

  (next, heights) = (waves.broken(colony.now), colony.heights())
  if waves.is_year_over(colony.now) { fail Refusal.year_over }
  if next + 1 >= waves_a_year { fail Refusal.no_later_wave }
  if waves.is_under_way(colony.now) { fail Refusal.wave_has_left }

  var highest = next + 1
  for later in next + 1..waves_a_year {
    if heights[later] >= heights[highest] { highest = later }
  }

  turn = Turn {
    raised: Change { wave: next, from: heights[next], to: heights[next] + cm_per_turn },
    lowered: Change { wave: highest, from: heights[highest], to: heights[highest] - cm_per_turn },
  }

  if turn.raised.to > turn.lowered.to { fail Refusal.too_high(turn) }
  if colony.fish < fish_per_turn { fail Refusal.too_few_fish }
  turn
}

// There's a later wave at least 4 cm higher than the next, which is over five seconds from its
// crest.
spec fn can_turn(colony: Colony) -> Bool {
  (next, heights) = (waves.broken(colony.now), colony.heights())
  colony.fish >= 2
    and waves.seconds_to_crest(colony.now) > 5
    and any later in next + 1..waves_a_year { heights[later] >= heights[next] + 4 }
}

// It adds 2 cm to the next wave, and takes 2 cm off the highest after that, or the latest of those.
spec fn is_due(colony: Colony, turn: Turn) -> Bool {
  (up, down, heights) = (turn.raised, turn.lowered, colony.heights())
  up.wave == waves.broken(colony.now)
    and up.wave < down.wave
    and (up.from, up.to) == (heights[up.wave], heights[up.wave] + 2)
    and (down.from, down.to) == (heights[down.wave], heights[down.wave] - 2)
    and every other in up.wave + 1..waves_a_year {
      if other > down.wave { heights[other] < down.from } else { heights[other] <= down.from }
    }
}

// The turn that was due has been made, paid for and recorded, and nothing else has changed.
pub spec fn is_turned(before: Colony, after: Colony) -> Bool {
  identical(after, Colony { ..before, fish: after.fish, valve: after.valve, diary: after.diary })
    and can_turn(before)
    and after.fish == before.fish - 2
    and identical(after.valve.turned_at, before.valve.turned_at + [before.now])
    and after.diary.last() is some(news)
    and news.happening is :turned(turn)
    and is_due(before, turn)
    and every i in 0..waves_a_year {
      after.heights()[i]
        == if i == turn.raised.wave {
          turn.raised.to
        } else if i == turn.lowered.wave {
          turn.lowered.to
        } else {
          before.heights()[i]
        }
    }
}

pub fn turn_valve(edit colony: Colony) {
  proved require is_sound(colony)
  claim is_sound(colony)
  claim succeeds == can_turn(old colony)
  claim if fails { identical(colony, old colony) } else { is_turned(old colony, colony) }

  // No fish are spent on making the year's worst wave worse.
  claim every height in colony.heights() {
    any earlier in (old colony).heights() { height <= earlier }
  }

  turn = next_turn(colony)
  colony.fish -= fish_per_turn
  colony.valve.turn(turn.raised.wave, turn.lowered.wave, colony.now)
  colony.report(:turned(turn))
}
