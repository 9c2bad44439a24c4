import json
import ./keeper
import ./pebbles { PebbleId }
import ./penguin { Penguin }
import ./sight { Side }
import ./playing { meddle, play_year, run }
import ./soundness

test "in a year, every penguin has a turn at guarding and at feeding" {
  var colony = Colony(each(1, 2, 3)), guarded = Set<Bird>(), fed = Set<Bird>()
  while not waves.is_year_over(colony.now) {
    tick(edit colony)
    for bird in Bird.all {
      expect colony.is_on_duty(bird) != colony.is_on_duty(bird.partner())
      expect colony.is_on_duty(bird) or not colony.penguin(bird).is_sitting()
      if colony.penguin(bird).is_sitting() { guarded.add(bird) }
      if colony.penguin(bird).is_swimming() { fed.add(bird) }
    }
  }

  expect (guarded.size, fed.size) == (12, 12)
}

test "a year waits at its end, and can't be begun early or twice" {
  var colony = Colony(1)
  begin_year(edit colony)
  run(edit colony, 10_000)
  expect colony.now == 9599
  begin_year(edit colony)
  begin_year(edit colony)
  expect colony.now == 9600 and colony.pairs.all(pair => pair.past_years.size == 1)
}

test "a flooded pair comes back wave-shy, to a low nest and two new eggs" {
  var colony = Colony(1)
  play_year(edit colony, is_tended: false)
  soakings = colony.pair(:splash_zone).this_year.soakings
  begin_year(edit colony)
  expect soakings >= 2 and colony.pair(:splash_zone).past_years[0].soakings == soakings
  expect colony.outlook(:splash_zone) == :wave_shy
  expect colony.young() == 12 and Home.all.all(home => colony.pebbles.count(:nest(home)) <= 5)
}

test "three untended years of seed 1 raise the chicks, and leave the rims, that they always have" {
  var colony = Colony(1), raised = List<List<Int>>()
  for _ in 0..3 {
    begin_year(edit colony)
    play_year(edit colony, is_tended: false)
    raised.push(colony.pairs.map(pair => Int(pair.brood.young)))
  }

  expect raised == [[2, 0, 2, 0, 1, 0], [2, 0, 2, 0, 0, 2], [0, 0, 2, 0, 1, 0]]
  expect Home.all.map(home => colony.rim(home)) == [34, 28, 46, 26, 35, 38]
}

test "only a fed parent warms a chilled nest" {
  var colony = Colony(1)
  for edit pair in colony.pairs { _ = pair.brood.meet_wave(20, 20, 0) }
  colony.penguin(:mabel).fullness = 0
  run(edit colony, 3 * second)
  expect colony.pairs.map(pair => pair.brood.warmth) == [45, 51, 51, 51, 51, 51]
  expect colony.penguin(:mabel).job == :doze
}

test "through years of play, histories only grow and a beak holds one pebble at most" {
  var colony = Colony(each(4, 5))
  for _ in 0..3 * waves.year_ticks / second {
    before = copy colony
    begin_year(edit colony)
    playing.tend(edit colony)
    run(edit colony, second)
    expect colony.carries_on(before) and not before.carries_on(colony)
    for id, pebble in before.pebbles.all {
      expect colony.pebbles.all[id].history[..pebble.history.size] == pebble.history
    }

    for bird in Bird.all {
      load = if colony.penguin(bird).job is :carry | :flee { 1 } else { 0 }
      expect colony.pebbles.count(:beak(bird)) == load
    }
  }
}

test "whatever the keeper does, nobody gets stuck, and the colony can be saved" {
  seed = each(0..8)
  var colony = Colony(seed), rng = random.new(seed)
  for _ in 0..4 * waves.year_ticks {
    begin_year(edit colony)
    meddle(edit colony, edit rng)
    tick(edit colony)
    expect colony.pairs.all(pair => colony.now - pair.shift_since < 90 * second)
    if colony.now % 7 == 0 { expect soundness.can_resume(colony) }
    if colony.now % 5000 == 0 { expect json.decode<Colony>(json.encode(colony)) == colony }
  }
}

test "in real play, nests are soaked only by the forecast wave, and never while their rim is above it" {
  var colony = Colony(each(0..4))
  for _ in 0..3 * waves.year_ticks {
    begin_year(edit colony)
    playing.tend(edit colony)
    forecast = colony.next_wave()
    tick(edit colony)
    for home in Home.all {
      is_soaked = colony.pair(home).brood.soaked_at == colony.now
      if not is_soaked and waves.phase(colony.now) != waves.crest_tick { continue }
      wave = forecast else panic("every wave is forecast")
      expect waves.phase(colony.now) == waves.crest_tick and is_soaked == (colony.rim(home) <= wave)
    }
  }
}

test "in real play, no thief starts to tug while a guard is facing it, and none steals without tugging" {
  var colony = Colony(each(0..4)), thefts = 0
  while not waves.is_year_over(colony.now) {
    before = copy colony.penguins
    tick(edit colony)
    for bird in Bird.all {
      (was, now) = (before[Int(bird)], colony.penguin(bird))
      if now.job is :tug(plot) and was.job != now.job {
        guard = colony.pair(plot.home).on_duty
        expect not (is_staring(before[Int(guard)], plot.side)
          and is_staring(colony.penguin(guard), plot.side))
      }

      if now.job == :flee and was.job != :flee {
        expect was.job is :tug(_) and colony.now - was.job_since == second
        thefts += 1
      }
    }
  }

  expect thefts > 10 and thefts == colony.pairs.sum(pair => pair.this_year.robbed)
}

fn is_staring(guard: Penguin, side: Side) -> Bool {
  guard.job is :guard(_) and guard.gaze.facing == side
}

// The thefts that the pebbles' histories show for this tick.
fn thefts_just_now(colony: Colony) -> List<(PebbleId, Home, Bird)> {
  Bird.all.filter_map(thief => {
    id = try colony.carried(thief)
    [.., from, to] = colony.pebbles.all[id].history else return none
    if from.place is :nest(home) and to.since == colony.now {
      some((id, home, thief))
    } else {
      none
    }
  })
}

test "in real play, the grudges are for just those thefts that their holders saw" {
  var colony = Colony(each(0..4)), seen = 0, unseen = 0
  while not waves.is_year_over(colony.now) {
    before = copy colony.penguins
    tick(edit colony)
    thefts = thefts_just_now(colony)
    for bird in Bird.all {
      (was, now) = (before[Int(bird)], colony.penguin(bird))
      expect now.mind.grudges[..was.mind.grudges.size] == was.mind.grudges
      gained = now.mind.grudges[was.mind.grudges.size..].map(
        grudge => (grudge.theft.pebble, grudge.theft.home, grudge.theft.thief)
      )
      suffered = thefts.filter(((_, home, _)) => home == bird.home)
      expect gained.all(theft => suffered.has(theft))
      for theft in suffered {
        // An owner's own turn may come before the thief's or after it.
        spot = colony.penguin(theft.2).gaze.at
        if was.gaze.sees(spot) != now.gaze.sees(spot) { continue }
        expect gained.has(theft) == now.gaze.sees(spot)
        if gained.has(theft) { seen += 1 } else { unseen += 1 }
      }
    }
  }

  expect seen > 0 and unseen > 0
}

test "in real play, pebbles come to the top of a pile, and only the prize leaves from under others" {
  seed = each(0..3)
  var colony = Colony(seed), rng = random.new(seed)
  for _ in 0..waves.year_ticks + waves.cycle_ticks {
    // The keeper sometimes tosses a few at once, most often just as a penguin has brought one.
    for home in Home.all {
      top = colony.pebbles.at(:nest(home)).last() else continue
      odds = if colony.pebbles.all[top].latest().since == colony.now { 0.2 } else { 0.0001 }
      if not rng.chance(odds) { continue }
      for _ in 0..2 {
        bucket = colony.pebbles.at(:bucket)
        if bucket.is_empty() or waves.is_year_over(colony.now) { break }
        colony.prized = bucket[rng.below(bucket.size)]
        expect_stacking(edit colony, (edit it) => keeper.give_pebble(edit it, home))
      }
    }

    if waves.is_year_over(colony.now) { expect_stacking(edit colony, begin_year) }
    expect_stacking(edit colony, tick)
  }
}

fn expect_stacking<E>(edit colony: Colony, step: fn(edit Colony) fails E) {
  piles = Home.all.map(home => colony.pebbles.at(:nest(home)))
  step(edit colony)
  for home in Home.all {
    (was, now) = (piles[Int(home)], colony.pebbles.at(:nest(home)))
    stayed = was.filter(id => now.has(id))
    expect now.starts_with(stayed)
    is_prize_stolen = colony.pebbles.all[colony.prized].place() is :beak(_)
    expect was.filter(id => not (is_prize_stolen and id == colony.prized)).starts_with(stayed)
  }
}
