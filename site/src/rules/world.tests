import random
import ./colonies { sleeping_colony }
import ./keeper { Refusal }
import ./moments
import ./penguin
import ./prospects
import ./waves { second }

fn sleeping_world(now: Size) -> World { resumed(sleeping_colony(now: now)) }

fn resumed(take colony: Colony) -> World { World.resume(colony) else panic("its parts agree") }

// Tries a take-back, and checks that it's refused for this reason and changes nothing.
fn expect_refusal(edit world: World, reason: Refusal) {
  before = copy world
  expect world.take_back() fails Refusal(found) and found == reason
  expect world == before
}

test "only the latest toss is taken back, and only once" {
  var world = sleeping_world(moments.awaiting_fifth_wave)
  expect_refusal(edit world, :no_toss)
  world.toss_pebble(:nest(:gift_shop))
  world.toss_pebble(:ground(Point(700.0, 720.0)))
  world.take_back()
  expect world.colony.pebbles.all[..2].map(pebble => pebble.place()) == [:nest(:gift_shop), :bucket]
  expect_refusal(edit world, :no_toss)
}

test "a pebble that's taken back has its old place in the bucket, even if it was thrown as the prize" {
  var world = sleeping_world(moments.awaiting_fifth_wave)
  for prize in [50, 6] {
    world.prize(prize)
    world.toss_pebble(:nest(:gift_shop))
    world.take_back()
  }

  world.prize(50)
  for _ in 0..10 { world.toss_pebble(:nest(:gift_shop)) }
  expect world.colony.pebbles.at(:nest(:gift_shop))[5..] == [0, 1, 2, 3, 4, 5, 6, 7, 8, 9]
}

test "a toss can be taken back until the next crest or the year's end, and not a year later" {
  (tossed, last_chance) = each((4800, 5759), (5759, 5759), (5760, 6959), (9360, 9598))
  var world = sleeping_world(tossed)
  world.toss_pebble(:nest(:gift_shop))
  while world.colony.now < last_chance { world.tick() }
  var in_time = copy world
  in_time.take_back()
  expect in_time.colony.rim(:gift_shop) == 40

  while world.colony.now < tossed + waves.year_ticks {
    world.begin_year()
    world.tick()
    expect world.take_back() fails Refusal.too_late
  }
}

test "a pebble can't be lent to a nest for one wave" {
  (now, rim, bucket) = each((5759, 40, 10), (5760, 42, 12))
  var world = sleeping_world(moments.awaiting_fifth_wave)
  world.toss_pebble(:nest(:gift_shop))
  while world.colony.now < now { world.tick() }
  if now == 5759 { world.take_back() } else { expect_refusal(edit world, :too_late) }
  expect (world.colony.rim(:gift_shop), world.colony.pebbles.count(:bucket)) == (rim, bucket)
}

test "a take-back that would give a nest a warning is refused, until the nest can spare the pebble" {
  var colony = sleeping_colony(now: 1200)
  _ = colony.pair(:lifebuoy).brood.meet_wave(28, 28, moments.first_crest)
  var world = resumed(colony)
  expect prospects.warning(world.colony, :lifebuoy)?.pebbles == 1
  world.toss_pebble(:nest(:lifebuoy))
  expect_refusal(edit world, :needed(:lifebuoy))
  world.give_fish(:bobbin)
  world.take_back()
  expect world.colony.rim(:lifebuoy) == 28 and prospects.warning(world.colony, :lifebuoy) is none
}

test "a pebble that a penguin has got to can't be taken back, in its beak or in its nest" {
  var colony = sleeping_colony(now: moments.awaiting_fifth_wave)
  is_on_shore = each(true, false)
  if is_on_shore {
    colony.start(:bea, :fetch(0))
  } else {
    colony.penguin(:bea).gaze.at = Home.gift_shop.center().plus(90.0, 10.0)
    colony.start(:bea, :loiter(penguin.Plot { home: :gift_shop, side: :right }))
  }

  var world = resumed(colony)
  if is_on_shore {
    world.toss_pebble(:ground(Point(700.0, 720.0)))
  } else {
    world.toss_pebble(:nest(:gift_shop))
  }

  for place in [pebbles.Place.beak(:bea), :nest(:splash_zone)] {
    while world.colony.pebbles.all[0].place() != place and world.colony.now < 5759 { world.tick() }
    expect world.colony.pebbles.all[0].place() == place
    expect_refusal(edit world, :picked_up)
  }
}

test "a penguin that's on its way to a pebble finds another job, if that's taken back" {
  var colony = sleeping_colony(now: moments.awaiting_fifth_wave)
  colony.start(:bea, :fetch(0))
  var world = resumed(colony)
  world.toss_pebble(:ground(Point(700.0, 720.0)))
  for _ in 0..second { world.tick() }
  expect world.colony.penguin(:bea).job == :fetch(0)
  world.take_back()
  world.tick()
  expect world.colony.penguin(:bea).job is :feed(_) and world.colony.pebbles.count(:bucket) == 10
}

test "a penguin keeps after a pebble that's taken back and tossed again, but only in one pause" {
  var colony = sleeping_colony(now: moments.awaiting_fifth_wave)
  colony.start(:bea, :fetch(0))
  var world = resumed(colony)
  world.toss_pebble(:ground(Point(700.0, 720.0)))
  for _ in 0..second { world.tick() }
  world.take_back()
  is_one_pause = each(true, false)
  if not is_one_pause { world.tick() }
  world.toss_pebble(:ground(Point(600.0, 720.0)))
  for _ in 0..700 { world.tick() }

  places = world.colony.pebbles.all[0].history.map(stay => stay.place)
  tossed_again = pebbles.Place.shore(Point(600.0, 720.0))
  if is_one_pause {
    expect places[4..] == [tossed_again, :beak(:bea), :nest(:splash_zone)]
  } else {
    expect places[4..] == [tossed_again]
  }
}

test "in real play, a take-back undoes just the toss that was seen, whenever the rules allow it" {
  seed = each(0..4)
  var world = World(seed), rng = random.new(seed), taken = 0, refused = 0

  // The pebble that was seen to leave the bucket, until it moves, a wave crests or the year ends.
  var open: PebbleId? = none
  for _ in 0..2 * waves.year_ticks / 20 {
    before = copy world.colony
    if rng.chance(0.05) and not before.pebbles.at(:bucket).is_empty() {
      home = Home.all[rng.below(6)]
      spot = home.center().plus(100.0, 0.0)
      world.toss_pebble(if rng.chance(0.7) { :nest(home) } else { :ground(spot) })
      open = before.pebbles.at(:bucket).first_where(id => has_moved(before, world.colony, id))
    } else if rng.chance(0.05) {
      allowed = if open is some(id) and not brings_warning(before, id) { open } else { none }
      world.take_back() catch _ {}
      if allowed is some(id) {
        expect world.colony == with_pebble_back(before, id)
        open = none
        taken += 1
      } else {
        expect world.colony == before
        refused += 1
      }
    }

    tossed = copy world.colony
    for _ in 0..20 {
      world.tick()
      now = world.colony.now
      if now % 1200 == 960 or now % 9600 == 9599 { open = none }
      world.begin_year()
    }

    if open is some(id) and has_moved(tossed, world.colony, id) { open = none }
  }

  expect taken > 5 and refused > 5 and soundness.can_resume(world.colony)
}

fn has_moved(before: Colony, after: Colony, id: PebbleId) -> Bool {
  after.pebbles.all[id] != before.pebbles.all[id]
}

fn with_pebble_back(take colony: Colony, id: PebbleId) -> Colony {
  colony.pebbles.retrieve(id, colony.now)
  colony
}

fn brings_warning(colony: Colony, id: PebbleId) -> Bool {
  after = with_pebble_back(colony, id)
  Home.all.any(
    home => prospects.warning(colony, home) is none and prospects.warning(after, home) is not none
  )
}
