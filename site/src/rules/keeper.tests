import random
import ./playing { run }
import ./seasons
import ./surf

test "a new colony has five pebbles to a nest, ten on the shore and ten in the bucket" (seed: Int) {
  colony = Colony(seed)
  expect Home.all.map(home => colony.rim(home)) == [34, 24, 40, 22, 37, 28]
  expect (colony.pebbles.loose().size, colony.pebbles.count(:bucket)) == (10, 10)
  expect colony.penguins.all(bird => bird.mind.unwatched is none and bird.mind.grudges.is_empty())
}

test "the prized pebble is thrown first, and the bucket runs out" {
  var colony = Colony(1)
  colony.prized = 6
  give_pebble(edit colony, :splash_zone)
  expect colony.pebbles.all[6].place() == :nest(:splash_zone)
  for _ in 0..9 { give_pebble(edit colony, :splash_zone) }
  expect colony.rim(:splash_zone) == 42
  expect give_pebble(edit colony, :splash_zone) fails Refusal.no_pebbles
}

test "a pebble that's thrown too far lands where a penguin can reach it" {
  var colony = Colony(1)
  scatter_pebble(edit colony, Point(1199.0, 759.0))
  expect colony.pebbles.all[0].place() == :shore(Point(1170.0, 735.0))
}

test "a fish wakes a dozing guard, who won't take a second" {
  var colony = Colony(1)
  colony.penguin(:pip).fullness = 0
  colony.penguin(:pip).start(:doze, 0)
  give_fish(edit colony, :pip)
  expect colony.penguin(:pip).gaze.is_open
  expect give_fish(edit colony, :pip) fails Refusal.not_hungry(:pip)
  expect colony.fish == 5
}

// The Lifebuoy has been soaked, and Bobbin is sitting on it.
fn chilled_colony() -> Colony {
  var colony = Colony(1), rng = random.new(1)
  surf.break_wave(edit colony, 28, edit rng)
  colony
}

test "a fish for the sitter warms its young, however full it is, and the soaking still counts" {
  var colony = chilled_colony()
  colony.start(:bobbin, each(penguin.Job.guard(0), penguin.Job.doze))
  colony.penguin(:bobbin).fullness = each(0, penguin.full)
  colony.penguin(:wren).fullness = 0
  give_fish(edit colony, :wren)
  expect colony.pair(:lifebuoy).brood.warmth == 45
  expect give_fish(edit colony, :wren) fails Refusal.not_hungry(:wren)
  give_fish(edit colony, :bobbin)
  expect colony.pairs.map(pair => pair.brood.warmth) == [100, 13, 100, 50, 100, 100]
  expect colony.pair(:lifebuoy).this_year.soakings == 1
  expect give_fish(edit colony, :bobbin) fails Refusal.not_hungry(:bobbin)
  expect colony.fish == 4
}

test "a fish brings back no lost egg" {
  var colony = chilled_colony()
  give_fish(edit colony, :squid)
  expect (colony.pair(:splash_zone).brood.young, colony.pair(:splash_zone).brood.warmth) == (1, 100)
}

test "a guard that's off its nest, or on an empty one, is fed as any other penguin is" {
  var colony = chilled_colony()
  colony.start(:pip, :chase(:otto))
  _ = colony.pair(:splash_zone).brood.meet_wave(20, 40, 0)
  bird = each(Bird.pip, Bird.squid)
  brood = colony.pair(bird.home).brood
  colony.penguin(bird).fullness = 0
  give_fish(edit colony, bird)
  expect give_fish(edit colony, bird) fails Refusal.not_hungry(_)
  expect colony.pair(bird.home).brood == brood
}

fn bury_prize(edit colony: Colony) {
  colony.prized = 9
  for _ in 0..3 { give_pebble(edit colony, :splash_zone) }
}

test "the backwash takes the last pebble of a pause, and not the prize under it" {
  var colony = Colony(11)
  run(edit colony, 3359)
  bury_prize(edit colony)
  expect colony.pebbles.at(:nest(:splash_zone)) == [25, 26, 27, 28, 44, 51, 9, 0, 1]
  expect colony.rim(:splash_zone) == 30 and colony.next_wave() == 31
  run(edit colony, 1)
  expect colony.pebbles.all[1].place() is :shore(_) and colony.has_prize(:splash_zone)
}

test "pebbles that are tossed before the first Play lie on the nest's first five" {
  var colony = Colony(11)
  bury_prize(edit colony)
  expect colony.pebbles.at(:nest(:splash_zone)) == [25, 26, 27, 28, 29, 9, 0, 1]
}

test "of three pebbles from one pause, winter keeps the one that was tossed first" {
  var colony = Colony(11)
  colony.move(29, :pool)
  for id in 2..9 { colony.move(id, :nest(:turnstile)) }
  colony.now = waves.year_ticks - 2
  bury_prize(edit colony)
  run(edit colony, 1)
  seasons.begin_year(edit colony)
  expect colony.pebbles.at(:nest(:splash_zone)) == [25, 26, 27, 28, 9]
  expect colony.pebbles.all[0].place() is :pool and colony.pebbles.all[1].place() is :pool
}

test "a colony doesn't carry on one where the same pebbles were tossed in another order" {
  var mine = Colony(11), theirs = Colony(11)
  theirs.prized = 1
  for _ in 0..2 {
    give_pebble(edit mine, :splash_zone)
    give_pebble(edit theirs, :splash_zone)
  }

  expect mine.carries_on(mine) and not mine.carries_on(theirs)
}
