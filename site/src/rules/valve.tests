import random
import ./colony { Colony }
import ./keeper { Refusal, turn_valve }
import ./moments
import ./playing { run }
import ./seasons

// Its first year's plan is 22, 28, 33, 24, 36, 32, 37 and 44 cm.
fn colony_at(now: Tick) -> Colony { Colony { ..Colony(1), now } }

// Turns the valve, or gives the reason why not.
fn refusal(edit colony: Colony) -> Refusal? {
  before = copy colony
  turn_valve(edit colony) catch reason {
    expect colony == before
    return reason
  }

  none
}

test "three turns take 6 cm off the last wave, and use up the fish" {
  var colony = colony_at(0)
  for _ in 0..3 { turn_valve(edit colony) }
  expect colony.heights() == [28, 28, 33, 24, 36, 32, 37, 38] and colony.fish == 0
  expect refusal(edit colony) == :too_few_fish
  colony.fish = 1
  expect refusal(edit colony) == :too_few_fish
}

test "a wave can't be raised between leaving the machine and its crest" {
  var colony = colony_at(659)
  turn_valve(edit colony)
  for ticks in [1, 299] {
    run(edit colony, ticks)
    expect refusal(edit colony) == :wave_has_left and colony.fish == 4
  }

  run(edit colony, 1)
  turn_valve(edit colony)
  expect colony.now == 960 and colony.heights() == [24, 30, 33, 24, 36, 32, 37, 40]
}

test "the next wave can't overtake the one that's lowered, and each year has its own plan" {
  var colony = colony_at(moments.awaiting_fifth_wave)
  for _ in 0..2 { turn_valve(edit colony) }
  expect colony.heights() == [22, 28, 33, 24, 40, 32, 37, 40]
  some(:too_high(turn)) = refusal(edit colony) else panic("a third turn is refused")
  expect (turn.raised.to, turn.lowered.to, colony.fish) == (42, 38, 2)

  // Wave 7 has crested, wave 8 is on its way, and wave 8 has crested.
  for now in [8160, 9060, 9360] {
    run(edit colony, now - colony.now)
    colony.fish = each(0, 6)
    expect refusal(edit colony) == :no_later_wave
  }

  run(edit colony, moments.year_end - colony.now)
  expect refusal(edit colony) == :year_over
  seasons.begin_year(edit colony)
  expect colony.heights() == [23, 27, 34, 27, 36, 33, 40, 45]
}

test "of several reasons to refuse a turn, the first is given" {
  var colony = colony_at(moments.awaiting_fifth_wave)
  for _ in 0..2 { turn_valve(edit colony) }
  colony.fish = 0
  expect refusal(edit colony) is some(:too_high(_))
  colony.now = moments.awaiting_fifth_wave + waves.launch_tick
  expect refusal(edit colony) == :wave_has_left
}

test "of two waves that are equally high, the later is lowered" {
  var colony = colony_at(5 * waves.year_ticks)
  expect colony.heights() == [25, 31, 37, 30, 43, 40, 49, 55]
  for _ in 0..3 { turn_valve(edit colony) }
  expect colony.heights() == [31, 31, 37, 30, 43, 40, 49, 49]
  run(edit colony, waves.crest_tick)
  turn_valve(edit colony)
  expect colony.heights() == [31, 33, 37, 30, 43, 40, 49, 47]
  run(edit colony, waves.cycle_ticks)
  turn_valve(edit colony)
  expect colony.heights() == [31, 33, 39, 30, 43, 40, 47, 47] and colony.fish == 2
}

test "a colony doesn't carry on one whose turn it has missed, however far it has played" {
  var turned = colony_at(0), missed = colony_at(0)
  turn_valve(edit turned)
  run(edit missed, each(0, 1, waves.year_ticks))
  seasons.begin_year(edit missed)
  expect missed.carries_on(colony_at(0)) and not missed.carries_on(turned)
  turn_valve(edit missed)
  expect missed.carries_on(turned) == (missed.now == 0)
}

test "in real play, turns only move water, and a wave breaks as high as it left the machine" {
  seed = each(0..4)
  var colony = Colony(seed), rng = random.new(seed), launched = List<Int>()
  for _ in 0..3 * waves.year_ticks {
    seasons.begin_year(edit colony)
    if rng.chance(0.01) { _ = refusal(edit colony) }
    seasons.tick(edit colony)
    if colony.now % 9600 < 660 { launched.clear() }
    if colony.now % 1200 == 660 {
      launched.push(colony.next_wave() else panic("it's forecast"))
    }

    expect colony.heights().starts_with(launched)
    expect colony.heights().sum() == waves.plan(seed, waves.year(colony.now)).sum()
    if colony.now % 1200 == 960 {
      latest = colony.diary.last_where(news => news.happening is :wave(_, _))
      expect latest?.happening is some(:wave(height, _)) and launched.last() == height
    }
  }

  expect colony.valve.turned_at.size > 15
}
