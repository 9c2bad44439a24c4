import json
import random
import ./brood { Brood }
import ./playing { meddle, play_year }
import ./seasons

test "in real play, a year ends with each brood soaked or dry as the diary says" {
  var colony = Colony(each(0..4))
  for _ in 0..3 {
    seasons.begin_year(edit colony)
    play_year(edit colony, is_tended: true)
    last = colony.diary.last_where(news => news.happening is :wave(_, _))
    some(:wave(_, soaked)) = last?.happening else panic("the last wave is in the diary")
    for home in Home.all.filter(home => colony.pair(home).brood.young > 0) {
      expect prospect(colony, home) == if soaked.has(home) { :soaked } else { :dry }
    }
  }
}

// The next wave is 28 cm, and the Splash Zone is as high and as warm as this.
fn awaiting_28_cm(rim: Int, warmth: Int, young: Int = 2) -> Colony {
  var colony = Colony { ..Colony(1), now: 1200 }
  for id in 0..(rim - 22) / 2 { colony.move(id, :nest(:splash_zone)) }
  colony.pair(:splash_zone).brood = json.decode<Brood>("\{\"young\":{young},\"warmth\":{warmth}}")
  colony
}

test "a warning gives the fewest pebbles that would prevent the loss, and whether warmth would" {
  expect warning(awaiting_28_cm(26, 72), :splash_zone) is none
  expect warning(awaiting_28_cm(26, 71), :splash_zone)
    == Warning { pebbles: 1, is_warmth_enough: true }
  expect warning(awaiting_28_cm(22, 13), :splash_zone)
    == Warning { pebbles: 4, is_warmth_enough: false }
}

test "an empty nest has no warning, and nor has any nest after the year's last crest" {
  expect warning(awaiting_28_cm(22, 13, young: 0), :splash_zone) is none
  var colony = awaiting_28_cm(22, 13)
  colony.now = each(9359, 9360, 9599)
  expect Home.all.count(home => warning(colony, home) is not none)
    == if colony.now < 9360 { 5 } else { 0 }
}

test "in real play, the nests that lose young are the ones with warnings, bar last-minute changes" {
  seed = each(0..4)
  var colony = Colony(seed), rng = random.new(seed), losses = 0
  for _ in 0..3 * year_ticks {
    seasons.begin_year(edit colony)
    meddle(edit colony, edit rng)
    if waves.phase(colony.now) != crest_tick - 1 {
      seasons.tick(edit colony)
      continue
    }

    before = copy colony
    seasons.tick(edit colony)
    for home in Home.all {
      (was, now) = (before.pair(home), colony.pair(home))
      short = warning(before, home)?.pebbles else 0
      if now.brood.young < was.brood.young {
        expect short > 0 or now.this_year.robbed > was.this_year.robbed
        losses += 1
      } else {
        // The crest's own tick can bring a pebble, or a little warmth.
        expect short <= 1
      }
    }
  }

  expect losses > 0
}
