// README.md's example of a first wave.
import test_tabs { css, open_tab, wait }
import ./picture { click_at, next_frame }
import ./reading { card_and_label, green }
import ./rules/cast { Home }
import ./rules/colony { Colony }
import ./rules/keeper
import ./rules/moments
import ./rules/playing

const tosses = [(Home.splash_zone, 5), (Home.front_seat, 4), (Home.lifebuoy, 1)]

// The page gives a new colony one of these seeds.
type Seed = Int where 0 <= it < 1_000_000

test "README.md's first wave leaves every nest dry, in any new colony" (seed: Seed) {
  var colony = Colony(seed)
  expect colony.next_wave() is some(22..=24)
  for (home, count) in tosses {
    for _ in 0..count { keeper.give_pebble(edit colony, home) }
  }

  playing.run(edit colony, moments.first_crest)
  expect colony.pairs.all(pair => pair.brood.soaked_at is none)
  expect colony.pebbles.count(:bucket) == 3
}

test "the page shows README.md's first wave as it's told there" with test_tabs {
  set_time_limit(120s)
  tab = open_tab("/")
  tab.set_frame_rate(4)
  next_frame()
  expect tab.texts(css("#pebbles")) == ["10"]
  expect card_and_label(tab, :splash_zone).0.starts_with("22 cm · needs")
  for (home, count) in tosses {
    for _ in 0..count { click_at(tab, home.center()) }
  }

  expect tosses.map(((home, _)) => card_and_label(tab, home).0)
    == ["32 cm · safe", "32 cm · safe", "30 cm · safe"]
  expect tab.texts(css("#pebbles")) == ["0"]
  tab.click("Start the season")
  wait(16_500ms)
  expect Home.all.all(home => card_and_label(tab, home).1 == green)
  expect tab.texts(css("#pebbles")) == ["3"]
  tab.click("Diary")
  expect tab.has_text(css(".timeline"), "left every nest dry.")
}
