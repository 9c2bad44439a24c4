// The saves in earlier_releases/ were written by real play, and have to go on opening.
import test_tabs { css, wait }
import ./rules/luck { Luck }
import ./rules/waves
import ./visiting { open_over, saved_in, saved_pile }

with test_tabs

// The first release saved this, after pebbles 9, 0 and 1 were tossed in a new Colony(11).
const three_tosses: Str = embed "earlier_releases/three_tosses.json"

test "an old save opens with its piles as they were, and the next pebble goes on top" {
  tab = open_over([("colony", three_tosses)])
  tab.click("Toss a pebble to the Splash Zone")
  expect saved_pile(tab) == [0, 1, 9, 25, 26, 27, 28, 29, 2]
}

// The first release saved this at the end of an untended Colony(12)'s first year.
const mid_raid: Str = embed "earlier_releases/mid_raid.json"

test "winter calls off the raids in an old save" {
  tab = open_over([("colony", mid_raid)])
  raiders = css("#doing-otto, #doing-wren")
  expect tab.texts(raiders) == ["stealing", "scheming"]
  tab.click("Begin year 2")
  expect tab.texts(raiders) == ["strolling", "strolling"]
  wait(1250ms)
  tab.click("Pause")
  spring = saved_in(tab) else panic("pausing saves")
  expect spring.now >= waves.year_ticks + 60
  expect spring.pairs.all(pair => pair.this_year == Luck {})
}

test "the chicks of an old save count toward the sanctuary" {
  tab = open_over([("colony", mid_raid)])
  expect tab.texts(css(".progress")) == ["5 of 100 chicks in all, toward a sanctuary."]
}

// The last release without a valve saved this, at tick 1300 of Colony(1), with 5 fish.
const before_valve: Str = embed "earlier_releases/before_valve.json"

test "a save from before the valve opens with the waves that it had, and can be turned" {
  tab = open_over([("colony", before_valve)])
  expect tab.texts(css(".forecast li")) == ["22", "28", "33", "24", "36", "32", "37", "44"]
  tab.click("Turn valve")
  expect saved_in(tab)?.heights() == [22, 30, 33, 24, 36, 32, 37, 42] and saved_in(tab)?.fish == 3
}
