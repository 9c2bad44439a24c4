import test_tabs { css, wait }
import ./rules/colonies { sleeping_colony }
import ./rules/keeper
import ./rules/moments
import ./rules/penguin { Plot }
import ./rules/shore { Point }
import ./rules/sight { Gaze }
import ./rules/theft
import ./visiting { open_with }

with test_tabs

test "of two thefts, only the prize's is announced" {
  var colony = sleeping_colony(now: moments.just_begun)
  keeper.give_pebble(edit colony, :front_seat)
  colony.start(:otto, :approach(Plot { home: :front_seat, side: :left }))
  colony.start(:greta, :approach(Plot { home: :lifebuoy, side: :left }))
  tab = open_with(colony)
  tab.click("Play")
  tab.click("Diary")
  wait(5s)
  expect tab.count(css(".timeline li")) == 2 and tab.count(css(".toast")) == 1
  expect tab.has_text(css(".toast"), "Otto stole the Lucky Sea Glass from the Front Seat.")
}

test "with the sound on, the fifth wave costs three eggs and the other nine hatch" {
  tab = open_with(sleeping_colony(now: moments.second_before_fifth_crest))
  tab.click("Sound")
  tab.click("Feed Pip")
  tab.click("Toss a pebble to the Gift Shop")
  tab.click("Play")
  wait(2s)
  expect tab.is_visible("An egg went cold at the Lifebuoy.")
  wait(5s)
  expect tab.is_visible("9 chicks hatched!") and tab.attribute("Sound", "aria-pressed") == "true"
  expect tab.texts(css("#pair-gift_shop .young")) == ["2 chicks, warm"]
}

test "with every egg lost, a toast and the diary say that none was left to hatch" {
  set_time_limit(120s)
  var colony = sleeping_colony(now: 5940)
  for edit pair in colony.pairs {
    while pair.brood.young > 0 { _ = pair.brood.meet_wave(0, 50, 0) }
  }

  tab = open_with(colony)
  tab.click("Play")
  wait(2s)
  expect tab.count(css(".toast")) == 1
    and tab.has_text(css(".toast"), "No eggs were left to hatch.")
  expect tab.texts(css(".young")) == List.filled(6, "Empty nest")
    and tab.count(css(".nest-warning")) == 0
  tab.click("Diary")
  expect tab.texts(css(".timeline p")) == ["No eggs were left to hatch."]
}

test "a wave that leaves every nest dry is in the diary, and gets no toast" {
  set_time_limit(120s)
  tab = open_with(sleeping_colony(now: moments.second_before_first_crest))
  tab.click("Toss a pebble to the Splash Zone")
  tab.click("Play")
  wait(2s)
  tab.click("Diary")
  expect tab.texts(css(".timeline p")) == ["A wave of 22 cm left every nest dry."]
  expect tab.count(css(".toast")) == 0 and tab.texts(css("#pebbles, #fish")) == ["12", "6"]
}

test "a theft in a year's last tick is announced once" {
  var colony = sleeping_colony(now: 9539)
  keeper.give_pebble(edit colony, :front_seat)
  colony.penguin(:otto).gaze = Gaze { at: Point(254.0, 510.0), facing: :right }
  expect theft.glance(edit colony, :otto, :front_seat)
  colony.start(:otto, :tug(Plot { home: :front_seat, side: :left }))
  colony.now = 9598
  tab = open_with(colony)
  tab.click("Play")
  wait(1s)
  expect tab.count(css(".toast")) == 1
}
