import test_tabs { css, wait }
import ./rules/colonies { sleeping_colony }
import ./rules/keeper
import ./rules/moments
import ./rules/penguin { Plot }
import ./rules/shore { Point }
import ./rules/sight { Gaze }
import ./rules/theft
import ./visiting { open_with }

with test_tabs

test "of two thefts, only the prize's is announced" {
  var colony = sleeping_colony(now: moments.just_begun)
  keeper.give_pebble(edit colony, :front_seat)
  colony.start(:otto, :approach(Plot { home: :front_seat, side: :left }))
  colony.start(:greta, :approach(Plot { home: :lifebuoy, side: :left }))
  tab = open_with(colony)
  tab.click("Play")
  tab.click("Diary")
  wait(5s)
  expect tab.count(css(".timeline li")) == 2 and tab.count(css(".toast")) == 1
  expect tab.has_text(css(".toast"), "Otto stole the Lucky Sea Glass from the Front Seat.")
}

test "with the sound on, the fifth wave costs three eggs and the other nine hatch" {
  tab = open_with(sleeping_colony(now: moments.second_before_fifth_crest))
  tab.click("Sound")
  tab.click("Feed Pip")
  tab.click("Toss a pebble to the Gift Shop")
  tab.click("Play")
  wait(2s)
  expect tab.is_visible("An egg went cold at the Lifebuoy.")
  wait(5s)
  expect tab.is_visible("9 chicks hatched!") and tab.attribute("Sound", "aria-pressed") == "true"
  expect tab.texts(css("#pair-gift_shop .young")) == ["2 chicks, warm"]
}

test "a theft in a year's last tick is announced once" {
  var colony = sleeping_colony(now: 9539)
  keeper.give_pebble(edit colony, :front_seat)
  colony.penguin(:otto).gaze = Gaze { at: Point(254.0, 510.0), facing: :right }
  expect theft.glance(edit colony, :otto, :front_seat)
  colony.start(:otto, :tug(Plot { home: :front_seat, side: :left }))
  colony.now = 9598
  tab = open_with(colony)
  tab.click("Play")
  wait(1s)
  expect tab.count(css(".toast")) == 1
}
