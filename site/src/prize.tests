import test_tabs { css, wait }
import ./picture { click_at, gold, hex_at }
import ./reading { prize }
import ./rules/colonies { rob, sleeping_colony }
import ./rules/colony { Colony }
import ./rules/keeper
import ./rules/moments
import ./rules/playing
import ./rules/shore { Point }
import ./visiting { open_with }

with test_tabs

test "the prize is followed through every nest that it has been in" {
  var colony = sleeping_colony()
  keeper.give_pebble(edit colony, :gift_shop)
  rob(edit colony, :juno, :gift_shop, is_seen: false)
  rob(edit colony, :monty, :front_seat, is_seen: true)
  tab = open_with(colony)
  tab.click("Prized pebble")
  expect tab.texts(css("#whereabouts, #tally"))
    == ["In the Gift Shop nest.", "2 of 6 nests · stolen 2 times"]
  expect tab.texts(css(".stamps b")) == ["0", "1", "2", "0", "0", "0"]
  expect tab.texts(css(".timeline p")) == [
    "Built into the Gift Shop by Monty",
    "Stolen from the Front Seat by Monty",
    "Built into the Front Seat by Juno",
    "Stolen from the Gift Shop by Juno",
    "Tossed into the Gift Shop by you",
    "Dredged up into your bucket",
    "Lay at the bottom of the pool",
  ]

  // The trail has a gold marker at the Front Seat, and none at the Turnstile.
  wait(500ms)
  expect hex_at(tab, 253.0, 466.0) == gold and hex_at(tab, 78.0, 566.0) != gold
}

test "after a year of real play, a pebble's page tells of a wave, a theft and a chase" {
  set_time_limit(120s)
  var colony = Colony(2)
  playing.play_year(edit colony, is_tended: false)
  tab = open_with(colony, width: 1920, height: 1080)
  tab.click("Prized pebble")
  tab.type("Follow another pebble", "Royal Basalt")
  tab.press("enter")
  expect prize(tab) == "Royal Basalt"
  expect tab.texts(css("#whereabouts, #tally"))
    == ["On the shore, for anyone to take.", "1 of 6 nests · stolen 1 time"]
  expect tab.texts(css(".timeline p")) == [
    "Dropped by Mabel in a chase",
    "Stolen from the Front Seat by Mabel",
    "Built into the Front Seat by Pip",
    "Picked up by Pip",
    "Washed out of the Front Seat",
    "Built into the Front Seat by Juno",
    "Picked up by Juno",
    "Washed up on the shore",
    "Lay at the bottom of the pool",
  ]

  dates = tab.texts(css(".timeline small"))
  expect dates[..7].all(date => date.starts_with("Year 1, wave "))
  expect dates[7..] == ["Before the first season", "Before the first season"]
}

test "a toss that was taken back stays in the prize's history, but isn't a visit" {
  set_time_limit(120s)
  var colony = sleeping_colony()
  keeper.give_pebble(edit colony, :front_seat)
  colony.pebbles.retrieve(0, colony.now)
  keeper.give_pebble(edit colony, :turnstile)
  tab = open_with(colony)
  tab.click("Prized pebble")
  expect tab.texts(css("#tally")) == ["1 of 6 nests · stolen 0 times"]
  expect tab.texts(css(".stamps b")) == ["1", "0", "0", "0", "0", "0"]
  expect tab.texts(css(".timeline p")) == [
    "Tossed into the Turnstile by you",
    "Taken back into your bucket",
    "Tossed into the Front Seat by you",
    "Dredged up into your bucket",
    "Lay at the bottom of the pool",
  ]

  wait(500ms)
  expect hex_at(tab, 253.0, 466.0) != gold and hex_at(tab, 78.0, 566.0) == gold
}

test "clicking a pebble follows it, and spends nothing" {
  tab = open_with(sleeping_colony(now: moments.just_begun))
  tab.click("Follow")
  click_at(tab, Point(507.0, 671.0))
  expect tab.is_visible("Smooth Sea Glass") and tab.is_visible("In the Gift Shop nest.")
  click_at(tab, Point(600.0, 50.0))
  expect tab.is_visible("Smooth Sea Glass") and tab.texts(css("#pebbles")) == ["10"]
}

test "a pebble that's picked by name from the pool comes up with the next wave" {
  tab = open_with(sleeping_colony(now: moments.second_before_first_crest))
  tab.click("Prized pebble")
  tab.type("Follow another pebble", "diamond")
  expect tab.is_visible("No pebble has that name.")
  tab.type("Follow another pebble", "slippery FLINT")
  tab.press("enter")
  expect tab.is_visible("Slippery Flint") and tab.has_text(css("#whereabouts"), "In the pool")
  tab.click("Play")
  wait(2s)
  expect tab.texts(css("#whereabouts")) == ["On the shore, for anyone to take."]
}
