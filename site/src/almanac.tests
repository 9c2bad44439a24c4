// What the year's review and the almanac say.
import test_tabs { css, wait }
import ./rules/colonies { sleeping_colony }
import ./rules/luck { Luck }
import ./rules/moments
import ./visiting { open_with }

with test_tabs

// The last second of the first year.
fn eventful_year() -> Colony {
  var colony = sleeping_colony(now: moments.last_second)
  colony.pair(:turnstile).this_year = Luck { robbed: 7, stolen: 1 }
  colony.pair(:front_seat).this_year = Luck { robbed: 2, stolen: 8 }
  colony.pair(:splash_zone).this_year = Luck { soakings: 3 }
  _ = colony.pair(:splash_zone).brood.meet_wave(22, 44, moments.last_crest)
  colony
}

test "a year ends with a review, and the pairs come back as it said they would" {
  tab = open_with(eventful_year())
  tab.click("Play")
  wait(3s)
  tab.reload()
  expect tab.is_visible("Year 1: 11 of 12 chicks raised") and tab.is_visible("Splash Zone: 1 chick")
  moods: List<Text> = ["Suspicious", "Brazen", "Smug", "Wave-shy", "Smug", "Smug"]
  expect tab.texts(css(".review em")) == moods

  tab.click("Toss a pebble to the Lifebuoy")
  expect tab.is_visible("The season is over. Begin the next year first.")
  tab.click("Begin year 2")
  expect tab.is_visible("Year 2") and tab.texts(css(".outlook")) == moods
}

test "the almanac has a row for each pair, once a year is over" {
  tab = open_with(eventful_year())
  tab.click("Almanac")
  expect tab.is_visible("The first year isn't over yet.")
  tab.click("Close")
  tab.click("Play")
  wait(3s)
  tab.click("Begin year 2")
  tab.click("Almanac")
  rows = tab.texts(css("tbody td, tbody th")).chunks(7).map(cells => cells.join(" "))
  expect rows == [
    "Turnstile Hopeful 1 2 0 7 1",
    "Front Seat Hopeful 1 2 0 2 8",
    "Gift Shop Hopeful 1 2 0 0 0",
    "Splash Zone Hopeful 1 1 3 0 0",
    "Photo Spot Hopeful 1 2 0 0 0",
    "Lifebuoy Hopeful 1 2 0 0 0",
  ]
}
