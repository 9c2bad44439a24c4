// What a toss, a fish, a turn of the valve and a take-back do on the page, and what a refusal says.
import test_tabs { css, role, wait }
import ./picture { click_at, hex_at, next_frame }
import ./reading {
  card_and_bucket, expect_no_take_back, looks_unavailable, nothing_to_take, offer, prize,
  row_of_waves,
}
import ./rules/colonies { sleeping_colony }
import ./rules/moments
import ./rules/shore { Point }
import ./visiting { hand_over, open_with }

with test_tabs

test "an empty bucket says so for a while" {
  set_time_limit(120s)
  tab = open_with(sleeping_colony(now: moments.just_begun))
  for _ in 0..11 { click_at(tab, Point(155.0, 600.0)) }
  expect tab.texts(css("#pebbles")) == ["0"] and tab.has_text(css("#hint"), "The bucket is empty.")
  wait(4s)
  expect tab.texts(css("#hint")) == [Tool.pebble.hint]
}

test "a double click on a penguin spends one fish" {
  tab = open_with(sleeping_colony(now: moments.just_begun))
  tab.press("2")
  for _ in 0..2 { click_at(tab, Point(155.0, 550.0)) }
  expect tab.texts(css("#fish")) == ["5"] and tab.texts(css("#pebbles")) == ["10"]
  expect tab.texts(css("#hint")) == ["Mabel couldn't eat another bite."]
}

test "once the year is over, a fish is refused, but Follow still works" {
  set_time_limit(120s)
  tab = open_with(sleeping_colony(now: moments.year_end))
  expect tab.texts(role(:timer)) == ["No more waves"]
  tab.click("Feed Mabel")
  expect tab.texts(css("#fish, #hint")) == ["6", "The season is over. Begin the next year first."]
  tab.click("Follow")
  click_at(tab, Point(507.0, 671.0))
  expect prize(tab) == "Smooth Sea Glass"
  tab.reload()
  tab.click("Prized pebble")
  expect prize(tab) == "Smooth Sea Glass"
}

test "the page says why a turn would be refused, and a refused turn costs nothing" {
  set_time_limit(120s)
  (now, reason) = each(
    (660, "The next wave has already left the machine."),
    (959, "The next wave has already left the machine."),
    (8160, "No wave comes after the next one this year."),
    (moments.year_end, "The season is over. Begin the next year first."),
  )
  tab = open_with(sleeping_colony(now: now))
  expect offer(tab) == reason
  tab.press("v")
  expect tab.texts(css("#hint")) == [reason] and tab.texts(css("#fish")) == ["6"]
  expect tab.count(css(".forecast small")) == 0
}

test "turns are made while playing, are in the diary, and leave no mark on the next year" {
  tab = open_with(sleeping_colony(now: moments.awaiting_fifth_wave))
  tab.click("Sound")
  tab.click("Play")
  for _ in 0..3 { tab.press("v") }
  expect row_of_waves(tab) == "22, 28, 33, 24, 40 +4, 32, 37, 40 −4"
  expect offer(tab) == "The next wave would be 42 cm, higher than wave 8 at 38 cm."
  expect tab.texts(css("#fish")) == ["2"] and tab.has_text(role(:timer), "40 cm wave")
  tab.click("Diary")
  expect tab.texts(css(".timeline p")) == [
    "The sea lion turned the valve. Wave 5 went from 38 to 40 cm, and wave 8 from 42 to 40 cm.",
    "The sea lion turned the valve. Wave 5 went from 36 to 38 cm, and wave 8 from 44 to 42 cm.",
  ]

  var autumn = sleeping_colony(now: moments.awaiting_fifth_wave)
  keeper.turn_valve(edit autumn)
  autumn.now = moments.year_end
  hand_over(tab, autumn)
  tab.click("Begin year 2")
  expect row_of_waves(tab) == "23, 27, 34, 27, 36, 33, 40, 45"
}

const too_late = "It's too late. A wave has crested since that toss, or the year has ended."

test "there's nothing to take back until a toss, and then the nest is as it was" {
  set_time_limit(120s)
  tab = open_with(sleeping_colony(now: moments.awaiting_fifth_wave))
  expect_no_take_back(tab, nothing_to_take)
  click_at(tab, Point(870.0, 630.0))
  expect card_and_bucket(tab, :photo_spot) == ["39 cm · safe", "9"] and not looks_unavailable(tab)
  tab.click("Take back")
  expect card_and_bucket(tab, :photo_spot) == ["37 cm · safe", "10"] and looks_unavailable(tab)
  expect tab.texts(css("#hint")) == [Tool.pebble.hint]
}

test "a reload keeps a toss, and leaves nothing to take back" {
  set_time_limit(120s)
  tab = open_with(sleeping_colony(now: moments.awaiting_fifth_wave))
  tab.click("Toss a pebble to the Gift Shop")
  tab.reload()
  expect_no_take_back(tab, nothing_to_take)
  expect card_and_bucket(tab, :gift_shop) == ["42 cm · safe", "9"]
}

test "Z takes a pebble back from the sand" {
  set_time_limit(120s)
  tab = open_with(sleeping_colony(now: moments.awaiting_fifth_wave))
  (sand, rims) = (hex_at(tab, 700.0, 722.0), tab.texts(css(".prospect")))
  click_at(tab, Point(700.0, 720.0))
  next_frame()
  expect hex_at(tab, 700.0, 722.0) == "#4fc9a8" and tab.texts(css("#pebbles")) == ["9"]
  tab.press("z")
  next_frame()
  expect hex_at(tab, 700.0, 722.0) == sand and tab.texts(css("#pebbles")) == ["10"]
  expect tab.texts(css(".prospect")) == rims
}

test "with Fish in hand, a card's toss is taken back, and the toss before it stays" {
  set_time_limit(120s)
  tab = open_with(sleeping_colony(now: moments.awaiting_fifth_wave))
  click_at(tab, Point(510.0, 660.0))
  tab.click("Toss a pebble to the Splash Zone")
  tab.press("2")
  tab.click("Take back")
  expect card_and_bucket(tab, :splash_zone) == ["22 cm · needs 8", "9"]
  expect tab.texts(css("#pair-splash_zone .nest-warning")) == ["Loses an egg without 5 pebbles."]
  expect_no_take_back(tab, nothing_to_take)
  expect card_and_bucket(tab, :gift_shop) == ["42 cm · safe", "9"]
}

test "a take-back undoes no fish and no turn of the valve" {
  tab = open_with(sleeping_colony(now: moments.awaiting_fifth_wave))
  for control in ["Toss a pebble to the Gift Shop", "Feed Mabel", "Turn valve", "Take back"] {
    tab.click(control)
  }

  expect card_and_bucket(tab, :gift_shop) == ["40 cm · safe", "10"]
  expect tab.texts(css("#fish")) == ["3"] and tab.has_text(role(:timer), "38 cm wave")
}

test "it's too late to take a toss back once the wave has crested" {
  set_time_limit(120s)
  tab = open_with(sleeping_colony(now: moments.second_before_fifth_crest))
  tab.click("Toss a pebble to the Gift Shop")
  tab.click("Play")
  wait(500ms)
  expect not looks_unavailable(tab)
  wait(1s)
  tab.click("Pause")
  expect_no_take_back(tab, too_late)
  expect card_and_bucket(tab, :gift_shop) == ["42 cm · safe", "12"]
}

test "it's too late at the year's end, and as the next year begins" {
  set_time_limit(120s)
  tab = open_with(sleeping_colony(now: 9400))
  tab.click("Toss a pebble to the Gift Shop")
  tab.click("Play")
  wait(4s)
  expect_no_take_back(tab, too_late)
  expect card_and_bucket(tab, :gift_shop) == ["42 cm · dry", "9"]
  tab.click("Begin year 2")
  expect_no_take_back(tab, too_late)
  expect card_and_bucket(tab, :gift_shop) == ["40 cm · safe", "10"]
}

test "neither a refused toss nor a Z that's typed uses up the take-back" {
  set_time_limit(120s)
  tab = open_with(sleeping_colony(now: moments.awaiting_fifth_wave))
  for _ in 0..10 { tab.click("Toss a pebble to the Gift Shop") }
  tab.click("Toss a pebble to the Turnstile")
  expect tab.has_text(css("#hint"), "The bucket is empty.")
  tab.click("Prized pebble")
  for letter in "quartz".chars { tab.press_in("Follow another pebble", "{letter}") }
  expect tab.value("Follow another pebble") == "quartz"
  tab.press("escape")
  tab.click("Pairs")
  expect card_and_bucket(tab, :gift_shop) == ["60 cm · safe", "0"]
  tab.click("Take back")
  expect card_and_bucket(tab, :gift_shop) == ["58 cm · safe", "1"]
  expect card_and_bucket(tab, :turnstile) == ["34 cm · needs 2", "1"]
}

test "the pebble that took a nest's warning away can't be taken back" {
  tab = open_with(sleeping_colony(now: moments.awaiting_fifth_wave))
  for _ in 0..2 { tab.click("Toss a pebble to the Lifebuoy") }
  expect tab.count(css("#pair-lifebuoy .nest-warning")) == 0
  expect_no_take_back(tab, "Without that pebble, the Lifebuoy would lose an egg or a chick.")
}

test "a pebble that a penguin has picked up can't be taken back" {
  set_time_limit(120s)
  var colony = sleeping_colony(now: moments.awaiting_fifth_wave)
  colony.penguin(:bea).gaze.at = Point(700.0, 715.0)
  colony.start(:bea, :fetch(0))
  tab = open_with(colony)
  click_at(tab, Point(700.0, 720.0))
  tab.click("Play")
  wait(1s)
  tab.click("Pause")
  expect_no_take_back(tab, "A penguin got to that pebble first.")
}
