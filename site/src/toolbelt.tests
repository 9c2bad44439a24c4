import test_tabs { BrowserTab, css, role, wait }
import ./picture { click_at, gold, hex_at, next_frame, triangle_of }
import ./reading { card_and_bucket, expect_no_take_back, looks_unavailable, nothing_to_take }
import ./rules/cast { Home }
import ./rules/colonies { sleeping_colony }
import ./rules/moments
import ./rules/penguin
import ./rules/playing
import ./rules/shore { Point }
import ./visiting { hand_over, open_with }

with test_tabs

const red = "#c8362b"
const green = "#23705a"
const blue = "#1b55b0"
const gray = "#756f68"

test "two pebbles save the Splash Zone from a wave that soaks the Front Seat" {
  set_time_limit(120s)
  tab = open_with(sleeping_colony(now: 4500))
  click_at(tab, Point(690.0, 480.0))
  next_frame()
  expect hex_at(tab, 690.0, 509.5) == red
  click_at(tab, Point(690.0, 420.0))
  next_frame()
  expect hex_at(tab, 690.0, 509.5) == green and tab.texts(css("#pebbles")) == ["8"]
  tab.press("p")
  wait(2500ms)
  expect (hex_at(tab, 690.0, 509.5), hex_at(tab, 330.0, 529.5)) == (green, blue)
  expect tab.texts(css("#pebbles")) == ["11"]
}

test "a pebble can be left on the shore, but isn't wasted on the sky" {
  set_time_limit(120s)
  tab = open_with(sleeping_colony(now: moments.just_begun))
  click_at(tab, Point(300.0, 100.0))
  expect tab.texts(css("#pebbles")) == ["10"]
  click_at(tab, Point(1100.0, 700.0))
  tab.reload()
  wait(500ms)
  expect tab.texts(css("#pebbles")) == ["9"] and hex_at(tab, 1100.0, 702.0) == "#4fc9a8"
}

test "an empty bucket says so for a while" {
  set_time_limit(120s)
  tab = open_with(sleeping_colony(now: moments.just_begun))
  for _ in 0..11 { click_at(tab, Point(155.0, 600.0)) }
  expect tab.texts(css("#pebbles")) == ["0"] and tab.has_text(css("#hint"), "The bucket is empty.")
  wait(4s)
  expect tab.texts(css("#hint")) == [Tool.pebble.hint]
}

test "a double click on a penguin spends one fish" {
  tab = open_with(sleeping_colony(now: moments.just_begun))
  tab.press("2")
  for _ in 0..2 { click_at(tab, Point(155.0, 550.0)) }
  expect tab.texts(css("#fish")) == ["5"] and tab.texts(css("#pebbles")) == ["10"]
  expect tab.texts(css("#hint")) == ["Mabel couldn't eat another bite."]
}

test "the waves wait while the help is open" {
  tab = open_with(sleeping_colony(now: moments.just_begun))
  tab.click("Play")
  tab.click("How to play")
  wait(5s)
  tab.click("Close")
  expect tab.is_visible("22 cm wave in 16 s")
}

test "the help explains the warnings, the valve, the sanctuary and taking back" {
  tab = open_with(sleeping_colony(now: moments.just_begun))
  tab.click("How to play")
  for words in [
    "full warmth",
    "For 2 fish, the next wave rises 2 cm",
    "Every 10 chicks",
    "At 100",
    "Take back, or Z, returns the pebble of your latest toss",
  ] {
    expect tab.has_text(role(:dialog), words)
  }
}

// What a nest's card says, and the color of its label in the picture.
fn reading(tab: BrowserTab, home: Home) -> (Text, Text) {
  (tab.texts(css("#pair-{home.name} .prospect"))[0], hex_at(tab, home.x, home.center().y + 29.5))
}

test "after the year's last wave, a nest says what that did to it, unless it's empty" {
  set_time_limit(120s)

  // This seed's second year ends with a wave of 46 cm, which crests in a second.
  var colony = sleeping_colony(now: 18_900)
  colony.seed = 0
  for _ in 0..4 { keeper.give_pebble(edit colony, :gift_shop) }
  for _ in 0..6 { keeper.give_pebble(edit colony, :turnstile) }
  for _ in 0..2 {
    _ = colony.pair(:splash_zone).brood.meet_wave(22, 39, 17_760)
  }

  tab = open_with(colony)
  expect reading(tab, :gift_shop) == ("48 cm · safe", green)
  expect reading(tab, :turnstile) == ("46 cm · needs 1", red)
  expect reading(tab, :splash_zone) == ("22 cm · empty", gray)

  // For two seconds, the picture says "Soaked!" even of an empty nest.
  tab.click("Play")
  wait(1500ms)
  expect reading(tab, :splash_zone) == ("20 cm · empty", blue)
  wait(2s)
  expect reading(tab, :turnstile) == ("44 cm · soaked", blue)
  expect reading(tab, :splash_zone) == ("20 cm · empty", gray)

  for nest in ["Turnstile", "Turnstile", "Splash Zone"] { tab.click("Toss a pebble to the {nest}") }
  wait(2s)
  expect tab.is_visible("Begin year 3")
  expect reading(tab, :gift_shop) == ("48 cm · dry", green)
  expect reading(tab, :turnstile) == ("48 cm · soaked", blue)
  expect reading(tab, :splash_zone) == ("22 cm · empty", gray)
  expect tab.texts(css(".prospect.good")) == ["48 cm · dry"]
  expect tab.texts(css(".prospect.idle")) == ["22 cm · empty"]
    and tab.count(css(".prospect.wet")) == 4
}

fn offer(tab: BrowserTab) -> Text { tab.texts(css("#offer"))[0] }

fn row_of_waves(tab: BrowserTab) -> Text { tab.texts(css(".forecast li")).join(", ") }

test "the page says why a turn would be refused, and a refused turn costs nothing" {
  set_time_limit(120s)
  (now, reason) = each(
    (660, "The next wave has already left the machine."),
    (959, "The next wave has already left the machine."),
    (8160, "No wave comes after the next one this year."),
    (moments.year_end, "The season is over. Begin the next year first."),
  )
  tab = open_with(sleeping_colony(now: now))
  expect offer(tab) == reason
  tab.press("v")
  expect tab.texts(css("#hint")) == [reason] and tab.texts(css("#fish")) == ["6"]
  expect tab.count(css(".forecast small")) == 0
}

test "turns are made while playing, are in the diary, and leave no mark on the next year" {
  tab = open_with(sleeping_colony(now: moments.awaiting_fifth_wave))
  tab.click("Sound")
  tab.click("Play")
  for _ in 0..3 { tab.press("v") }
  expect row_of_waves(tab) == "22, 28, 33, 24, 40 +4, 32, 37, 40 −4"
  expect offer(tab) == "The next wave would be 42 cm, higher than wave 8 at 38 cm."
  expect tab.texts(css("#fish")) == ["2"] and tab.has_text(role(:timer), "40 cm wave")
  tab.click("Diary")
  expect tab.texts(css(".timeline p")) == [
    "The sea lion turned the valve. Wave 5 went from 38 to 40 cm, and wave 8 from 42 to 40 cm.",
    "The sea lion turned the valve. Wave 5 went from 36 to 38 cm, and wave 8 from 44 to 42 cm.",
  ]

  var autumn = sleeping_colony(now: moments.awaiting_fifth_wave)
  keeper.turn_valve(edit autumn)
  autumn.now = moments.year_end
  hand_over(tab, autumn)
  tab.click("Begin year 2")
  expect row_of_waves(tab) == "23, 27, 34, 27, 36, 33, 40, 45"
}

test "holding V turns the valve once, and V behind a dialog doesn't turn it" {
  tab = open_with(sleeping_colony(now: moments.just_begun))
  tab.key_down("v")
  tab.key_repeat("v")
  tab.key_up("v")
  expect tab.texts(css("#fish")) == ["4"]
  (dialog, way_out) = each(("How to play", "Close"), ("Almanac", "Close"), ("Start over", "Cancel"))
  tab.click(dialog)
  tab.press("v")
  tab.click(way_out)
  expect tab.texts(css("#fish")) == ["4"]
}

// The nests whose labels have a warning triangle.
fn warned(tab: BrowserTab) -> List<Home> {
  Home.all.filter(home => triangle_of(tab, home) is not none)
}

test "after three turns, only the Splash Zone has a warning, and only it loses an egg" {
  set_time_limit(120s)
  tab = open_with(sleeping_colony(), width: 1366, height: 768)
  expect offer(tab) == "2 fish take the next wave from 22 to 24 cm, and wave 8 from 44 to 42."
  expect warned(tab).is_empty() and tab.count(css(".stakes")) == 0
  click_at(tab, Point(1085.0, 190.0))
  tab.click("Turn valve")
  for _ in 0..2 { tab.press("v") }
  expect row_of_waves(tab) == "28 +6, 28, 33, 24, 36, 32, 37, 38 −6"
  expect tab.texts(css("#pebbles, #fish")) == ["10", "0"]
  expect tab.texts(css("#offer, #hint")) == List.filled(2, "The sea lion wants 2 fish for a turn.")

  next_frame()
  expect warned(tab) == [:splash_zone] and reading(tab, :splash_zone) == ("22 cm · needs 4", red)

  // Its triangle stands just left of its pile.
  expect hex_at(tab, 617.0, 504.0) == gold
  expect tab.texts(css(".stakes")) == tab.texts(css("#pair-splash_zone .stakes"))
  expect tab.texts(css(".stakes")) == ["Loses an egg without 1 pebble."]

  tab.click("Fast forward")
  tab.click("Play")
  wait(5500ms)
  tab.click("Diary")
  expect tab.texts(css(".timeline p"))[..2] == [
    "An egg went cold at the Splash Zone.",
    "A wave of 28 cm soaked the Front Seat, Splash Zone and Lifebuoy.",
  ]
}

test "a fish for the sitter takes a warning away, and a fish for its partner doesn't" {
  set_time_limit(120s)
  var colony = sleeping_colony()
  for _ in 0..3 { keeper.turn_valve(edit colony) }
  playing.run(edit colony, moments.first_crest)
  expect colony.pairs.map(pair => (pair.brood.young, pair.brood.warmth))
    == [(2, 100), (2, 13), (2, 100), (1, 50), (2, 100), (2, 45)]
  colony.penguin(:bobbin).fullness = penguin.full

  tab = open_with(colony, width: 1366, height: 768)
  stakes = css("#pair-lifebuoy .stakes")
  tab.click("Feed Wren")
  expect reading(tab, :lifebuoy) == ("26 cm · needs 2", red) and warned(tab).has(:lifebuoy)
  expect tab.texts(stakes) == ["Loses an egg without 2 pebbles or full warmth."]

  for _ in 0..2 { tab.click("Feed Bobbin") }
  next_frame()
  expect tab.count(stakes) == 0 and warned(tab) == [:front_seat, :splash_zone]
  expect reading(tab, :lifebuoy) == ("26 cm · needs 2", red)
  expect tab.texts(css("#fish, #hint")) == ["1", "Bobbin couldn't eat another bite."]
}

test "a warning names a chick if the eggs will have hatched by the wave" {
  tab = open_with(sleeping_colony(now: moments.fifth_crest))
  expect tab.texts(css("#pair-splash_zone :is(.young, .stakes)"))
    == ["2 eggs, warm", "Loses a chick without 3 pebbles."]
}

const too_late = "It's too late. A wave has crested since that toss, or the year has ended."

test "there's nothing to take back until a toss, and then the nest is as it was" {
  set_time_limit(120s)
  tab = open_with(sleeping_colony(now: moments.awaiting_fifth_wave))
  expect_no_take_back(tab, nothing_to_take)
  click_at(tab, Point(870.0, 630.0))
  expect card_and_bucket(tab, :photo_spot) == ["39 cm · safe", "9"] and not looks_unavailable(tab)
  tab.click("Take back")
  expect card_and_bucket(tab, :photo_spot) == ["37 cm · safe", "10"] and looks_unavailable(tab)
  expect tab.texts(css("#hint")) == [Tool.pebble.hint]
}

test "a nest's label follows a take-back, even in play" {
  set_time_limit(120s)
  tab = open_with(sleeping_colony(now: moments.awaiting_fifth_wave))
  tab.click("Play")
  for _ in 0..2 { click_at(tab, Point(155.0, 600.0)) }
  next_frame()
  expect reading(tab, :turnstile) == ("38 cm · safe", green)
  tab.press("z")
  next_frame()
  expect reading(tab, :turnstile) == ("36 cm · needs 1", red) and tab.is_visible("Pause")
}

test "Z takes a pebble back from the sand" {
  set_time_limit(120s)
  tab = open_with(sleeping_colony(now: moments.awaiting_fifth_wave))
  (sand, rims) = (hex_at(tab, 700.0, 722.0), tab.texts(css(".prospect")))
  click_at(tab, Point(700.0, 720.0))
  next_frame()
  expect hex_at(tab, 700.0, 722.0) == "#4fc9a8" and tab.texts(css("#pebbles")) == ["9"]
  tab.press("z")
  next_frame()
  expect hex_at(tab, 700.0, 722.0) == sand and tab.texts(css("#pebbles")) == ["10"]
  expect tab.texts(css(".prospect")) == rims
}

test "with Fish in hand, a card's toss is taken back, and the toss before it stays" {
  set_time_limit(120s)
  tab = open_with(sleeping_colony(now: moments.awaiting_fifth_wave))
  click_at(tab, Point(510.0, 660.0))
  tab.click("Toss a pebble to the Splash Zone")
  tab.press("2")
  tab.click("Take back")
  expect card_and_bucket(tab, :splash_zone) == ["22 cm · needs 8", "9"]
  expect tab.texts(css("#pair-splash_zone .stakes")) == ["Loses an egg without 5 pebbles."]
  expect_no_take_back(tab, nothing_to_take)
  expect card_and_bucket(tab, :gift_shop) == ["42 cm · safe", "9"]
}

test "a take-back undoes no fish and no turn of the valve" {
  tab = open_with(sleeping_colony(now: moments.awaiting_fifth_wave))
  for control in ["Toss a pebble to the Gift Shop", "Feed Mabel", "Turn valve", "Take back"] {
    tab.click(control)
  }

  expect card_and_bucket(tab, :gift_shop) == ["40 cm · safe", "10"]
  expect tab.texts(css("#fish")) == ["3"] and tab.has_text(role(:timer), "38 cm wave")
}

test "it's too late to take a toss back once the wave has crested" {
  set_time_limit(120s)
  tab = open_with(sleeping_colony(now: moments.second_before_fifth_crest))
  tab.click("Toss a pebble to the Gift Shop")
  tab.click("Play")
  wait(500ms)
  expect not looks_unavailable(tab)
  wait(1s)
  tab.click("Pause")
  expect_no_take_back(tab, too_late)
  expect card_and_bucket(tab, :gift_shop) == ["42 cm · safe", "12"]
}

test "it's too late at the year's end, and as the next year begins" {
  set_time_limit(120s)
  tab = open_with(sleeping_colony(now: 9400))
  tab.click("Toss a pebble to the Gift Shop")
  tab.click("Play")
  wait(4s)
  expect_no_take_back(tab, too_late)
  expect card_and_bucket(tab, :gift_shop) == ["42 cm · dry", "9"]
  tab.click("Begin year 2")
  expect_no_take_back(tab, too_late)
  expect card_and_bucket(tab, :gift_shop) == ["40 cm · safe", "10"]
}

test "neither a refused toss nor a Z that's typed uses up the take-back" {
  set_time_limit(120s)
  tab = open_with(sleeping_colony(now: moments.awaiting_fifth_wave))
  for _ in 0..10 { tab.click("Toss a pebble to the Gift Shop") }
  tab.click("Toss a pebble to the Turnstile")
  expect tab.has_text(css("#hint"), "The bucket is empty.")
  tab.click("Prized pebble")
  for letter in "quartz".chars { tab.press_in("Follow another pebble", "{letter}") }
  expect tab.value("Follow another pebble") == "quartz"
  tab.press("escape")
  tab.click("Pairs")
  expect card_and_bucket(tab, :gift_shop) == ["60 cm · safe", "0"]
  tab.click("Take back")
  expect card_and_bucket(tab, :gift_shop) == ["58 cm · safe", "1"]
  expect card_and_bucket(tab, :turnstile) == ["34 cm · needs 2", "1"]
}

test "the pebble that took a nest's warning away can't be taken back" {
  tab = open_with(sleeping_colony(now: moments.awaiting_fifth_wave))
  for _ in 0..2 { tab.click("Toss a pebble to the Lifebuoy") }
  expect tab.count(css("#pair-lifebuoy .stakes")) == 0
  expect_no_take_back(tab, "Without that pebble, the Lifebuoy would lose an egg or a chick.")
}

test "a pebble that a penguin has picked up can't be taken back" {
  set_time_limit(120s)
  var colony = sleeping_colony(now: moments.awaiting_fifth_wave)
  colony.penguin(:bea).gaze.at = Point(700.0, 715.0)
  colony.start(:bea, :fetch(0))
  tab = open_with(colony)
  click_at(tab, Point(700.0, 720.0))
  tab.click("Play")
  wait(1s)
  tab.click("Pause")
  expect_no_take_back(tab, "A penguin got to that pebble first.")
}

test "Z behind a dialog takes nothing back, and holding it down draws no complaint" {
  set_time_limit(120s)
  tab = open_with(sleeping_colony(now: moments.awaiting_fifth_wave))
  tab.click("Toss a pebble to the Gift Shop")
  (dialog, way_out) = each(("How to play", "Close"), ("Almanac", "Close"), ("Start over", "Cancel"))
  tab.click(dialog)
  tab.press("z")
  tab.click(way_out)
  expect tab.texts(css("#pebbles")) == ["9"]
  tab.key_down("z")
  tab.key_repeat("z")
  tab.key_up("z")
  expect tab.texts(css("#pebbles, #hint")) == ["10", Tool.pebble.hint]
}
