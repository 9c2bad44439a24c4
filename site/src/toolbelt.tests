import test_tabs { BrowserTab, css, role, wait }
import ./rules/cast { Home }
import ./rules/keeper
import ./rules/penguin
import ./rules/playing
import ./visiting { click_at, hand_over, hex_at, open_with, sleeping_colony }

with test_tabs

const red = "#c8362b"
const green = "#23705a"
const blue = "#1b55b0"
const gray = "#756f68"

test "two pebbles save the Splash Zone from a wave that soaks the Front Seat" {
  set_time_limit(120s)
  tab = open_with(sleeping_colony(now: 4500))
  click_at(tab, 690.0, 480.0)
  expect hex_at(tab, 690.0, 509.5) == red
  click_at(tab, 690.0, 420.0)
  expect hex_at(tab, 690.0, 509.5) == green and tab.texts(css("#pebbles")) == ["8"]
  tab.press("p")
  wait(2500ms)
  expect (hex_at(tab, 690.0, 509.5), hex_at(tab, 330.0, 529.5)) == (green, blue)
  expect tab.texts(css("#pebbles")) == ["11"]
}

test "a pebble can be left on the shore, but isn't wasted on the sky" {
  set_time_limit(120s)
  tab = open_with(sleeping_colony(now: 1))
  click_at(tab, 300.0, 100.0)
  expect tab.texts(css("#pebbles")) == ["10"]
  click_at(tab, 1100.0, 700.0)
  tab.reload()
  wait(500ms)
  expect tab.texts(css("#pebbles")) == ["9"] and hex_at(tab, 1100.0, 702.0) == "#4fc9a8"
}

test "an empty bucket says so for a while" {
  set_time_limit(120s)
  tab = open_with(sleeping_colony(now: 1))
  for _ in 0..11 { click_at(tab, 155.0, 600.0) }
  expect tab.texts(css("#pebbles")) == ["0"] and tab.has_text(css("#hint"), "The bucket is empty.")
  wait(4s)
  expect tab.texts(css("#hint")) == [Tool.pebble.hint]
}

test "a double click on a penguin spends one fish" {
  tab = open_with(sleeping_colony(now: 1))
  tab.press("2")
  for _ in 0..2 { click_at(tab, 155.0, 550.0) }
  expect tab.texts(css("#fish")) == ["5"] and tab.texts(css("#pebbles")) == ["10"]
  expect tab.texts(css("#hint")) == ["Mabel couldn't eat another bite."]
}

test "the waves wait while the help is open" {
  tab = open_with(sleeping_colony(now: 1))
  tab.click("Play")
  tab.click("How to play")
  wait(5s)
  tab.click("Close")
  expect tab.is_visible("22 cm wave in 16 s")
}

test "the help explains the warnings, the valve and the sanctuary" {
  tab = open_with(sleeping_colony(now: 1))
  tab.click("How to play")
  for words in [
    "full warmth",
    "For 2 fish, the next wave rises 2 cm",
    "Every 10 chicks",
    "At 100",
  ] {
    expect tab.has_text(role(:dialog), words)
  }
}

// What a nest's card says, and the color of its label in the picture.
fn reading(tab: BrowserTab, home: Home) -> (Text, Text) {
  (tab.texts(css("#pair-{home.name} .prospect"))[0], hex_at(tab, home.x, home.center().y + 29.5))
}

test "after the year's last wave, a nest says what that did to it, unless it's empty" {
  set_time_limit(120s)

  // This seed's second year ends with a wave of 46 cm, which crests in a second.
  var colony = sleeping_colony(now: 18_900)
  colony.seed = 0
  for _ in 0..4 { keeper.give_pebble(edit colony, :gift_shop) }
  for _ in 0..6 { keeper.give_pebble(edit colony, :turnstile) }
  for _ in 0..2 {
    _ = colony.pair(:splash_zone).brood.meet_wave(22, 39, 17_760)
  }

  tab = open_with(colony)
  expect reading(tab, :gift_shop) == ("48 cm · safe", green)
  expect reading(tab, :turnstile) == ("46 cm · needs 1", red)
  expect reading(tab, :splash_zone) == ("22 cm · empty", gray)

  // For two seconds, the picture says "Soaked!" even of an empty nest.
  tab.click("Play")
  wait(1500ms)
  expect reading(tab, :splash_zone) == ("20 cm · empty", blue)
  wait(2s)
  expect reading(tab, :turnstile) == ("44 cm · soaked", blue)
  expect reading(tab, :splash_zone) == ("20 cm · empty", gray)

  for nest in ["Turnstile", "Turnstile", "Splash Zone"] { tab.click("Toss a pebble to the {nest}") }
  wait(2s)
  expect tab.is_visible("Begin year 3")
  expect reading(tab, :gift_shop) == ("48 cm · dry", green)
  expect reading(tab, :turnstile) == ("48 cm · soaked", blue)
  expect reading(tab, :splash_zone) == ("22 cm · empty", gray)
  expect tab.texts(css(".prospect.good")) == ["48 cm · dry"]
  expect tab.texts(css(".prospect.idle")) == ["22 cm · empty"]
    and tab.count(css(".prospect.wet")) == 4
}

fn offer(tab: BrowserTab) -> Text { tab.texts(css("#offer"))[0] }

fn row_of_waves(tab: BrowserTab) -> Text { tab.texts(css(".forecast li")).join(", ") }

test "the page says why a turn would be refused, and a refused turn costs nothing" {
  set_time_limit(120s)
  (now, reason) = each(
    (660, "The next wave has already left the machine."),
    (959, "The next wave has already left the machine."),
    (8160, "No wave comes after the next one this year."),
    (9599, "The season is over. Begin the next year first."),
  )
  tab = open_with(sleeping_colony(now: now))
  expect offer(tab) == reason
  tab.press("v")
  expect tab.texts(css("#hint")) == [reason] and tab.texts(css("#fish")) == ["6"]
  expect tab.count(css(".forecast small")) == 0
}

test "turns are made while playing, are in the diary, and leave no mark on the next year" {
  tab = open_with(sleeping_colony(now: 4800))
  tab.click("Sound")
  tab.click("Play")
  for _ in 0..3 { tab.press("v") }
  expect row_of_waves(tab) == "22, 28, 33, 24, 40 +4, 32, 37, 40 −4"
  expect offer(tab) == "The next wave would be 42 cm, higher than wave 8 at 38 cm."
  expect tab.texts(css("#fish")) == ["2"] and tab.has_text(role(:timer), "40 cm wave")
  tab.click("Diary")
  expect tab.texts(css(".timeline p")) == [
    "The sea lion turned the valve. Wave 5 went from 38 to 40 cm, and wave 8 from 42 to 40 cm.",
    "The sea lion turned the valve. Wave 5 went from 36 to 38 cm, and wave 8 from 44 to 42 cm.",
  ]

  var autumn = sleeping_colony(now: 4800)
  keeper.turn_valve(edit autumn)
  autumn.now = 9599
  hand_over(tab, autumn)
  tab.click("Begin year 2")
  expect row_of_waves(tab) == "23, 27, 34, 27, 36, 33, 40, 45"
}

test "holding V turns the valve once, and V behind a dialog doesn't turn it" {
  tab = open_with(sleeping_colony(now: 1))
  tab.key_down("v")
  tab.key_repeat("v")
  tab.key_up("v")
  expect tab.texts(css("#fish")) == ["4"]
  (dialog, way_out) = each(("How to play", "Close"), ("Almanac", "Close"), ("Start over", "Cancel"))
  tab.click(dialog)
  tab.press("v")
  tab.click(way_out)
  expect tab.texts(css("#fish")) == ["4"]
}

// The nests whose labels have a warning triangle, which is gold and stands left of the pile.
fn marked(tab: BrowserTab) -> List<Home> {
  Home.all.filter(home => hex_at(tab, home.x - 73.0, home.center().y + 24.0) == "#ffc933")
}

test "after three turns, only the Splash Zone has a warning, and only it loses an egg" {
  set_time_limit(120s)
  tab = open_with(sleeping_colony(), width: 1366, height: 768)
  expect offer(tab) == "2 fish take the next wave from 22 to 24 cm, and wave 8 from 44 to 42."
  expect marked(tab).is_empty() and tab.count(css(".stakes")) == 0
  click_at(tab, 1085.0, 190.0)
  tab.click("Turn valve")
  for _ in 0..2 { tab.press("v") }
  expect row_of_waves(tab) == "28 +6, 28, 33, 24, 36, 32, 37, 38 −6"
  expect tab.texts(css("#pebbles, #fish")) == ["10", "0"]
  expect tab.texts(css("#offer, #hint")) == List.filled(2, "The sea lion wants 2 fish for a turn.")

  wait(250ms)
  expect marked(tab) == [:splash_zone] and reading(tab, :splash_zone) == ("22 cm · needs 4", red)
  expect tab.texts(css(".stakes")) == tab.texts(css("#pair-splash_zone .stakes"))
  expect tab.texts(css(".stakes")) == ["Loses an egg without 1 pebble."]

  tab.click("Fast forward")
  tab.click("Play")
  wait(5500ms)
  tab.click("Diary")
  expect tab.texts(css(".timeline p"))[..2] == [
    "An egg went cold at the Splash Zone.",
    "A wave of 28 cm soaked the Front Seat, Splash Zone and Lifebuoy.",
  ]
}

test "a fish for the sitter takes a warning away, and a fish for its partner doesn't" {
  set_time_limit(120s)
  var colony = sleeping_colony()
  for _ in 0..3 { keeper.turn_valve(edit colony) }
  playing.run(edit colony, 960)
  expect colony.pairs.map(pair => (pair.brood.young, pair.brood.warmth))
    == [(2, 100), (2, 13), (2, 100), (1, 50), (2, 100), (2, 45)]
  colony.penguin(:bobbin).fullness = penguin.full

  tab = open_with(colony, width: 1366, height: 768)
  stakes = css("#pair-lifebuoy .stakes")
  tab.click("Feed Wren")
  expect reading(tab, :lifebuoy) == ("26 cm · needs 2", red) and marked(tab).has(:lifebuoy)
  expect tab.texts(stakes) == ["Loses an egg without 2 pebbles or full warmth."]

  for _ in 0..2 { tab.click("Feed Bobbin") }
  wait(250ms)
  expect tab.count(stakes) == 0 and marked(tab) == [:front_seat, :splash_zone]
  expect reading(tab, :lifebuoy) == ("26 cm · needs 2", red)
  expect tab.texts(css("#fish, #hint")) == ["1", "Bobbin couldn't eat another bite."]
}

test "a warning names a chick if the eggs will have hatched by the wave" {
  tab = open_with(sleeping_colony(now: 5760))
  expect tab.texts(css("#pair-splash_zone :is(.young, .stakes)"))
    == ["2 eggs, warm", "Loses a chick without 3 pebbles."]
}
