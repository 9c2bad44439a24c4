import test_tabs { BrowserTab, css, wait }
import ./rules/cast { Home }
import ./rules/keeper
import ./visiting { click_at, hex_at, open_with, sleeping_colony }

with test_tabs

const red = "#c8362b"
const green = "#23705a"
const blue = "#1b55b0"
const gray = "#756f68"

test "two pebbles save the Splash Zone from a wave that soaks the Front Seat" {
  tab = open_with(sleeping_colony(now: 4500))
  click_at(tab, 690.0, 480.0)
  expect hex_at(tab, 690.0, 509.5) == red
  click_at(tab, 690.0, 420.0)
  expect hex_at(tab, 690.0, 509.5) == green and tab.texts(css("#pebbles")) == ["8"]
  tab.press("p")
  wait(2500ms)
  expect (hex_at(tab, 690.0, 509.5), hex_at(tab, 330.0, 529.5)) == (green, blue)
  expect tab.texts(css("#pebbles")) == ["11"]
}

test "a pebble can be left on the shore, but isn't wasted on the sky" {
  tab = open_with(sleeping_colony(now: 1))
  click_at(tab, 300.0, 100.0)
  expect tab.texts(css("#pebbles")) == ["10"]
  click_at(tab, 1100.0, 700.0)
  tab.reload()
  wait(500ms)
  expect tab.texts(css("#pebbles")) == ["9"] and hex_at(tab, 1100.0, 702.0) == "#4fc9a8"
}

test "an empty bucket says so for a while" {
  tab = open_with(sleeping_colony(now: 1))
  for _ in 0..11 { click_at(tab, 155.0, 600.0) }
  expect tab.texts(css("#pebbles")) == ["0"] and tab.has_text(css("#hint"), "The bucket is empty.")
  wait(4s)
  expect tab.texts(css("#hint")) == [Tool.pebble.hint]
}

test "a double click on a penguin spends one fish" {
  tab = open_with(sleeping_colony(now: 1))
  tab.press("2")
  for _ in 0..2 { click_at(tab, 155.0, 550.0) }
  expect tab.texts(css("#fish")) == ["5"] and tab.texts(css("#pebbles")) == ["10"]
  expect tab.texts(css("#hint")) == ["Mabel couldn't eat another bite."]
}

test "the waves wait while the help is open" {
  tab = open_with(sleeping_colony(now: 1))
  tab.click("Play")
  tab.click("How to play")
  wait(5s)
  tab.click("Close")
  expect tab.is_visible("22 cm wave in 16 s")
}

// What a nest's card says, and the color of its label in the picture.
fn reading(tab: BrowserTab, home: Home) -> (Text, Text) {
  (tab.texts(css("#pair-{home.name} .prospect"))[0], hex_at(tab, home.x, home.center().y + 29.5))
}

test "after the year's last wave, a nest says what that did to it, unless it's empty" {
  set_time_limit(120s)

  // This seed's second year ends with a wave of 46 cm, which crests in a second.
  var colony = sleeping_colony(now: 18_900)
  colony.seed = 0
  for _ in 0..4 { keeper.give_pebble(edit colony, :gift_shop) }
  for _ in 0..6 { keeper.give_pebble(edit colony, :turnstile) }
  for _ in 0..2 {
    _ = colony.pair(:splash_zone).brood.meet_wave(22, 39, 17_760)
  }

  tab = open_with(colony)
  expect reading(tab, :gift_shop) == ("48 cm · safe", green)
  expect reading(tab, :turnstile) == ("46 cm · needs 1", red)
  expect reading(tab, :splash_zone) == ("22 cm · empty", gray)

  // For two seconds, the picture says "Soaked!" even of an empty nest.
  tab.click("Play")
  wait(1500ms)
  expect reading(tab, :splash_zone) == ("20 cm · empty", blue)
  wait(2s)
  expect reading(tab, :turnstile) == ("44 cm · soaked", blue)
  expect reading(tab, :splash_zone) == ("20 cm · empty", gray)

  for nest in ["Turnstile", "Turnstile", "Splash Zone"] { tab.click("Toss a pebble to the {nest}") }
  wait(2s)
  expect tab.is_visible("Begin year 3")
  expect reading(tab, :gift_shop) == ("48 cm · dry", green)
  expect reading(tab, :turnstile) == ("48 cm · soaked", blue)
  expect reading(tab, :splash_zone) == ("22 cm · empty", gray)
  expect tab.texts(css(".prospect.good")) == ["48 cm · dry"]
  expect tab.texts(css(".prospect.idle")) == ["22 cm · empty"]
    and tab.count(css(".prospect.wet")) == 4
}
