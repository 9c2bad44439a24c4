// What a nest's label and its card say of the next wave, and in what color.
import test_tabs { css, wait }
import ./picture { click_at, hex_at, next_frame }
import ./reading { blue, card_and_label, gray, green, red }
import ./rules/colonies { sleeping_colony }
import ./rules/keeper
import ./rules/moments
import ./rules/shore { Point }
import ./visiting { open_with }

with test_tabs

test "two pebbles save the Splash Zone from a wave that soaks the Front Seat" {
  set_time_limit(120s)
  tab = open_with(sleeping_colony(now: 4500))
  click_at(tab, Point(690.0, 480.0))
  next_frame()
  expect hex_at(tab, 690.0, 509.5) == red
  click_at(tab, Point(690.0, 420.0))
  next_frame()
  expect hex_at(tab, 690.0, 509.5) == green and tab.texts(css("#pebbles")) == ["8"]
  tab.press("p")
  wait(2500ms)
  expect (hex_at(tab, 690.0, 509.5), hex_at(tab, 330.0, 529.5)) == (green, blue)
  expect tab.texts(css("#pebbles")) == ["11"]
}

test "after the year's last wave, a nest says what that did to it, unless it's empty" {
  set_time_limit(120s)

  // This seed's second year ends with a wave of 46 cm, which crests in a second.
  var colony = sleeping_colony(now: 18_900)
  colony.seed = 0
  for _ in 0..4 { keeper.give_pebble(edit colony, :gift_shop) }
  for _ in 0..6 { keeper.give_pebble(edit colony, :turnstile) }
  for _ in 0..2 {
    _ = colony.pair(:splash_zone).brood.meet_wave(22, 39, 17_760)
  }

  tab = open_with(colony)
  expect card_and_label(tab, :gift_shop) == ("48 cm · safe", green)
  expect card_and_label(tab, :turnstile) == ("46 cm · needs 1", red)
  expect card_and_label(tab, :splash_zone) == ("22 cm · empty", gray)

  // For two seconds, the picture says "Soaked!" even of an empty nest.
  tab.click("Play")
  wait(1500ms)
  expect card_and_label(tab, :splash_zone) == ("20 cm · empty", blue)
  wait(2s)
  expect card_and_label(tab, :turnstile) == ("44 cm · soaked", blue)
  expect card_and_label(tab, :splash_zone) == ("20 cm · empty", gray)

  for nest in ["Turnstile", "Turnstile", "Splash Zone"] { tab.click("Toss a pebble to the {nest}") }
  wait(2s)
  expect tab.is_visible("Begin year 3")
  expect card_and_label(tab, :gift_shop) == ("48 cm · dry", green)
  expect card_and_label(tab, :turnstile) == ("48 cm · soaked", blue)
  expect card_and_label(tab, :splash_zone) == ("22 cm · empty", gray)
  expect tab.texts(css(".prospect.good")) == ["48 cm · dry"]
  expect tab.texts(css(".prospect.idle")) == ["22 cm · empty"]
    and tab.count(css(".prospect.wet")) == 4
}

test "a nest's label follows a take-back, even in play" {
  set_time_limit(120s)
  tab = open_with(sleeping_colony(now: moments.awaiting_fifth_wave))
  tab.click("Play")
  for _ in 0..2 { click_at(tab, Point(155.0, 600.0)) }
  next_frame()
  expect card_and_label(tab, :turnstile) == ("38 cm · safe", green)
  tab.press("z")
  next_frame()
  expect card_and_label(tab, :turnstile) == ("36 cm · needs 1", red) and tab.is_visible("Pause")
}
