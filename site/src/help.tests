// The help, and the shortcuts.
import test_tabs { css, role, wait }
import ./rules/colonies { sleeping_colony }
import ./rules/moments
import ./visiting { open_with }

with test_tabs

test "the waves wait while the help is open" {
  tab = open_with(sleeping_colony(now: moments.just_begun))
  tab.click("Play")
  tab.click("How to play")
  wait(5s)
  tab.click("Close")
  expect tab.is_visible("22 cm wave in 16 s")
}

test "the help explains the warnings, the valve, the sanctuary and taking back" {
  tab = open_with(sleeping_colony(now: moments.just_begun))
  tab.click("How to play")
  for words in [
    "full warmth",
    "For 2 fish, the next wave rises 2 cm",
    "Every 10 chicks",
    "At 100",
    "Take back, or Z, returns the pebble of your latest toss",
  ] {
    expect tab.has_text(role(:dialog), words)
  }
}

test "holding V turns the valve once, and V behind a dialog doesn't turn it" {
  tab = open_with(sleeping_colony(now: moments.just_begun))
  tab.key_down("v")
  tab.key_repeat("v")
  tab.key_up("v")
  expect tab.texts(css("#fish")) == ["4"]
  (dialog, way_out) = each(("How to play", "Close"), ("Almanac", "Close"), ("Start over", "Cancel"))
  tab.click(dialog)
  tab.press("v")
  tab.click(way_out)
  expect tab.texts(css("#fish")) == ["4"]
}

test "Z behind a dialog takes nothing back, and holding it down draws no complaint" {
  set_time_limit(120s)
  tab = open_with(sleeping_colony(now: moments.awaiting_fifth_wave))
  tab.click("Toss a pebble to the Gift Shop")
  (dialog, way_out) = each(("How to play", "Close"), ("Almanac", "Close"), ("Start over", "Cancel"))
  tab.click(dialog)
  tab.press("z")
  tab.click(way_out)
  expect tab.texts(css("#pebbles")) == ["9"]
  tab.key_down("z")
  tab.key_repeat("z")
  tab.key_up("z")
  expect tab.texts(css("#pebbles, #hint")) == ["10", Tool.pebble.hint]
}
