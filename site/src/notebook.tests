// What the pairs' cards and the diary say.
import test_tabs { css, wait }
import ./reading { are_in_view, read_grudges }
import ./rules/colonies { feuding_colony, rob, sleeping_colony }
import ./rules/moments
import ./visiting { open_with }

with test_tabs

test "the cards and the diary follow a wave of 28 cm" {
  tab = open_with(sleeping_colony(now: 2100))
  tab.click("Toss a pebble to the Front Seat")
  expect tab.texts(css(".prospect")) == [
    "34 cm · safe", "26 cm · needs 2", "40 cm · safe", "22 cm · needs 4", "37 cm · safe",
    "28 cm · needs 1",
  ]
  tab.click("Play")
  wait(2s)
  expect tab.texts(css(".young")) == [
    "2 eggs, warm", "2 eggs, chilled", "2 eggs, warm", "1 egg, chilled", "2 eggs, warm",
    "2 eggs, chilled",
  ]
  tab.click("Diary")
  expect tab.texts(css(".timeline p")) == [
    "An egg went cold at the Splash Zone.",
    "A wave of 28 cm soaked the Front Seat, Splash Zone and Lifebuoy.",
  ]
  expect tab.texts(css(".timeline small")) == ["Year 1, wave 2", "Year 1, wave 2"]
}

test "a card feeds the penguin that it names, until the fish run out" {
  tab = open_with(sleeping_colony(now: moments.just_begun))
  for name in ["Mabel", "Pip", "Duchess", "Squid", "Flash", "Bobbin", "Wren"] {
    tab.click("Feed {name}")
  }

  expect tab.texts(css("#doing-bobbin, #doing-wren")) == ["guarding", "dozing"]
  expect tab.is_visible("You're out of fish until the next wave.")
}

test "the diary has both thefts, and the cards a grudge for the one that was seen" {
  var colony = sleeping_colony()
  rob(edit colony, :juno, :gift_shop, is_seen: true)
  rob(edit colony, :wren, :turnstile, is_seen: false)
  tab = open_with(colony)
  expect tab.texts(css(".grudges"))
    == ["No grudges", "No grudges", "Grudges", "No grudges", "No grudges", "No grudges"]
  expect read_grudges(tab, :gift_shop, 1280, 800) == ["Duchess resents Juno."]
  tab.click("Diary")
  expect tab.texts(css(".timeline p")) == [
    "Wren stole the Old Sandstone from the Turnstile. Neither owner saw.",
    "Juno stole the Smooth Sea Glass from the Gift Shop. Duchess saw.",
  ]
}

test "an empty diary says so" {
  tab = open_with(sleeping_colony())
  tab.click("Diary")
  expect tab.is_visible("Nothing has happened yet. Give them a moment.")
}

test "each penguin's bar shows its own belly" {
  var colony = sleeping_colony(now: moments.just_begun)
  colony.penguin(:mabel).fullness = 1500
  tab = open_with(colony)
  expect tab.attribute(css(`[aria-label="Feed Mabel"] .belly`), "style") == "width: 50%;"
}

test "one click shows all eight names, when each of a pair resents four" {
  set_time_limit(120s)
  (width, height) = each((1366, 768), (390, 800))
  tab = open_with(feuding_colony([:splash_zone], 4), width: width, height: height)
  expect read_grudges(tab, :splash_zone, width, height)
    == ["Squid resents Mabel, Otto, Pip and Juno.", "Bea resents Mabel, Otto, Pip and Juno."]
}

test "a card tells of an egg, two ways to save it and grudges, and one click has all twenty names" {
  set_time_limit(120s)
  var colony = feuding_colony([:lifebuoy], 10)
  colony.now = moments.first_crest
  for id in colony.pebbles.at(:nest(:lifebuoy))[4..] { colony.move(id, :pool) }
  _ = colony.pair(:lifebuoy).brood.meet_wave(28, 28, moments.first_crest)

  (width, height) = each((1366, 768), (390, 800))
  tab = open_with(colony, width: width, height: height)
  parts = css("#pair-lifebuoy :is(.prospect, .grudges, .nest-warning)")
  expect tab.texts(parts)
    == ["26 cm · needs 2", "Grudges", "Loses an egg without 2 pebbles or full warmth."]
  if width == 1366 { expect are_in_view(tab, parts) }

  names = "Mabel, Otto, Pip, Juno, Duchess, Monty, Squid, Bea, Flash and Greta"
  expect read_grudges(tab, :lifebuoy, width, height)
    == ["Bobbin resents {names}.", "Wren resents {names}."]
}
