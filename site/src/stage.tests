import test_tabs { wait }
import ./visiting { color_at, hex_at, open_with, sleeping_colony }

with test_tabs

test "the first wave runs up the shore as far as its height, and no farther" {
  tab = open_with(sleeping_colony())
  before = color_at(tab, 20.0, 540.0)
  tab.click("Play")
  wait(16s)
  (below, above) = (color_at(tab, 20.0, 540.0), color_at(tab, 20.0, 615.0))
  expect before.r > before.b and below.b > below.r and above.r > above.b
}

test "each nest is drawn from its own pebbles, under a guard in its own color" {
  tab = open_with(sleeping_colony())

  // The fifth pebble in the Gift Shop is number 24, a piece of sea glass.
  expect hex_at(tab, 507.0, 673.0) == "#4fc9a8"
  expect hex_at(tab, 514.0, 602.0) == "#4aa85c"
}
