// A nest's warning: when it has one, what its card says, and where its triangle stands.
import test_tabs { BoundingBox, BrowserTab, css, wait }
import ./picture {
  click_at, gold, gold_between, hex_at, label_ends, lettering, next_frame, triangle_of,
}
import ./reading { card_and_label, offer, red, row_of_waves }
import ./rules/cast { Home }
import ./rules/colonies { sleeping_colony }
import ./rules/keeper
import ./rules/moments
import ./rules/penguin
import ./rules/playing
import ./rules/shore { Point }
import ./visiting { open_with }

with test_tabs

// The nests whose labels have a warning triangle.
fn warned(tab: BrowserTab) -> List<Home> {
  Home.all.filter(home => triangle_of(tab, home) is not none)
}

test "after three turns, only the Splash Zone has a warning, and only it loses an egg" {
  set_time_limit(120s)
  tab = open_with(sleeping_colony(), width: 1366, height: 768)
  expect offer(tab) == "2 fish take the next wave from 22 to 24 cm, and wave 8 from 44 to 42."
  expect warned(tab).is_empty() and tab.count(css(".nest-warning")) == 0
  click_at(tab, Point(1085.0, 190.0))
  tab.click("Turn valve")
  for _ in 0..2 { tab.press("v") }
  expect row_of_waves(tab) == "28 +6, 28, 33, 24, 36, 32, 37, 38 −6"
  expect tab.texts(css("#pebbles, #fish")) == ["10", "0"]
  expect tab.texts(css("#offer, #hint")) == List.filled(2, "The sea lion wants 2 fish for a turn.")

  next_frame()
  expect warned(tab) == [:splash_zone]
    and card_and_label(tab, :splash_zone) == ("22 cm · needs 4", red)

  // Its triangle stands just left of its pile.
  expect hex_at(tab, 617.0, 504.0) == gold
  expect tab.texts(css(".nest-warning")) == tab.texts(css("#pair-splash_zone .nest-warning"))
  expect tab.texts(css(".nest-warning")) == ["Loses an egg without 1 pebble."]

  tab.click("Fast forward")
  tab.click("Play")
  wait(5500ms)
  tab.click("Diary")
  expect tab.texts(css(".timeline p"))[..2] == [
    "An egg went cold at the Splash Zone.",
    "A wave of 28 cm soaked the Front Seat, Splash Zone and Lifebuoy.",
  ]
}

test "a fish for the sitter takes a warning away, and a fish for its partner doesn't" {
  set_time_limit(120s)
  var colony = sleeping_colony()
  for _ in 0..3 { keeper.turn_valve(edit colony) }
  playing.run(edit colony, moments.first_crest)
  expect colony.pairs.map(pair => (pair.brood.young, pair.brood.warmth))
    == [(2, 100), (2, 13), (2, 100), (1, 50), (2, 100), (2, 45)]
  colony.penguin(:bobbin).fullness = penguin.full

  tab = open_with(colony, width: 1366, height: 768)
  warning = css("#pair-lifebuoy .nest-warning")
  tab.click("Feed Wren")
  expect card_and_label(tab, :lifebuoy) == ("26 cm · needs 2", red) and warned(tab).has(:lifebuoy)
  expect tab.texts(warning) == ["Loses an egg without 2 pebbles or full warmth."]

  for _ in 0..2 { tab.click("Feed Bobbin") }
  next_frame()
  expect tab.count(warning) == 0 and warned(tab) == [:front_seat, :splash_zone]
  expect card_and_label(tab, :lifebuoy) == ("26 cm · needs 2", red)
  expect tab.texts(css("#fish, #hint")) == ["1", "Bobbin couldn't eat another bite."]
}

test "a warning names a chick if the eggs will have hatched by the wave" {
  tab = open_with(sleeping_colony(now: moments.fifth_crest))
  expect tab.texts(css("#pair-splash_zone :is(.young, .nest-warning)"))
    == ["2 eggs, warm", "Loses a chick without 3 pebbles."]
}

test "on a phone, the Turnstile and the Photo Spot don't wear their neighbors' triangles" {
  set_time_limit(120s)
  tab = open_with(sleeping_colony(now: moments.awaiting_fifth_wave), width: 390, height: 800)
  for (safe, warned) in [(Home.turnstile, Home.front_seat), (Home.photo_spot, Home.lifebuoy)] {
    expect triangle_of(tab, warned) is not none
    (from, to) = (safe.center().plus(-60.0, -90.0), safe.center().plus(60.0, 20.0))
    expect gold_between(tab, from, to, 10.0) == []
  }
}

test "every triangle touches its own label, and is clear of every other nest, sitter and label" {
  set_time_limit(120s)
  (width, height) = each((1366, 768), (390, 800))
  (now, triangles) = each((moments.awaiting_fifth_wave, 3), (moments.awaiting_highest_wave, 6))
  tab = open_with(sleeping_colony(now: now), width: width, height: height)
  size = lettering(tab)
  labels = Home.all.map(home => {
    ends = label_ends(tab, home)
    around([ends[0].plus(0.0, -0.5 * size), ends[1].plus(0.0, 0.5 * size)], size / 4.0)
  })

  found = Home.all.filter_map(home => triangle_of(tab, home).map(middle => (home, middle)))
  expect found.size == triangles
  for (home, middle) in found {
    // The margin allows for the grid's step, and for the triangle's dark outline.
    face = gold_between(tab, middle.plus(-size, -size), middle.plus(size, size), size / 6.0)
    triangle = around(face, size / 3.0)
    expect triangle.overlaps(labels[Int(home)])
    for other in Home.all.filter(neighbor => neighbor != home) {
      // A pile may grow to any height, and takes its sitter up with it.
      pile = around([Point(other.x - 64.0, 0.0), other.center().plus(64.0, 27.0)], 0.0)
      expect not triangle.overlaps(pile) and not triangle.overlaps(labels[Int(other)])
      expect (middle.x - home.x).abs() < (middle.x - other.x).abs()
    }
  }
}

fn around(places: [Point], margin: F64) -> BoundingBox {
  (xs, ys) = (places.map(at => at.x).sorted(), places.map(at => at.y).sorted())
  BoundingBox {
    x: xs[0] - margin,
    y: ys[0] - margin,
    width: xs[xs.size - 1] - xs[0] + 2.0 * margin,
    height: ys[ys.size - 1] - ys[0] + 2.0 * margin,
  }
}
