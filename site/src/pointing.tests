// The mouse, a finger and the crosshair. What each tool picks at a place is in aiming.tests.
import test_tabs { BrowserTab, becomes_true, css, wait }
import ./aiming { Tool }
import ./picture { click_at, has_ring, hex_at, hover_at, next_frame }
import ./reading { prize }
import ./rules/colonies { sleeping_colony }
import ./rules/keeper
import ./rules/moments
import ./stones
import ./visiting { open_with }

with test_tabs

test "on a phone, the page fits, a tap tosses a pebble and a scroll doesn't" {
  tab = open_with(sleeping_colony(now: moments.just_begun))
  tab.resize(376, 740)
  expect not tab.overflows_horizontally(css("html"))

  // The picture is 360 pixels wide, which puts the Splash Zone here.
  tab.finger_down(css("canvas"), 207.0, 144.0)
  tab.cancel_touch()
  expect tab.texts(css("#pebbles")) == ["10"]
  tab.finger_down(css("canvas"), 207.0, 144.0)
  tab.finger_up()
  expect tab.texts(css("#pair-splash_zone .prospect")) == ["24 cm · safe"]
}

test "a pebble can be left on the shore with only a keyboard" {
  tab = open_with(sleeping_colony(now: moments.just_begun))
  tab.press_in("How to play", "tab")
  tab.press("enter")
  expect tab.texts(css("#pebbles")) == ["9"]
  tab.press("3")
  expect tab.is_visible("Left on the shore by you")
}

test "each tool does from the keyboard just what it does from the mouse" {
  set_time_limit(120s)
  tab = open_with(sleeping_colony(now: moments.just_begun))
  tab.press("{Int(each(Tool.all)) + 1}")
  shown = css(".tools, .notebook")
  (untouched, before) = (tab.stored(:local, "colony"), tab.texts(shown))

  // The keys' aim starts at (600, 560), and goes to the Gift Shop.
  tab.press_in("How to play", "tab")
  for key in ["shift+left", "shift+left", "right", "shift+down", "shift+down", "up"] {
    tab.press(key)
  }

  tab.press("space")
  by_keys = tab.texts(shown)

  tab.store(:local, "colony", untouched)
  click_at(tab, Point(510.0, 650.0))
  expect by_keys != before and tab.texts(shown) == by_keys
}

test "the crosshair shows only while the keys are aiming, and Space spends nothing without it" {
  tab = open_with(sleeping_colony(now: moments.just_begun))
  click_at(tab, Point(300.0, 100.0))
  next_frame()
  tab.press("space")
  expect tab.texts(css("#pebbles")) == ["10"] and hex_at(tab, 600.0, 560.0) != "#1d2b3a"
  tab.press("shift+up")
  wait(500ms)
  expect hex_at(tab, 600.0, 510.0) == "#1d2b3a"
  tab.press("tab")
  wait(500ms)
  expect hex_at(tab, 600.0, 510.0) != "#1d2b3a"
}

// Pebbles 0 and 1 lie at these places, with nothing else near.
fn open_with_two(first: Point, second: Point, width: Int, height: Int) -> BrowserTab {
  var colony = sleeping_colony(now: moments.just_begun)
  for spot in [first, second] { keeper.scatter_pebble(edit colony, spot) }
  colony.prized = 119
  tab = open_with(colony, width: width, height: height)
  tab.press("3")
  tab
}

// Clicks without moving the mouse, and says whether that picked the one pebble that was ringed.
fn picks_the_ringed(tab: BrowserTab, spots: [Point]) -> Bool {
  ringed = [0, 1].filter(id => has_ring(tab, spots[id], 18.0))
  tab.pointer_down()
  tab.pointer_up()
  ringed.map(id => stones.name(id)) == [prize(tab)]
}

test "wherever in a pixel the mouse rests, a click picks what the ring shows" {
  set_time_limit(120s)
  spots = [Point(670.0, 720.0), Point(730.0, 720.0)]
  tab = open_with_two(spots[0], spots[1], 1366, 768)
  for i in 0..12 {
    hover_at(tab, Point(698.0 + F64(i) / 3.0, 720.0))
    next_frame()
    expect picks_the_ringed(tab, spots)
  }
}

test "when the page scrolls under a resting mouse, a click picks what the ring shows" {
  set_time_limit(120s)
  spots = [Point(700.0, 660.0), Point(700.0, 730.0)]
  tab = open_with_two(spots[0], spots[1], 950, 640)
  hover_at(tab, spots[0])
  next_frame()
  tab.press("down")
  expect becomes_true(10s, () => tab.bounding_box(css(".masthead")).y < -25.0)
  wait(1s)
  expect picks_the_ringed(tab, spots) and prize(tab) == "Lucky Granite"
}
