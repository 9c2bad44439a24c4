// What the picture shows. Its labels and warnings are in labels.tests and warnings.tests.
import test_tabs { BrowserTab, wait }
import ./art/layout
import ./picture { color_at, hex_at, next_frame }
import ./rules/colonies { sleeping_colony }
import ./rules/colony { Colony }
import ./rules/keeper
import ./rules/moments
import ./rules/waves
import ./stones
import ./visiting { hand_over, open_with }

with test_tabs

test "the first wave runs up the shore as far as its height, and no farther" {
  tab = open_with(sleeping_colony())
  before = color_at(tab, 20.0, 540.0)
  tab.click("Play")
  wait(16s)
  (below, above) = (color_at(tab, 20.0, 540.0), color_at(tab, 20.0, 615.0))
  expect before.r > before.b and below.b > below.r and above.r > above.b
}

test "each nest is drawn from its own pebbles, under a guard in its own color" {
  tab = open_with(sleeping_colony())

  // The fifth pebble in the Gift Shop is number 24, a piece of sea glass.
  expect hex_at(tab, 507.0, 673.0) == "#4fc9a8"
  expect hex_at(tab, 514.0, 602.0) == "#4aa85c"
}

test "a pile is drawn in the order that its pebbles came" {
  var colony = sleeping_colony(now: moments.just_begun)
  colony.prized = 9
  for _ in 0..3 { keeper.give_pebble(edit colony, :splash_zone) }
  colony.prized = 2
  tab = open_with(colony)
  for i, id in [9, 0, 1] {
    at = layout.slot(:splash_zone, 5 + i)
    expect hex_at(tab, at.x, at.y + 2.0) == stones.kind(id).color
  }
}

test "a guard lights the ground on the side that it faces, and only while awake" {
  var colony = sleeping_colony(now: moments.just_begun)
  colony.start(:duchess, :guard(1000))
  tab = open_with(colony)
  (ahead, behind) = (color_at(tab, 435.0, 680.0), color_at(tab, 720.0, 680.0))
  (asleep, unlit) = (color_at(tab, 795.0, 640.0), color_at(tab, 680.0, 640.0))
  expect ahead.b > behind.b + 15 and (asleep.b - unlit.b).abs() <= 2
}

test "a nest shows only the eggs that it still has" {
  var colony = sleeping_colony(now: moments.just_begun)
  _ = colony.pair(:splash_zone).brood.meet_wave(22, 40, 1)
  colony.now = 100
  tab = open_with(colony)
  expect hex_at(tab, 663.0, 460.0) == "#a9d4f2" and hex_at(tab, 717.0, 460.0) != "#a9d4f2"
  expect hex_at(tab, 303.0, 480.0) == "#fff6e0" and hex_at(tab, 357.0, 480.0) == "#fff6e0"
}

test "the dashed line lies where the ground is as high as the next wave" {
  tab = open_with(sleeping_colony(now: moments.just_begun))
  (at_22_cm, at_23_cm) = (color_at(tab, 759.0, 580.0), color_at(tab, 759.0, 590.0))
  expect at_22_cm.b > at_22_cm.r and at_23_cm.r > at_23_cm.b
}

fn awaiting_wave(height: Int) -> Colony {
  var colony = sleeping_colony()
  for seed in 0..20 {
    for cycle in 0..5 * waves.waves_a_year {
      colony.seed = seed
      colony.now = cycle * waves.cycle_ticks + 1
      if colony.next_wave() == height { return colony }
    }
  }

  panic("no wave is that high")
}

// Whether there's a blue dash this far down the picture, in a column of bare sand.
fn has_line_at(tab: BrowserTab, y: F64) -> Bool {
  color = color_at(tab, 347.0, y)
  color.b > color.r
}

test "a wave of 39 cm has a line, and one that will cover the whole shore has none" {
  height = each(39, 40, 55)
  tab = open_with(awaiting_wave(height), width: 1366, height: 768)
  labels = [hex_at(tab, 1115.0, 753.0), hex_at(tab, 660.0, 221.0)].map(color => color == "#17708a")
  expect labels == [height == 39, height > 39]
  expect has_line_at(tab, 750.0) == (height == 39)
  expect not has_line_at(tab, 755.0) and not has_line_at(tab, 759.5)
}

test "for every wave that the machine makes, the only line is at that wave's own height" {
  set_time_limit(120s)
  tab = open_with(sleeping_colony(now: moments.just_begun), width: 1366, height: 768)
  lowest = each(22, 29, 36, 43, 50)
  for height in lowest..lowest + 7 {
    hand_over(tab, awaiting_wave(height))
    own = shore.contour(F64(height))
    for y in [own - 10.0, own, own + 10.0, 750.0, 755.0, 759.5] {
      if y < shore.depth { expect has_line_at(tab, y) == (y == own) }
    }
  }
}

test "the wheel is seen to turn in a paused game, and stays turned" {
  set_time_limit(120s)
  tab = open_with(sleeping_colony(now: moments.just_begun))
  is_still = each(false, true)
  tab.set_reduced_motion(is_still)
  spoke = "#8f352f"
  expect hex_at(tab, 969.0, 198.0) == spoke and hex_at(tab, 974.0, 185.0) != spoke
  tab.press("v")
  next_frame()
  expect (hex_at(tab, 974.0, 185.0) == spoke) == is_still
  wait(1s)
  expect hex_at(tab, 969.0, 198.0) != spoke and hex_at(tab, 974.0, 185.0) == spoke
}

test "the line and the water go by a wave's changed height" {
  set_time_limit(120s)
  tab = open_with(sleeping_colony(now: 650), width: 1366, height: 768)
  for _ in 0..3 { tab.press("v") }
  next_frame()
  expect has_line_at(tab, 640.0) and not has_line_at(tab, 580.0)
  tab.click("Play")
  wait(5250ms)
  (below, above) = (color_at(tab, 20.0, 615.0), color_at(tab, 20.0, 680.0))
  expect below.b > below.r and above.r > above.b
}
