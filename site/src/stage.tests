import test_tabs { BoundingBox, BrowserTab, css, wait }
import ./picture { click_at, color_at, hex_at, next_frame }
import ./rules/cast { Bird, Home }
import ./rules/colonies { sleeping_colony }
import ./rules/colony { Colony }
import ./rules/keeper
import ./rules/luck { Luck }
import ./rules/moments
import ./rules/waves
import ./stones
import ./visiting { hand_over, open_with }

with test_tabs

test "the first wave runs up the shore as far as its height, and no farther" {
  tab = open_with(sleeping_colony())
  before = color_at(tab, 20.0, 540.0)
  tab.click("Play")
  wait(16s)
  (below, above) = (color_at(tab, 20.0, 540.0), color_at(tab, 20.0, 615.0))
  expect before.r > before.b and below.b > below.r and above.r > above.b
}

test "each nest is drawn from its own pebbles, under a guard in its own color" {
  tab = open_with(sleeping_colony())

  // The fifth pebble in the Gift Shop is number 24, a piece of sea glass.
  expect hex_at(tab, 507.0, 673.0) == "#4fc9a8"
  expect hex_at(tab, 514.0, 602.0) == "#4aa85c"
}

test "a pile is drawn in the order that its pebbles came" {
  var colony = sleeping_colony(now: moments.just_begun)
  colony.prized = 9
  for _ in 0..3 { keeper.give_pebble(edit colony, :splash_zone) }
  colony.prized = 2
  tab = open_with(colony)
  for i, id in [9, 0, 1] {
    at = layout.slot(:splash_zone, 5 + i)
    expect hex_at(tab, at.x, at.y + 2.0) == stones.kind(id).color
  }
}

test "a guard lights the ground on the side that it faces, and only while awake" {
  var colony = sleeping_colony(now: moments.just_begun)
  colony.start(:duchess, :guard(1000))
  tab = open_with(colony)
  (ahead, behind) = (color_at(tab, 435.0, 680.0), color_at(tab, 720.0, 680.0))
  (asleep, unlit) = (color_at(tab, 795.0, 640.0), color_at(tab, 680.0, 640.0))
  expect ahead.b > behind.b + 15 and (asleep.b - unlit.b).abs() <= 2
}

test "a nest shows only the eggs that it still has" {
  var colony = sleeping_colony(now: moments.just_begun)
  _ = colony.pair(:splash_zone).brood.meet_wave(22, 40, 1)
  colony.now = 100
  tab = open_with(colony)
  expect hex_at(tab, 663.0, 460.0) == "#a9d4f2" and hex_at(tab, 717.0, 460.0) != "#a9d4f2"
  expect hex_at(tab, 303.0, 480.0) == "#fff6e0" and hex_at(tab, 357.0, 480.0) == "#fff6e0"
}

test "the dashed line lies where the ground is as high as the next wave" {
  tab = open_with(sleeping_colony(now: moments.just_begun))
  (at_22_cm, at_23_cm) = (color_at(tab, 759.0, 580.0), color_at(tab, 759.0, 590.0))
  expect at_22_cm.b > at_22_cm.r and at_23_cm.r > at_23_cm.b
}

fn awaiting_wave(height: Int) -> Colony {
  var colony = sleeping_colony()
  for seed in 0..20 {
    for cycle in 0..5 * waves.waves_a_year {
      colony.seed = seed
      colony.now = cycle * waves.cycle_ticks + 1
      if colony.next_wave() == height { return colony }
    }
  }

  panic("no wave is that high")
}

// Whether there's a blue dash this far down the picture, in a column of bare sand.
fn has_line_at(tab: BrowserTab, y: F64) -> Bool {
  color = color_at(tab, 347.0, y)
  color.b > color.r
}

test "a wave of 39 cm has a line, and one that will cover the whole shore has none" {
  height = each(39, 40, 55)
  tab = open_with(awaiting_wave(height), width: 1366, height: 768)
  labels = [hex_at(tab, 1115.0, 753.0), hex_at(tab, 660.0, 221.0)].map(color => color == "#17708a")
  expect labels == [height == 39, height > 39]
  expect has_line_at(tab, 750.0) == (height == 39)
  expect not has_line_at(tab, 755.0) and not has_line_at(tab, 759.5)
}

test "for every wave that the machine makes, the only line is at that wave's own height" {
  set_time_limit(120s)
  tab = open_with(sleeping_colony(now: moments.just_begun), width: 1366, height: 768)
  lowest = each(22, 29, 36, 43, 50)
  for height in lowest..lowest + 7 {
    hand_over(tab, awaiting_wave(height))
    own = shore.contour(F64(height))
    for y in [own - 10.0, own, own + 10.0, 750.0, 755.0, 759.5] {
      if y < shore.depth { expect has_line_at(tab, y) == (y == own) }
    }
  }
}

test "the wheel is seen to turn in a paused game, and stays turned" {
  set_time_limit(120s)
  tab = open_with(sleeping_colony(now: moments.just_begun))
  is_still = each(false, true)
  tab.set_reduced_motion(is_still)
  spoke = "#8f352f"
  expect hex_at(tab, 969.0, 198.0) == spoke and hex_at(tab, 974.0, 185.0) != spoke
  tab.press("v")
  next_frame()
  expect (hex_at(tab, 974.0, 185.0) == spoke) == is_still
  wait(1s)
  expect hex_at(tab, 969.0, 198.0) != spoke and hex_at(tab, 974.0, 185.0) == spoke
}

test "the line and the water go by a wave's changed height" {
  set_time_limit(120s)
  tab = open_with(sleeping_colony(now: 650), width: 1366, height: 768)
  for _ in 0..3 { tab.press("v") }
  next_frame()
  expect has_line_at(tab, 640.0) and not has_line_at(tab, 580.0)
  tab.click("Play")
  wait(5250ms)
  (below, above) = (color_at(tab, 20.0, 615.0), color_at(tab, 20.0, 680.0))
  expect below.b > below.r and above.r > above.b
}

// Where the picture is, and every button but a notice's own.
fn places(tab: BrowserTab) -> List<BoundingBox> {
  tab.bounding_boxes(css("canvas, :is(.masthead, .toolbelt, .notebook) button"))
}

test "neither playing, a turn, a refusal nor a warning moves a button" {
  set_time_limit(120s)
  (width, height) = each((1366, 768), (390, 800))
  tab = open_with(Colony(1), width: width, height: height)
  at_first = places(tab)
  for key in ["2", "v", "v", "v", "v", "p", "f"] {
    tab.press(key)
    expect places(tab) == at_first
  }

  expect tab.count(css(".stakes")) == 1
  for _ in 0..6 {
    wait(1s)
    expect places(tab) == at_first
  }

  // Every nest has a warning of the sixth year's last wave, and then the year ends.
  hand_over(tab, sleeping_colony(now: moments.awaiting_highest_wave))
  expect tab.count(css(".stakes")) == 6 and places(tab) == at_first
  tab.press("p")
  wait(2s)
  expect tab.is_visible("Begin year 7") and places(tab) == at_first
  expect not tab.overflows_horizontally(css("html"))
}

test "Take back shows with no scrolling, and neither it, a toss nor a refusal moves a button" {
  set_time_limit(120s)
  (width, height) = each((1366, 768), (390, 800), (1366, 620))
  tab = open_with(sleeping_colony(now: moments.awaiting_fifth_wave), width: width, height: height)
  (at_first, button) = (places(tab), tab.bounding_box("Take back"))
  expect tab.bounding_boxes(css(".tools button")).all(tool => tool.height == button.height)
  for part in [button, tab.bounding_box(css("#hint"))] {
    expect 0.0 <= part.x and part.x + part.width <= F64(width)
    expect 0.0 <= part.y and part.y + part.height <= F64(height)
  }

  click_at(tab, Home.gift_shop.center())
  expect tab.texts(css("#pebbles")) == ["9"] and places(tab) == at_first
  for _ in 0..2 {
    tab.click("Take back")
    expect tab.texts(css("#pebbles")) == ["10"] and places(tab) == at_first
  }

  expect tab.count(css(".complaint")) == 1 and not tab.overflows_horizontally(css("html"))
}

// Whether each match lies within the window's width, and holds all of its own words.
fn are_whole(tab: BrowserTab, target: Str, width: Int) -> Bool {
  tab.bounding_boxes(target).all(box => box.x >= 0.0 and box.x + box.width <= F64(width))
    and not tab.overflows_horizontally(target)
}

test "a small phone shows every tool and tab whole, and no toss, take-back or turn moves a button" {
  set_time_limit(120s)
  (width, height) = each((360, 740), (320, 640))
  tab = open_with(sleeping_colony(now: moments.awaiting_fifth_wave), width: width, height: height)
  at_first = places(tab)
  for key in ["enter", "z", "v"] {
    expect not tab.overflows_horizontally(css("html"))
    expect are_whole(tab, css(".toolbelt button, [role=tablist], .notebook > button"), width)
    if key == "enter" { click_at(tab, Home.gift_shop.center()) } else { tab.press(key) }
    expect places(tab) == at_first
  }

  expect tab.texts(css("#pebbles, #fish")) == ["10", "4"]
}

// It has 100 pebbles in the bucket, a year on record, and the longest words that a card can have.
fn wordy_colony() -> Colony {
  var colony = sleeping_colony(now: moments.awaiting_highest_wave)
  for home in [Home.splash_zone, Home.front_seat, Home.photo_spot, Home.lifebuoy] {
    for id in colony.pebbles.at(:nest(home)) { colony.move(id, :pool) }
  }

  colony.dredge(90)
  colony.pair(:gift_shop).on_duty = :monty
  for edit pair in colony.pairs {
    pair.past_years = [Luck { robbed: 9 }]
    _ = pair.brood.meet_wave(30, 30, 0)
  }

  for bird in Bird.all {
    colony.start(bird, if colony.is_on_duty(bird) { :return_to_nest } else { :fetch(0) })
  }

  colony
}

// The narrowest, some common phones, and each side of every width where the layout changes.
const widths = [320, 344, 360, 375, 390, 412, 480, 481, 600, 768, 769, 960, 961, 1056, 1057]

test "from 320 pixels up, every part of the page fits, with each button and tab whole" {
  set_time_limit(240s)
  tab = open_with(wordy_colony(), has_touch: each(true, false))
  expect tab.texts(css("#pebbles")) == ["100"]
  for part in ["Pairs", "Prized pebble", "Diary", "Almanac", "How to play", "Start over"] {
    tab.click(part)
    next_frame()
    controls = css("button, [role=tablist], [role=tab], article, dialog, .leaf")
    var too_narrow = List<Int>()
    for width in widths {
      tab.resize(width, 740)
      if tab.overflows_horizontally(css("html")) or not are_whole(tab, controls, width) {
        too_narrow.push(width)
      }
    }

    expect (part, too_narrow) == (part, [])
    tab.press("escape")
  }
}

test "at a phone's widths, no button moves as a count or a label gets shorter" {
  set_time_limit(120s)
  tab = open_with(wordy_colony(), has_touch: each(true, false))
  for width in widths.filter(narrow => narrow <= 480) {
    tab.resize(width, 740)
    hand_over(tab, wordy_colony())
    at_first = places(tab)
    hand_over(tab, sleeping_colony(now: moments.just_begun))
    expect places(tab) == at_first
  }
}
