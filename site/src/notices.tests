// Where the welcome and the review lie, and that nothing covers them.
import test_tabs { BrowserTab, css, wait }
import ./reading { is_review_in_window, says }
import ./rules/cast { Home }
import ./rules/colonies { after_years, sleeping_colony }
import ./rules/colony { Colony }
import ./rules/keeper
import ./rules/moments
import ./rules/waves
import ./visiting { erase, hand_over, open_with }

with test_tabs

test "on a phone, the first notice hides no tool, and the last card can be scrolled clear of it" {
  tab = open_with(sleeping_colony(), width: 390, height: 800)
  expect not tab.bounding_box(css(".notice")).overlaps(tab.bounding_box(css(".toolbelt")))
  tab.scroll_by(css("canvas"), 0.0, 3000.0)
  card = tab.bounding_box(css("#pair-lifebuoy"))
  expect card.y >= 0.0 and card.y + card.height <= tab.bounding_box(css(".notice")).y
}

// Fast forwards from a second before the last wave to the year's end.
fn rush_to_review(colony: Colony, width: Int, height: Int) -> BrowserTab {
  tab = open_with(colony, width: width, height: height)
  tab.click("Fast forward")
  tab.click("Play")
  wait(2s)
  tab
}

fn is_review_covered(tab: BrowserTab) -> Bool {
  review = tab.bounding_box(css(".year-end"))
  tab.bounding_boxes(css(".toast")).any(toast => toast.overlaps(review))
}

test "when the last wave costs two chicks, all of the review can be read at once" {
  set_time_limit(120s)
  var colony = sleeping_colony(now: moments.second_before_last_crest)
  for (home, count) in [(Home.turnstile, 3), (Home.photo_spot, 1), (Home.lifebuoy, 6)] {
    for _ in 0..count { keeper.give_pebble(edit colony, home) }
  }

  (width, height) = each((1366, 768), (390, 800))
  tab = rush_to_review(colony, width, height)
  expect tab.count(css(".toast")) == 2
  expect not is_review_covered(tab) and is_review_in_window(tab, height)
  tab.click("Diary")
  expect tab.texts(css(".timeline p"))[..2] == [
    "A shivering chick left the Splash Zone for the rescue center.",
    "A shivering chick left the Front Seat for the rescue center.",
  ]
}

test "no toast covers the longest review, whatever the window's size and however it's scrolled" {
  set_time_limit(120s)
  var colony = sleeping_colony(now: 99 * waves.year_ticks + moments.second_before_last_crest)
  for edit pair in colony.pairs { pair.this_year.soakings = 2 }
  (width, height) = each((1366, 768), (390, 800), (320, 568), (800, 600), (1000, 500), (1920, 1080))
  tab = rush_to_review(colony, width, height)
  expect tab.count(css(".toast")) == 3 and not is_review_covered(tab)
  if height >= 768 { expect is_review_in_window(tab, height) }
  for _ in 0..3 {
    tab.scroll_by(css(".year-end"), 0.0, 150.0)
    expect not is_review_covered(tab)
  }
}

test "on a tablet, a tap on the middle or the edge of Begin year begins it" {
  set_time_limit(120s)
  (chicks, height) = (each(11, 5), each(768, 600))
  colony = after_years([chicks; 9], young: 1)
  tab = open_with(colony, width: 1024, height: height, has_touch: true)
  for down in [22.0, 3.0, 41.0] {
    hand_over(tab, colony)
    tab.click("Play")
    wait(1500ms)
    button = tab.bounding_box("Begin year 11")
    expect button.height == 44.0
    tab.finger_down("Begin year 11", button.width / 2.0, down)
    tab.finger_up()
    expect tab.is_visible("Year 11") and tab.is_visible("Pause")
  }
}

// Phones and tablets, each side of every width where the layout changes, and desktops.
const windows = [
  (320, 568), (390, 800), (480, 260), (768, 1024), (769, 500), (960, 600), (961, 540), (1024, 600),
  (1024, 768), (1366, 500), (1920, 1080),
]

// A step fails if the pointer would hit something else.
fn point_at_corners(tab: BrowserTab, target: Str) {
  box = tab.bounding_box(target)
  for y in [4.0, box.height - 4.0] {
    for x in [4.0, box.width - 4.0] { tab.point_at(target, x, y) }
  }
}

type Notice = welcome | review | winning_review

test "at every size, nothing lies over the welcome, the review or their buttons" {
  set_time_limit(240s)
  (notice, has_messages) = (each(Notice.all), each(false, true))
  raised = [if notice == :winning_review { 11 } else { 5 }; 9]

  // The messages are toasts about the last wave, and that saving has failed.
  colony = after_years(
    raised,
    young: 12,
    tick: if has_messages { moments.second_before_last_crest } else { moments.last_second },
  )
  tab = open_with(colony, width: 1024, height: 768, has_touch: true)
  tab.set_storage_full(has_messages)
  tab.click("Fast forward")
  tab.click("Play")
  wait(2s)
  if notice == :welcome { erase(tab) }

  expect (tab.count(css(".toast")) > 0) == has_messages
  expect says(tab, "couldn't be saved") == has_messages
  for (width, height) in windows {
    tab.resize(width, height)
    box = tab.bounding_box(css(".notice"))
    expect box.x >= 0.0 and box.x + box.width <= F64(width)
    if width <= 768 { expect box.y >= 0.0 and box.y + box.height <= F64(height) }
    if has_messages {
      expect not tab.bounding_boxes(css(".toast")).any(toast => toast.overlaps(box))
    }

    point_at_corners(tab, css(".notice .primary"))
    tab.hover(css(if notice == :welcome { ".notice h2" } else { ".notice > small" }))
  }
}

test "a list of grudges that's open as the year ends doesn't lie over the review" {
  set_time_limit(120s)
  tab = open_with(after_years([5; 9], young: 1), width: 390, height: 800)
  tab.click("Play")
  tab.click("No grudges at the Turnstile")
  expect tab.count(css(".grudge-list")) == 1
  wait(1500ms)
  expect tab.is_visible("Begin year 11") and tab.count(css(".grudge-list")) == 0
}
