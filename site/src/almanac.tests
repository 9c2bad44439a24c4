import test_tabs { BrowserTab, css, wait }
import ./picture { color_at, hex_at }
import ./reading { says }
import ./rules/colonies { sleeping_colony }
import ./rules/keeper
import ./rules/luck { Luck }
import ./rules/moments
import ./rules/waves
import ./visiting { erase, hand_over, open_with }

with test_tabs

// The last second of the first year.
fn eventful_year() -> Colony {
  var colony = sleeping_colony(now: moments.last_second)
  colony.pair(:turnstile).this_year = Luck { robbed: 7, stolen: 1 }
  colony.pair(:front_seat).this_year = Luck { robbed: 2, stolen: 8 }
  colony.pair(:splash_zone).this_year = Luck { soakings: 3 }
  _ = colony.pair(:splash_zone).brood.meet_wave(22, 44, moments.last_crest)
  colony
}

test "a year ends with a review, and the pairs come back as it said they would" {
  tab = open_with(eventful_year())
  tab.click("Play")
  wait(3s)
  tab.reload()
  expect tab.is_visible("Year 1: 11 of 12 chicks raised") and tab.is_visible("Splash Zone: 1 chick")
  moods: List<Text> = ["Suspicious", "Brazen", "Smug", "Wave-shy", "Smug", "Smug"]
  expect tab.texts(css(".review em")) == moods

  tab.click("Toss a pebble to the Lifebuoy")
  expect tab.is_visible("The season is over. Begin the next year first.")
  tab.click("Begin year 2")
  expect tab.is_visible("Year 2") and tab.texts(css(".outlook")) == moods
}

test "the almanac has a row for each pair, once a year is over" {
  tab = open_with(eventful_year())
  tab.click("Almanac")
  expect tab.is_visible("The first year isn't over yet.")
  tab.click("Close")
  tab.click("Play")
  wait(3s)
  tab.click("Begin year 2")
  tab.click("Almanac")
  rows = tab.texts(css("tbody td, tbody th")).chunks(7).map(cells => cells.join(" "))
  expect rows == [
    "Turnstile Hopeful 1 2 0 7 1",
    "Front Seat Hopeful 1 2 0 2 8",
    "Gift Shop Hopeful 1 2 0 0 0",
    "Splash Zone Hopeful 1 1 3 0 0",
    "Photo Spot Hopeful 1 2 0 0 0",
    "Lifebuoy Hopeful 1 2 0 0 0",
  ]
}

// Fast forwards from a second before the last wave to the year's end.
fn rush_to_review(colony: Colony, width: Int, height: Int) -> BrowserTab {
  tab = open_with(colony, width: width, height: height)
  tab.click("Fast forward")
  tab.click("Play")
  wait(2s)
  tab
}

fn is_review_covered(tab: BrowserTab) -> Bool {
  review = tab.bounding_box(css(".year-end"))
  tab.bounding_boxes(css(".toast")).any(toast => toast.overlaps(review))
}

fn is_review_in_window(tab: BrowserTab, height: Int) -> Bool {
  review = tab.bounding_box(css(".year-end"))
  review.y >= 0.0 and review.y + review.height <= F64(height)
}

test "when the last wave costs two chicks, all of the review can be read at once" {
  set_time_limit(120s)
  var colony = sleeping_colony(now: moments.second_before_last_crest)
  for (home, count) in [(Home.turnstile, 3), (Home.photo_spot, 1), (Home.lifebuoy, 6)] {
    for _ in 0..count { keeper.give_pebble(edit colony, home) }
  }

  (width, height) = each((1366, 768), (390, 800))
  tab = rush_to_review(colony, width, height)
  expect tab.count(css(".toast")) == 2
  expect not is_review_covered(tab) and is_review_in_window(tab, height)
  tab.click("Diary")
  expect tab.texts(css(".timeline p"))[..2] == [
    "A shivering chick left the Splash Zone for the rescue center.",
    "A shivering chick left the Front Seat for the rescue center.",
  ]
}

test "no toast covers the longest review, whatever the window's size and however it's scrolled" {
  set_time_limit(120s)
  var colony = sleeping_colony(now: 99 * waves.year_ticks + moments.second_before_last_crest)
  for edit pair in colony.pairs { pair.this_year.soakings = 2 }
  (width, height) = each((1366, 768), (390, 800), (320, 568), (800, 600), (1000, 500), (1920, 1080))
  tab = rush_to_review(colony, width, height)
  expect tab.count(css(".toast")) == 3 and not is_review_covered(tab)
  if height >= 768 { expect is_review_in_window(tab, height) }
  for _ in 0..3 {
    tab.scroll_by(css(".year-end"), 0.0, 150.0)
    expect not is_review_covered(tab)
  }
}

// The year after these, each of which raised this many chicks.
fn after_years(raised: [Int], young: Int, tick: Size = moments.last_second) -> Colony {
  var colony = sleeping_colony(now: raised.size * waves.year_ticks + tick)
  for i, edit pair in colony.pairs {
    pair.past_years = raised.map(chicks => Luck { chicks: (chicks - 2 * i).clamp(0, 2) })
    pair.this_year.soakings = 2
    while pair.brood.young > (young - 2 * i).clamp(0, 2) { _ = pair.brood.meet_wave(0, 50, 0) }
  }

  colony
}

// The sign as it's seen, with a dot for each dark letter, and then the board under it.
fn sign(tab: BrowserTab) -> Text {
  var seen = ""
  for i, letter in ["S", "P", "L", "A", "S", "H", "D", "O", "W", "N"] {
    (x, y) = if i == 9 { (836.0, 113.0) } else { (564.0 + F64(i) * 29.0, 104.0) }
    seen += if color_at(tab, x, y).r > 60 { letter } else { "." }
  }

  seen
    + if [610.0, 794.0].any(x => hex_at(tab, x, 153.0) == "#23705a") {
      " SANCTUARY"
    } else {
      " CLOSED"
    }
}

test "a letter is lit for every ten chicks of finished years, whatever is in the nests" {
  set_time_limit(120s)
  tab = open_with(after_years([9], young: 12), width: 1366, height: 768)
  expect sign(tab) == ".......... CLOSED"
  tab.click("Play")
  wait(2s)
  expect sign(tab) == "SP........ CLOSED"
  expect tab.texts(css(".progress")) == ["21 of 100 chicks in all, toward a sanctuary."]
  hand_over(tab, after_years([11; 9], young: 12))
  expect sign(tab) == "SPLASHDOW. CLOSED"
}

test "the year that reaches 100 wins the sanctuary, which is kept until starting over" {
  set_time_limit(120s)
  (width, height) = each((1366, 768), (390, 800))
  tab = open_with(after_years([11; 9], young: 1), width: width, height: height)
  tab.click("Sound")
  tab.click("Play")
  wait(1500ms)
  expect sign(tab) == "SPLASHDOWN SANCTUARY"
  expect tab.texts(css(".celebration"))
    == ["Hooray! Every letter is lit! 100 of 100 chicks in all. Sanctuary won in year 10."]

  // All of the review shows, and it's below the sign and its board.
  (review, picture) = (tab.bounding_box(css(".year-end")), tab.bounding_box(css("canvas")))
  expect is_review_in_window(tab, height) and review.y >= picture.y + picture.height * 186.0 / 760.0
  for part in tab.bounding_boxes(css(".year-end > *")) {
    expect part.y >= review.y and part.y + part.height <= review.y + review.height
  }

  tab.click("Begin year 11")
  wait(500ms)
  expect tab.is_visible("Pause") and sign(tab) == "SPLASHDOWN SANCTUARY"
  hand_over(tab, after_years([11, 11, 11, 11, 11, 11, 11, 11, 11, 1], young: 8))
  tab.click("Play")
  wait(1500ms)
  expect tab.texts(css(".progress")) == ["108 of 100 chicks in all. Sanctuary won in year 10."]
  expect tab.count(css(".celebration")) == 0

  erase(tab)
  wait(500ms)
  expect sign(tab) == ".......... CLOSED"
}

test "on a tablet, a tap on the middle or the edge of Begin year begins it" {
  set_time_limit(120s)
  (chicks, height) = (each(11, 5), each(768, 600))
  colony = after_years([chicks; 9], young: 1)
  tab = open_with(colony, width: 1024, height: height, has_touch: true)
  for down in [22.0, 3.0, 41.0] {
    hand_over(tab, colony)
    tab.click("Play")
    wait(1500ms)
    button = tab.bounding_box("Begin year 11")
    expect button.height == 44.0
    tab.finger_down("Begin year 11", button.width / 2.0, down)
    tab.finger_up()
    expect tab.is_visible("Year 11") and tab.is_visible("Pause")
  }
}

// Phones and tablets, each side of every width where the layout changes, and desktops.
const windows = [
  (320, 568), (390, 800), (480, 260), (768, 1024), (769, 500), (960, 600), (961, 540), (1024, 600),
  (1024, 768), (1366, 500), (1920, 1080),
]

// A step fails if the pointer would hit something else.
fn point_at_corners(tab: BrowserTab, target: Str) {
  box = tab.bounding_box(target)
  for y in [4.0, box.height - 4.0] {
    for x in [4.0, box.width - 4.0] { tab.point_at(target, x, y) }
  }
}

type Notice = welcome | review | winning_review

test "at every size, nothing lies over the welcome, the review or their buttons" {
  set_time_limit(240s)
  (notice, has_messages) = (each(Notice.all), each(false, true))
  raised = [if notice == :winning_review { 11 } else { 5 }; 9]

  // The messages are toasts about the last wave, and that saving has failed.
  colony = after_years(
    raised,
    young: 12,
    tick: if has_messages { moments.second_before_last_crest } else { moments.last_second },
  )
  tab = open_with(colony, width: 1024, height: 768, has_touch: true)
  tab.set_storage_full(has_messages)
  tab.click("Fast forward")
  tab.click("Play")
  wait(2s)
  if notice == :welcome { erase(tab) }

  expect (tab.count(css(".toast")) > 0) == has_messages
  expect says(tab, "couldn't be saved") == has_messages
  for (width, height) in windows {
    tab.resize(width, height)
    box = tab.bounding_box(css(".notice"))
    expect box.x >= 0.0 and box.x + box.width <= F64(width)
    if width <= 768 { expect box.y >= 0.0 and box.y + box.height <= F64(height) }
    if has_messages {
      expect not tab.bounding_boxes(css(".toast")).any(toast => toast.overlaps(box))
    }

    point_at_corners(tab, css(".notice .primary"))
    tab.hover(css(if notice == :welcome { ".notice h2" } else { ".notice > small" }))
  }
}

test "a list of grudges that's open as the year ends doesn't lie over the review" {
  set_time_limit(120s)
  tab = open_with(after_years([5; 9], young: 1), width: 390, height: 800)
  tab.click("Play")
  tab.click("No grudges at the Turnstile")
  expect tab.count(css(".grudge-list")) == 1
  wait(1500ms)
  expect tab.is_visible("Begin year 11") and tab.count(css(".grudge-list")) == 0
}
