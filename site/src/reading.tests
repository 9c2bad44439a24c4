// Helpers that read what the page says, and where it says it.
import test_tabs { BoundingBox, BrowserTab, css, role }
import ./picture { hex_at }
import ./rules/cast { Home }

pub fn says(tab: BrowserTab, words: Str) -> Bool { tab.has_text(css("body"), words) }

// What a nest's card says, and how many pebbles the bucket holds.
pub fn card_and_bucket(tab: BrowserTab, home: Home) -> List<Text> {
  tab.texts(css("#pair-{home.name} .prospect")) + tab.texts(css("#pebbles"))
}

pub const nothing_to_take = "There's nothing to take back."

pub fn looks_unavailable(tab: BrowserTab) -> Bool { tab.count(css(".take-back.refused")) == 1 }

// Take back looks unavailable, and a press says why and changes nothing that's shown or saved.
pub fn expect_no_take_back(tab: BrowserTab, reason: Str) {
  shown = css(".forecast, .tools, .cards")
  before = (tab.texts(shown), tab.stored(:local, "colony"))
  expect looks_unavailable(tab)
  tab.click("Take back")
  expect tab.texts(css("#hint")) == [reason]
  expect (tab.texts(shown), tab.stored(:local, "colony")) == before
}

// The colors of a nest's label.
pub const red = "#c8362b"
pub const green = "#23705a"
pub const blue = "#1b55b0"
pub const gray = "#756f68"

// What a nest's card says, and the color of its label in the picture.
pub fn card_and_label(tab: BrowserTab, home: Home) -> (Text, Text) {
  (tab.texts(css("#pair-{home.name} .prospect"))[0], hex_at(tab, home.x, home.center().y + 29.5))
}

pub fn offer(tab: BrowserTab) -> Text { tab.texts(css("#offer"))[0] }

pub fn row_of_waves(tab: BrowserTab) -> Text { tab.texts(css(".forecast li")).join(", ") }

pub fn prize(tab: BrowserTab) -> Text { tab.texts(css(".leaf h2")).join("") }

pub fn is_review_in_window(tab: BrowserTab, height: Int) -> Bool {
  review = tab.bounding_box(css(".year-end"))
  review.y >= 0.0 and review.y + review.height <= F64(height)
}

pub fn encloses(outer: BoundingBox, inner: BoundingBox) -> Bool {
  outer.x <= inner.x
    and outer.y <= inner.y
    and inner.x + inner.width <= outer.x + outer.width
    and inner.y + inner.height <= outer.y + outer.height
}

// Opens a pair's grudges, checks that the window shows them whole, and returns what they say.
pub fn read_grudges(tab: BrowserTab, home: Home, width: Int, height: Int) -> List<Text> {
  tab.click("Grudges at the {home.title}")
  window = BoundingBox { x: 0.0, y: 0.0, width: F64(width), height: F64(height) }
  panel = tab.bounding_box(role(:dialog))
  expect encloses(window, panel)
  expect tab.bounding_boxes(css(".resentment")).all(names => encloses(panel, names))
  expect not tab.overflows_horizontally(css(".resentment"))
  lists = tab.texts(css(".resentment"))
  tab.press("escape")
  lists
}

const laptop = BoundingBox { x: 0.0, y: 0.0, width: 1366.0, height: 768.0 }

// Whether all of these show whole at 1366 by 768, as the page and the notebook are now scrolled.
pub fn are_in_view(tab: BrowserTab, target: Str) -> Bool {
  leaf = tab.bounding_box(css(".leaf"))
  tab.bounding_boxes(target).all(part => encloses(leaf, part) and encloses(laptop, part))
}

// Whether each match lies within the window's width, and holds all of its own words.
pub fn are_whole(tab: BrowserTab, target: Str, width: Int) -> Bool {
  tab.bounding_boxes(target).all(box => box.x >= 0.0 and box.x + box.width <= F64(width))
    and not tab.overflows_horizontally(target)
}
