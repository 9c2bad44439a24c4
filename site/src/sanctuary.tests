// The sign, and the year that wins the sanctuary.
import test_tabs { BrowserTab, css, wait }
import ./picture { color_at, hex_at }
import ./reading { is_review_in_window }
import ./rules/colonies { after_years }
import ./visiting { erase, hand_over, open_with }

with test_tabs

// The sign as it's seen, with a dot for each dark letter, and then the board under it.
fn sign(tab: BrowserTab) -> Text {
  var seen = ""
  for i, letter in ["S", "P", "L", "A", "S", "H", "D", "O", "W", "N"] {
    (x, y) = if i == 9 { (836.0, 113.0) } else { (564.0 + F64(i) * 29.0, 104.0) }
    seen += if color_at(tab, x, y).r > 60 { letter } else { "." }
  }

  seen
    + if [610.0, 794.0].any(x => hex_at(tab, x, 153.0) == "#23705a") {
      " SANCTUARY"
    } else {
      " CLOSED"
    }
}

test "a letter is lit for every ten chicks of finished years, whatever is in the nests" {
  set_time_limit(120s)
  tab = open_with(after_years([9], young: 12), width: 1366, height: 768)
  expect sign(tab) == ".......... CLOSED"
  tab.click("Play")
  wait(2s)
  expect sign(tab) == "SP........ CLOSED"
  expect tab.texts(css(".progress")) == ["21 of 100 chicks in all, toward a sanctuary."]
  hand_over(tab, after_years([11; 9], young: 12))
  expect sign(tab) == "SPLASHDOW. CLOSED"
}

test "the year that reaches 100 wins the sanctuary, which is kept until starting over" {
  set_time_limit(120s)
  (width, height) = each((1366, 768), (390, 800))
  tab = open_with(after_years([11; 9], young: 1), width: width, height: height)
  tab.click("Sound")
  tab.click("Play")
  wait(1500ms)
  expect sign(tab) == "SPLASHDOWN SANCTUARY"
  expect tab.texts(css(".celebration"))
    == ["Hooray! Every letter is lit! 100 of 100 chicks in all. Sanctuary won in year 10."]

  // All of the review shows, and it's below the sign and its board.
  (review, picture) = (tab.bounding_box(css(".year-end")), tab.bounding_box(css("canvas")))
  expect is_review_in_window(tab, height) and review.y >= picture.y + picture.height * 186.0 / 760.0
  for part in tab.bounding_boxes(css(".year-end > *")) {
    expect part.y >= review.y and part.y + part.height <= review.y + review.height
  }

  tab.click("Begin year 11")
  wait(500ms)
  expect tab.is_visible("Pause") and sign(tab) == "SPLASHDOWN SANCTUARY"
  hand_over(tab, after_years([11, 11, 11, 11, 11, 11, 11, 11, 11, 1], young: 8))
  tab.click("Play")
  wait(1500ms)
  expect tab.texts(css(".progress")) == ["108 of 100 chicks in all. Sanctuary won in year 10."]
  expect tab.count(css(".celebration")) == 0

  erase(tab)
  wait(500ms)
  expect sign(tab) == ".......... CLOSED"
}
