// Nothing that happens in the game moves a button.
import test_tabs { BoundingBox, BrowserTab, css, wait }
import ./picture { click_at }
import ./reading { are_in_view, are_whole, encloses, read_grudges }
import ./rules/cast { Home }
import ./rules/colonies { embattled_colony, feuding_colony, sleeping_colony, wordy_colony }
import ./rules/colony { Colony }
import ./rules/moments
import ./visiting { hand_over, open_with, widths }

with test_tabs

// Where the picture is, and every button but a notice's own.
fn places(tab: BrowserTab) -> List<BoundingBox> {
  tab.bounding_boxes(css("canvas, :is(.masthead, .toolbelt, .notebook) button"))
}

test "neither playing, a turn, a refusal nor a warning moves a button" {
  set_time_limit(120s)
  (width, height) = each((1366, 768), (390, 800))
  tab = open_with(Colony(1), width: width, height: height)
  at_first = places(tab)
  for key in ["2", "v", "v", "v", "v", "p", "f"] {
    tab.press(key)
    expect places(tab) == at_first
  }

  expect tab.count(css(".nest-warning")) == 1
  for _ in 0..6 {
    wait(1s)
    expect places(tab) == at_first
  }

  // Every nest has a warning of the sixth year's last wave, and then the year ends.
  hand_over(tab, sleeping_colony(now: moments.awaiting_highest_wave))
  expect tab.count(css(".nest-warning")) == 6 and places(tab) == at_first
  tab.press("p")
  wait(2s)
  expect tab.is_visible("Begin year 7") and places(tab) == at_first
  expect not tab.overflows_horizontally(css("html"))
}

test "Take back shows with no scrolling, and neither it, a toss nor a refusal moves a button" {
  set_time_limit(120s)
  (width, height) = each((1366, 768), (390, 800), (1366, 620))
  tab = open_with(sleeping_colony(now: moments.awaiting_fifth_wave), width: width, height: height)
  (at_first, button) = (places(tab), tab.bounding_box("Take back"))
  expect tab.bounding_boxes(css(".tools button")).all(tool => tool.height == button.height)
  for part in [button, tab.bounding_box(css("#hint"))] {
    expect 0.0 <= part.x and part.x + part.width <= F64(width)
    expect 0.0 <= part.y and part.y + part.height <= F64(height)
  }

  click_at(tab, Home.gift_shop.center())
  expect tab.texts(css("#pebbles")) == ["9"] and places(tab) == at_first
  for _ in 0..2 {
    tab.click("Take back")
    expect tab.texts(css("#pebbles")) == ["10"] and places(tab) == at_first
  }

  expect tab.count(css(".complaint")) == 1 and not tab.overflows_horizontally(css("html"))
}

test "a small phone shows every tool and tab whole, and no toss, take-back or turn moves a button" {
  set_time_limit(120s)
  (width, height) = each((360, 740), (320, 640))
  tab = open_with(sleeping_colony(now: moments.awaiting_fifth_wave), width: width, height: height)
  at_first = places(tab)
  for key in ["enter", "z", "v"] {
    expect not tab.overflows_horizontally(css("html"))
    expect are_whole(tab, css(".toolbelt button, [role=tablist], .notebook > button"), width)
    if key == "enter" { click_at(tab, Home.gift_shop.center()) } else { tab.press(key) }
    expect places(tab) == at_first
  }

  expect tab.texts(css("#pebbles, #fish")) == ["10", "4"]
}

test "at a phone's widths, no button moves as a count or a label gets shorter" {
  set_time_limit(120s)
  tab = open_with(wordy_colony(), has_touch: each(true, false))
  for width in widths.filter(narrow => narrow <= 480) {
    tab.resize(width, 740)
    hand_over(tab, wordy_colony())
    at_first = places(tab)
    hand_over(tab, sleeping_colony(now: moments.just_begun))
    expect places(tab) == at_first
  }
}

test "at 1366 by 768, six warnings and eighteen buttons show with no scrolling" {
  set_time_limit(120s)
  tab = open_with(sleeping_colony(), width: 1366, height: 768)
  (buttons, at_first) = (css(".toss, .partner"), places(tab))
  hand_over(tab, sleeping_colony(now: moments.awaiting_highest_wave))
  expect tab.texts(css(".nest-warning"))
    == [8, 13, 5, 14, 7, 11].map(count => "Loses a chick without {count} pebbles.")
  expect are_in_view(tab, css(".nest-warning")) and are_in_view(tab, buttons)
  expect tab.count(buttons) == 18 and places(tab) == at_first
}

test "however many grudges there are, no button moves, and each pair's can be read whole" {
  set_time_limit(120s)
  (width, height) = each((1366, 768), (390, 800), (700, 800))
  tab = open_with(sleeping_colony(now: moments.just_begun), width: width, height: height)
  at_first = places(tab)
  for enemies in [1, 4, 9, 10] {
    hand_over(tab, feuding_colony(Home.all, enemies))
    expect tab.texts(css(".grudges")) == List.filled(6, "Grudges")
    expect places(tab) == at_first
    expect not tab.overflows_horizontally(css(".cards, .cards p, .grudges"))
  }

  for home in Home.all {
    expect read_grudges(tab, home, width, height).map(list => list.split(',').list().size) == [9, 9]
  }
}

test "open grudges follow the colony, move no button and leave the keys working" {
  set_time_limit(120s)
  tab = open_with(sleeping_colony(now: moments.just_begun), width: 1366, height: 768)
  at_first = places(tab)
  tab.press_in("No grudges at the Turnstile", "enter")
  expect tab.texts(css(".resentment")) == ["This pair resents nobody."]
  hand_over(tab, feuding_colony([:turnstile], 1))
  expect tab.texts(css(".resentment")) == ["Mabel resents Pip.", "Otto resents Pip."]
  expect places(tab) == at_first
  tab.press("p")
  expect tab.is_visible("Pause") and tab.count(css(".resentment")) == 2
}

test "a card has room for its warning and its grudges at once, and they move no button" {
  set_time_limit(120s)
  (width, height) = each((1366, 768), (390, 800), (700, 800), (600, 800), (320, 640))
  tab = open_with(sleeping_colony(now: moments.just_begun), width: width, height: height)
  at_first = places(tab)
  var bare = feuding_colony(Home.all, 10)
  bare.now = 57_000
  for home in Home.all {
    for id in bare.pebbles.at(:nest(home)) { bare.move(id, :pool) }
  }

  for colony in [bare, embattled_colony()] {
    hand_over(tab, colony)
    expect places(tab) == at_first
    expect not tab.overflows_horizontally(css(".cards :is(article, header, .family)"))
    (warnings, grudges) =
      (tab.bounding_boxes(css(".nest-warning")), tab.bounding_boxes(css(".grudges")))
    for i, card in tab.bounding_boxes(css(".cards article")) {
      expect not warnings[i].overlaps(grudges[i])
      expect encloses(card, warnings[i]) and encloses(card, grudges[i])
    }
  }
}
