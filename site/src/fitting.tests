// The page fits the window, with each part whole. The welcome and the review are in notices.tests.
import test_tabs { css }
import ./picture { next_frame }
import ./reading { are_in_view, are_whole, encloses }
import ./rules/cast { Home }
import ./rules/colonies { embattled_colony, sleeping_colony, wordy_colony }
import ./rules/colony { Colony }
import ./rules/moments
import ./visiting { hand_over, open_with, widths }

with test_tabs

test "from 320 pixels up, every part of the page fits, with each button and tab whole" {
  set_time_limit(240s)
  tab = open_with(wordy_colony(), has_touch: each(true, false))
  expect tab.texts(css("#pebbles")) == ["100"]
  for part in ["Pairs", "Prized pebble", "Diary", "Almanac", "How to play", "Start over"] {
    tab.click(part)
    next_frame()
    controls = css("button, [role=tablist], [role=tab], article, dialog, .leaf")
    var too_narrow = List<Int>()
    for width in widths {
      tab.resize(width, 740)
      if tab.overflows_horizontally(css("html")) or not are_whole(tab, controls, width) {
        too_narrow.push(width)
      }
    }

    expect (part, too_narrow) == (part, [])
    tab.press("escape")
  }
}

test "at 1366 by 768, all of every card shows with no scrolling, whatever it says" {
  set_time_limit(120s)
  tab = open_with(Colony(1), width: 1366, height: 768, has_touch: each(false, true))
  for colony in [
    Colony(1),
    sleeping_colony(now: moments.awaiting_highest_wave),
    embattled_colony(),
  ] {
    hand_over(tab, colony)
    expect tab.count(css(".cards article")) == 6 and are_in_view(tab, css(".cards *"))
    expect not tab.overflows_horizontally(css(".cards, .cards :is(article, header, p, button)"))
    for home in Home.all {
      card = tab.bounding_box(css("#pair-{home.name}"))
      expect tab.bounding_boxes(css("#pair-{home.name} *")).all(part => encloses(card, part))
    }
  }

  expect tab.texts(css(".young")) == List.filled(6, "2 chicks, chilled")
  expect tab.texts(css(".outlook")) == List.filled(6, "Suspicious")
  expect tab.texts(css(".nest-warning")).count(text => text.contains("full warmth")) == 6
}

test "on a phone, every button on a card is large enough for a thumb" {
  tab = open_with(sleeping_colony(now: moments.just_begun), width: 390, height: 800)
  expect tab.bounding_boxes(css(".cards button")).all(box => box.height > 38.0 and box.width > 44.0)
}

test "the buttons under the picture drop their icons by their row's width, in any height of window" {
  set_time_limit(120s)
  tab = open_with(sleeping_colony(now: moments.just_begun))
  for (width, height, has_icons) in [
    (768, 1024, false),
    (1366, 620, false),
    (1366, 768, true),
    (600, 500, true),
  ] {
    tab.resize(width, height)
    expect tab.is_visible(css(".toolbelt button svg")) == has_icons
  }
}
