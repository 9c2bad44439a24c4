// The clock, and starting over.
import test_tabs { css, open_tab, role, wait }
import ./rules/colonies { sleeping_colony }
import ./rules/moments
import ./visiting { erase, open_with }

with test_tabs

test "time passes only while playing, and three times as quickly on fast forward" {
  tab = open_with(sleeping_colony())
  expect tab.texts(css(".forecast li")) == ["22", "28", "33", "24", "36", "32", "37", "44"]
  wait(5s)
  tab.click("Start the season")
  wait(3100ms)
  tab.click("Pause")
  wait(5s)
  expect tab.is_visible("Paused") and tab.texts(role(:timer)) == ["22 cm wave in 13 s"]
  tab.click("Fast forward")
  tab.click("Play")
  wait(5s)
  expect tab.texts(role(:timer)) == ["28 cm wave in 18 s"]
  expect tab.texts(css(".forecast [aria-current=true]")) == ["28"]
}

test "starting over asks first" {
  tab = open_with(sleeping_colony(now: moments.second_year))
  tab.click("Start over")
  tab.click("Cancel")
  expect tab.is_visible("Year 2")
  erase(tab)
  tab.reload()
  expect tab.is_visible("Year 1") and tab.is_visible("Start the season")
}

test "the question before starting over pauses the game, and names no save unless there's another" {
  set_time_limit(120s)
  tab = open_with(sleeping_colony(now: moments.second_year))
  tab.click("Play")
  wait(1s)
  tab.click("Start over")
  expect tab.texts(css("dialog p"))
    == ["The pairs will forget every year, and the pebbles every nest."]
  tab.click("Cancel")
  expect tab.is_visible("Year 2") and tab.is_visible("Paused")
}

test "random clicks, keys and reloads break nothing" {
  set_time_limit(120s)
  tab = open_tab("/")
  tab.set_frame_rate(2)
  tab.click("Play")
  tab.run_random_steps(40)
  expect tab.count(css("canvas")) == 1
}
