// The colony plays in one tab at a time, and no tab saves over what another has done.
import test_tabs { css, role, wait }
import ./reading { card_and_bucket, expect_no_take_back, looks_unavailable, nothing_to_take, says }
import ./rules/colonies { sleeping_colony }
import ./rules/colony { Colony }
import ./rules/keeper
import ./rules/moments
import ./rules/playing
import ./rules/waves { second }
import ./visiting { erase, hand_over, open_another_tab, open_with, save_elsewhere, saved_in }

with test_tabs

test "a second tab takes the game over from the first" {
  first = open_with(sleeping_colony())
  first.click("Play")
  wait(1s)
  save_elsewhere(first, sleeping_colony(now: moments.second_year))

  expect first.is_visible("Paused") and first.is_visible("Year 2")
}

test "two tabs share one bucket, and only one of them plays" {
  first = open_with(sleeping_colony())
  first.click("Play")
  other = open_another_tab()
  other.click("Play")
  other.click("Toss a pebble to the Lifebuoy")
  wait(1s)
  expect first.is_visible("Play") and other.is_visible("Pause")
  first.click("Toss a pebble to the Turnstile")
  wait(1s)
  expect first.texts(css("#pebbles")) == ["8"] and other.texts(css("#pebbles")) == ["8"]
}

test "a move in another window undoes nothing that this one has shown" {
  first = open_with(sleeping_colony(now: moments.just_begun))
  first.click("Play")
  wait(1s)

  // This window loses the focus, but is still in sight.
  first.hide()
  first.show()
  wait(2s)
  seen = first.texts(role(:timer))
  other = open_another_tab()
  other.click("Toss a pebble to the Lifebuoy")
  expect first.texts(role(:timer)) == seen and other.texts(role(:timer)) == seen
  expect seen == ["22 cm wave in 15 s"] and first.texts(css("#pebbles")) == ["9"]
}

type Leaving = pausing | opening_help | losing_focus

test "whenever and however a tab is left, the next one shows all that it does" {
  set_time_limit(120s)
  var busy = Colony(3)
  playing.run(edit busy, waves.crest_tick - 3 * second)
  first = open_with(busy)
  first.click("Play")
  wait(each(1500ms, 4500ms))
  match each(Leaving.all) {
    :pausing => first.click("Pause")
    :opening_help => first.click("How to play")
    :losing_focus => {
      first.hide()
      first.show()
    }
  }

  wait(1s)
  shown = css(".forecast, .tools, .cards")
  other = open_another_tab()
  expect other.texts(shown) == first.texts(shown)
}

test "a tab that missed ten years of another's play doesn't save over them" {
  tab = open_with(sleeping_colony(now: moments.just_begun))
  later = sleeping_colony(now: 10 * waves.year_ticks)
  save_elsewhere(tab, later, is_heard: false)
  tab.click("Toss a pebble to the Lifebuoy")
  expect saved_in(tab)?.now == later.now
  expect tab.is_visible("Year 11") and tab.texts(css("#pebbles")) == ["10"]
}

type MissedChange = a_second | a_toss | a_fish | a_turn | a_new_colony

test "whatever a tab has missed, it takes up the saved colony in place of saving its own" {
  set_time_limit(120s)
  var theirs = sleeping_colony(now: moments.just_begun)
  tab = open_with(theirs)
  match each(MissedChange.all) {
    :a_second => playing.run(edit theirs, second)
    :a_toss => keeper.give_pebble(edit theirs, :turnstile)
    :a_fish => keeper.give_fish(edit theirs, :pip)
    :a_turn => keeper.turn_valve(edit theirs)
    :a_new_colony => theirs = Colony(2)
  }

  save_elsewhere(tab, theirs, is_heard: false)
  tab.click(each("Toss a pebble to the Lifebuoy", "Play"))
  wait(500ms)
  is_kept = saved_in(tab) == theirs
  expect is_kept and tab.is_visible("Play")

  tab.click("Feed Wren")
  keeper.give_fish(edit theirs, :wren)
  expect saved_in(tab) == theirs
}

test "a tab plays on with its own colony, if another saves one whose parts disagree" {
  tab = open_with(sleeping_colony(now: moments.just_begun))
  tab.click("Play")
  var spoiled = sleeping_colony(now: moments.second_year)
  spoiled.start(:otto, :carry)
  save_elsewhere(tab, spoiled)
  wait(2s)
  expect tab.is_visible("Pause") and tab.is_visible("Year 1")
}

test "a turn outlasts a reload, and a tab that hasn't heard of it takes it up" {
  set_time_limit(120s)
  turned: List<Text> = ["24 +2", "28", "33", "24", "36", "32", "37", "42 −2"]
  first = open_with(sleeping_colony())
  first.click("Turn valve")
  first.reload()
  expect first.texts(css(".forecast li")) == turned and first.texts(css("#fish")) == ["4"]

  saved = first.stored(:local, "colony")
  first.close()
  behind = open_with(sleeping_colony())
  behind.store(:local, "colony", saved, is_heard: false)
  expect behind.texts(css("#fish")) == ["6"]
  behind.click(each("Play", "Feed Pip", "Toss a pebble to the Lifebuoy"))
  expect behind.stored(:local, "colony") == saved
  expect behind.texts(css(".forecast li")) == turned and behind.texts(css("#fish")) == ["4"]
}

test "a take-back is saved, and another tab's move leaves nothing to take back" {
  set_time_limit(120s)
  first = open_with(sleeping_colony(now: moments.awaiting_fifth_wave))
  other = open_another_tab()
  for control in ["Toss a pebble to the Gift Shop", "Take back"] { first.click(control) }
  first.reload()
  for tab in [first, other] {
    expect card_and_bucket(tab, :gift_shop) == ["40 cm · safe", "10"]
  }

  for tab in [first, other] { tab.click("Toss a pebble to the Gift Shop") }
  expect_no_take_back(first, nothing_to_take)
  other.click("Take back")
  for tab in [first, other] {
    expect card_and_bucket(tab, :gift_shop) == ["42 cm · safe", "9"]
  }
}

test "a take-back doesn't save over a toss that this tab hasn't heard of" {
  var theirs = sleeping_colony(now: moments.awaiting_fifth_wave)
  tab = open_with(theirs)
  tab.click("Toss a pebble to the Gift Shop")
  for _ in 0..2 { keeper.give_pebble(edit theirs, :gift_shop) }
  save_elsewhere(tab, theirs, is_heard: false)
  tab.click("Take back")
  expect card_and_bucket(tab, :gift_shop) == ["44 cm · safe", "8"] and looks_unavailable(tab)
}

// README.md gives this as a limit.
test "a tab whose save has failed overwrites nothing that another then saves, until it's reloaded" {
  set_time_limit(120s)
  tab = open_with(sleeping_colony(now: moments.just_begun))
  tab.set_storage_full(true)
  tab.click("Toss a pebble to the Lifebuoy")
  tab.set_storage_full(false)
  theirs = sleeping_colony(now: moments.second_year)
  hand_over(tab, theirs)
  tab.click("Toss a pebble to the Lifebuoy")
  is_kept = saved_in(tab) == theirs
  expect is_kept and tab.is_visible("Year 1") and says(tab, "couldn't be saved")
  tab.reload()
  expect tab.is_visible("Year 2") and not says(tab, "couldn't be saved")
}

test "starting over replaces even a colony that this tab hasn't heard of" {
  set_time_limit(120s)
  tab = open_with(sleeping_colony(now: moments.just_begun))
  tab.store(:local, "colony.unread", "set aside")
  save_elsewhere(tab, sleeping_colony(now: moments.second_year), is_heard: false)
  erase(tab)
  wait(500ms)
  expect tab.is_visible("Start the season") and saved_in(tab)?.now == 0
  expect tab.stored_keys(:local) == ["colony"]
}
