import json
import test_tabs { BrowserTab, css, role, wait }
import ./rules/colonies { sleeping_colony }
import ./rules/keeper
import ./rules/luck { Luck }
import ./rules/moments
import ./rules/pebbles { PebbleId }
import ./rules/playing
import ./rules/seasons
import ./rules/shore { Point }
import ./visiting {
  erase, open_another_tab, open_over, open_with, save_elsewhere, save_of, saved_in, says,
}

with test_tabs

test "time passes only while playing, and three times as quickly on fast forward" {
  tab = open_with(sleeping_colony())
  expect tab.texts(css(".forecast li")) == ["22", "28", "33", "24", "36", "32", "37", "44"]
  wait(5s)
  tab.click("Start the season")
  wait(3100ms)
  tab.click("Pause")
  wait(5s)
  expect tab.is_visible("Paused") and tab.texts(role(:timer)) == ["22 cm wave in 13 s"]
  tab.click("Fast forward")
  tab.click("Play")
  wait(5s)
  expect tab.texts(role(:timer)) == ["28 cm wave in 18 s"]
  expect tab.texts(css(".forecast [aria-current=true]")) == ["28"]
}

test "a reload in the middle of play comes back to the same moment, paused" {
  tab = open_with(sleeping_colony())
  tab.click("Play")
  wait(6500ms)
  tab.reload()
  expect tab.is_visible("Paused") and tab.texts(role(:timer)) == ["22 cm wave in 10 s"]
}

test "a second tab takes the game over from the first" {
  first = open_with(sleeping_colony())
  first.click("Play")
  wait(1s)
  save_elsewhere(first, sleeping_colony(now: moments.second_year))

  expect first.is_visible("Paused") and first.is_visible("Year 2")
}

test "two tabs share one bucket, and only one of them plays" {
  first = open_with(sleeping_colony())
  first.click("Play")
  other = open_another_tab()
  other.click("Play")
  other.click("Toss a pebble to the Lifebuoy")
  wait(1s)
  expect first.is_visible("Play") and other.is_visible("Pause")
  first.click("Toss a pebble to the Turnstile")
  wait(1s)
  expect first.texts(css("#pebbles")) == ["8"] and other.texts(css("#pebbles")) == ["8"]
}

test "a move in another window undoes nothing that this one has shown" {
  first = open_with(sleeping_colony(now: moments.just_begun))
  first.click("Play")
  wait(1s)

  // This window loses the focus, but is still in sight.
  first.hide()
  first.show()
  wait(2s)
  seen = first.texts(role(:timer))
  other = open_another_tab()
  other.click("Toss a pebble to the Lifebuoy")
  expect first.texts(role(:timer)) == seen and other.texts(role(:timer)) == seen
  expect seen == ["22 cm wave in 15 s"] and first.texts(css("#pebbles")) == ["9"]
}

type Leaving = pausing | opening_help | losing_focus

test "whenever and however a tab is left, the next one shows all that it does" {
  set_time_limit(120s)
  var busy = Colony(3)
  playing.run(edit busy, waves.crest_tick - 3 * second)
  first = open_with(busy)
  first.click("Play")
  wait(each(1500ms, 4500ms))
  match each(Leaving.all) {
    :pausing => first.click("Pause")
    :opening_help => first.click("How to play")
    :losing_focus => {
      first.hide()
      first.show()
    }
  }

  wait(1s)
  shown = css(".forecast, .tools, .cards")
  other = open_another_tab()
  expect other.texts(shown) == first.texts(shown)
}

test "a tab that missed ten years of another's play doesn't save over them" {
  tab = open_with(sleeping_colony(now: moments.just_begun))
  later = sleeping_colony(now: 10 * waves.year_ticks)
  save_elsewhere(tab, later, is_heard: false)
  tab.click("Toss a pebble to the Lifebuoy")
  expect saved_in(tab)?.now == later.now
  expect tab.is_visible("Year 11") and tab.texts(css("#pebbles")) == ["10"]
}

type MissedChange = a_second | a_toss | a_fish | a_turn | a_new_colony

test "whatever a tab has missed, it takes up the saved colony in place of saving its own" {
  set_time_limit(120s)
  var theirs = sleeping_colony(now: moments.just_begun)
  tab = open_with(theirs)
  match each(MissedChange.all) {
    :a_second => playing.run(edit theirs, second)
    :a_toss => keeper.give_pebble(edit theirs, :turnstile)
    :a_fish => keeper.give_fish(edit theirs, :pip)
    :a_turn => keeper.turn_valve(edit theirs)
    :a_new_colony => theirs = Colony(2)
  }

  save_elsewhere(tab, theirs, is_heard: false)
  tab.click(each("Toss a pebble to the Lifebuoy", "Play"))
  wait(500ms)
  is_kept = saved_in(tab) == theirs
  expect is_kept and tab.is_visible("Play")

  tab.click("Feed Wren")
  keeper.give_fish(edit theirs, :wren)
  expect saved_in(tab) == theirs
}

test "while saves fail, the game goes on, and the next one that works has it all" {
  tab = open_with(sleeping_colony(now: moments.just_begun))
  tab.set_storage_full(true)
  for _ in 0..2 { tab.click("Toss a pebble to the Lifebuoy") }
  expect tab.is_visible("Your changes couldn't be saved on this device.")
  tab.set_storage_full(false)
  tab.click("Toss a pebble to the Lifebuoy")
  tab.reload()
  expect tab.texts(css("#pebbles")) == ["7"]
}

test "word of a failed save stays dismissed, until one has worked" {
  set_time_limit(120s)
  tab = open_with(sleeping_colony(now: moments.just_begun))
  for _ in 0..2 {
    tab.set_storage_full(true)
    tab.click("Toss a pebble to the Lifebuoy")
    tab.click("Dismiss")
    tab.click("Toss a pebble to the Lifebuoy")
    expect not says(tab, "couldn't be saved")
    tab.set_storage_full(false)
    tab.click("Toss a pebble to the Lifebuoy")
  }
}

test "across a winter, the page saves just what the rules give, with every history whole" {
  set_time_limit(120s)
  var autumn = Colony(3)
  for _ in 0..each(1, 2, 5) * waves.year_ticks - second {
    if waves.is_year_over(autumn.now) {
      seasons.begin_year(edit autumn)
    } else {
      seasons.tick(edit autumn)
    }
  }

  tab = open_with(autumn)
  tab.click("Play")
  wait(2s)
  tab.click("Begin year {waves.year(autumn.now) + 1}")
  wait(1s)
  tab.click("Pause")
  spring = saved_in(tab) else panic("pausing saves")
  expect waves.year(spring.now) == waves.year(autumn.now) + 1
  for id, pebble in autumn.pebbles.all {
    expect spring.pebbles.all[id].history[..pebble.history.size] == pebble.history
  }

  var expected = copy autumn
  playing.play_year(edit expected, is_tended: false)
  seasons.begin_year(edit expected)
  playing.run(edit expected, spring.now - expected.now)
  expect spring == expected
}

test "a damaged save is owned up to" {
  tab = open_over([("colony", `{"colony": 7}`)])
  expect tab.is_visible(unreadable)
}

type Disagreement = empty_beak | early_clock

test "a save whose parts disagree is set aside, and a new colony plays in its place" {
  set_time_limit(120s)
  var spoiled = sleeping_colony(now: 500)
  keeper.give_pebble(edit spoiled, :lifebuoy)
  match each(Disagreement.all) {
    :empty_beak => spoiled.start(:otto, :carry)
    :early_clock => spoiled.now = 499
  }

  tab = open_with(spoiled)
  tab.reload()
  expect tab.is_visible(unreadable)
  tab.click("Play")
  wait(2s)
  expect tab.is_visible("Pause") and tab.texts(css("#pebbles")) == ["10"]
  expect tab.stored(:local, "colony.unread") == save_of(spoiled)
}

test "a tab plays on with its own colony, if another saves one whose parts disagree" {
  tab = open_with(sleeping_colony(now: moments.just_begun))
  tab.click("Play")
  var spoiled = sleeping_colony(now: moments.second_year)
  spoiled.start(:otto, :carry)
  save_elsewhere(tab, spoiled)
  wait(2s)
  expect tab.is_visible("Pause") and tab.is_visible("Year 1")
}

test "a save with the wildest numbers that are accepted is drawn and played" {
  set_time_limit(120s)
  most = 1_000_000_000_000
  var wild = sleeping_colony(now: most - 1000)
  wild.seed = each(Int.min_value(), Int.max_value())
  wild.pair(:lifebuoy).past_years = [
    Luck { chicks: most, soakings: most, robbed: most, stolen: most },
  ]
  wild.report(:hatched(Int.min_value()))
  wild.start(:juno, :stroll(Point(12_000.0, 12_000.0)))
  wild.penguin(:juno).gaze.at = Point(-12_000.0, -12_000.0)
  wild.move(0, :shore(Point(1.0e308, -1.0e308)))
  wild.move(0, :beak(:otto))
  wild.start(:otto, :carry)
  tab = open_with(wild)
  for control in ["Prized pebble", "Almanac", "Close", "Diary", "Play"] { tab.click(control) }
  wait(2s)
  tab.click("Pause")
  expect saved_in(tab) is some(later) and later.now > wild.now and later.seed == wild.seed
}

test "starting over asks first" {
  tab = open_with(sleeping_colony(now: moments.second_year))
  tab.click("Start over")
  tab.click("Cancel")
  expect tab.is_visible("Year 2")
  erase(tab)
  tab.reload()
  expect tab.is_visible("Year 1") and tab.is_visible("Start the season")
}

test "a colony that was started while storage was full is saved once there's room" {
  tab = open_with(sleeping_colony(now: moments.second_year))
  tab.set_storage_full(true)
  erase(tab)
  tab.set_storage_full(false)
  tab.click("Toss a pebble to the Lifebuoy")
  tab.reload()
  expect tab.is_visible("Year 1") and tab.texts(css("#pebbles")) == ["9"]
}

fn saved_pile(tab: BrowserTab) -> List<PebbleId>? {
  saved_in(tab).map(saved => saved.pebbles.at(:nest(:splash_zone)))
}

test "a pile keeps its order through reloads and changes of tab" {
  set_time_limit(120s)
  var paused = Colony(11)
  playing.run(edit paused, 3359)
  paused.prized = 9
  first = open_with(paused)
  other = open_another_tab()
  for tab in [first, other, first] {
    tab.click("Toss a pebble to the Splash Zone")
    tab.reload()
  }

  expect saved_pile(first) == [25, 26, 27, 28, 44, 51, 9, 0, 1]
  other.click("Play")
  wait(500ms)
  other.click("Pause")
  expect saved_pile(other) == [25, 26, 27, 28, 44, 51, 9, 0]
}

// The first release saved this, after pebbles 9, 0 and 1 were tossed in a new Colony(11).
const three_tosses: Str = embed "old_saves/three_tosses.json"

test "an old save opens with its piles as they were, and the next pebble goes on top" {
  tab = open_over([("colony", three_tosses)])
  tab.click("Toss a pebble to the Splash Zone")
  expect saved_pile(tab) == [0, 1, 9, 25, 26, 27, 28, 29, 2]
}

// The first release saved this at the end of an untended Colony(12)'s first year.
const mid_raid: Str = embed "old_saves/mid_raid.json"

test "winter calls off the raids in an old save" {
  tab = open_over([("colony", mid_raid)])
  raiders = css("#doing-otto, #doing-wren")
  expect tab.texts(raiders) == ["stealing", "scheming"]
  tab.click("Begin year 2")
  expect tab.texts(raiders) == ["strolling", "strolling"]
  wait(1250ms)
  tab.click("Pause")
  spring = saved_in(tab) else panic("pausing saves")
  expect spring.now >= waves.year_ticks + 60
  expect spring.pairs.all(pair => pair.this_year == Luck {})
}

test "the chicks of an old save count toward the sanctuary" {
  tab = open_over([("colony", mid_raid)])
  expect tab.texts(css(".progress")) == ["5 of 100 chicks in all, toward a sanctuary."]
}

test "a turn outlasts a reload, and a tab that hasn't heard of it takes it up" {
  set_time_limit(120s)
  turned: List<Text> = ["24 +2", "28", "33", "24", "36", "32", "37", "42 −2"]
  first = open_with(sleeping_colony())
  first.click("Turn valve")
  first.reload()
  expect first.texts(css(".forecast li")) == turned and first.texts(css("#fish")) == ["4"]

  saved = first.stored(:local, "colony")
  first.close()
  behind = open_with(sleeping_colony())
  behind.store(:local, "colony", saved, is_heard: false)
  expect behind.texts(css("#fish")) == ["6"]
  behind.click(each("Play", "Feed Pip", "Toss a pebble to the Lifebuoy"))
  expect behind.stored(:local, "colony") == saved
  expect behind.texts(css(".forecast li")) == turned and behind.texts(css("#fish")) == ["4"]
}

// The last release without a valve saved this, at tick 1300 of Colony(1), with 5 fish.
const before_valve: Str = embed "old_saves/before_valve.json"

test "a save from before the valve opens with the waves that it had, and can be turned" {
  tab = open_over([("colony", before_valve)])
  expect tab.texts(css(".forecast li")) == ["22", "28", "33", "24", "36", "32", "37", "44"]
  tab.click("Turn valve")
  expect saved_in(tab)?.program() == [22, 30, 33, 24, 36, 32, 37, 42] and saved_in(tab)?.fish == 3
}

const unreadable = "Your saved colony couldn't be read, so this is a new one."
const advice = "Starting over will let the game save again."

fn cut_short(size: Size) -> Text { "\{\"colony\":".pad_end(size, fill: '7') }

// A failing test shouldn't print megabytes.
fn is_stored(tab: BrowserTab, key: Str, text: Str) -> Bool { tab.stored(:local, key) == text }

// Tosses a pebble from a full bucket, and says whether that outlasts a reload, with no complaint.
fn saves_a_toss(tab: BrowserTab) -> Bool {
  tab.click("Toss a pebble to the Lifebuoy")
  is_quiet = not says(tab, "couldn't be")
  tab.reload()
  is_quiet and not says(tab, "couldn't be") and tab.texts(css("#pebbles")) == ["9"]
}

test "an unreadable save of over half the storage is set aside whole, or erased on starting over" {
  set_time_limit(120s)
  old_text = cut_short(2_650_000)
  tab = open_over([("colony", old_text)])
  expect tab.is_visible(unreadable)
  is_erased = each(false, true)
  if is_erased { erase(tab) }
  expect saves_a_toss(tab) and is_stored(tab, "colony.unread", old_text) == not is_erased
}

test "an unreadable save that leaves no room is kept, until the player agrees to erase it" {
  set_time_limit(120s)
  old_text = cut_short(5_240_000)
  tab = open_over([("colony", old_text)])
  tab.click("Toss a pebble to the Lifebuoy")
  expect says(tab, advice) and is_stored(tab, "colony", old_text)

  // It's still said once the welcome has gone, and saying no erases nothing.
  tab.click("Start the season")
  wait(5s)
  expect says(tab, advice)
  tab.click("Start over")
  expect says(tab, "A saved colony that couldn't be read will be erased too.")
  tab.click("Cancel")
  expect is_stored(tab, "colony", old_text)
  erase(tab)
  expect not says(tab, advice) and saves_a_toss(tab)
}

// Chromium's storage holds this many characters, counting the keys.
const quota = 5 * 1024 * 1024

// In a test, up to this many of those are already taken.
const driver = 250

type Bulk = tiny | under_half | over_half | just_fits | one_too_many | all_there_is

test "whatever its size, an unreadable save is kept whole, and set aside just when it fits" {
  set_time_limit(120s)
  var mine = sleeping_colony(now: moments.just_begun)
  tab = open_with(mine)
  keeper.give_pebble(edit mine, :lifebuoy)
  new_text = save_of(mine)
  room = quota - "colony".size - "colony.unread".size - new_text.size
  size = match each(Bulk.all) {
    :tiny => 20
    :under_half => quota / 2 - driver
    :over_half => quota / 2
    :just_fits => room - driver
    :one_too_many => room + 1
    :all_there_is => quota - driver
  }

  old_text = cut_short(size)
  tab.store(:local, "colony", old_text)

  tab.click("Toss a pebble to the Lifebuoy")
  wait(500ms)
  if size <= room {
    expect is_stored(tab, "colony", new_text) and is_stored(tab, "colony.unread", old_text)
  } else {
    expect is_stored(tab, "colony", old_text) and tab.stored_keys(:local) == ["colony"]
  }

  expect says(tab, "couldn't be saved") == (size > room) and says(tab, advice) == (size > room)
  tab.click("Take back")
  expect tab.texts(css("#pebbles")) == ["10"]
}

test "a save that was set aside earlier is kept too, until the player starts over" {
  set_time_limit(120s)
  (earlier, has_room) = each((cut_short(2_000_000), true), (cut_short(2_590_000), false))
  old_text = cut_short(2_650_000)
  tab = open_over([("colony", old_text), ("colony.unread", earlier)])
  tab.click("Toss a pebble to the Lifebuoy")
  expect is_stored(tab, "colony.unread", earlier) and says(tab, advice) == not has_room
  expect is_stored(tab, if has_room { "colony.unread.2" } else { "colony" }, old_text)
  erase(tab)
  expect tab.stored_keys(:local) == ["colony"]
}

test "a tab that can't save takes up the colony that another has started, heard of or not" {
  set_time_limit(120s)
  tab = open_over([("colony", cut_short(5_240_000))])
  tab.click("Toss a pebble to the Lifebuoy")
  theirs = sleeping_colony(now: moments.second_year)
  is_heard = each(true, false)
  save_elsewhere(tab, theirs, is_heard: is_heard)
  if not is_heard { tab.click("Toss a pebble to the Lifebuoy") }
  wait(500ms)
  expect is_stored(tab, "colony", save_of(theirs)) and tab.stored_keys(:local) == ["colony"]
  expect tab.is_visible("Year 2") and not says(tab, advice)
}

test "whatever the game has filled the storage with, starting over leaves only the new colony" {
  set_time_limit(120s)
  key = each("colony", "colony.unread", "colony.replaced")
  tab = open_over([("other", "not the game's"), (key, cut_short(quota - driver))])
  tab.click("Toss a pebble to the Lifebuoy")
  expect says(tab, advice)
  erase(tab)
  expect tab.stored_keys(:local) == ["colony", "other"] and saves_a_toss(tab)
}

test "starting over keeps no copy of a later release's save" {
  set_time_limit(120s)
  tab = open_over([
    (
      "colony",
      "\{\"later\":1,\"colony\":{json.encode(sleeping_colony(now: moments.second_year))}}",
    ),
  ])
  expect tab.is_visible("Year 2")
  erase(tab)
  expect tab.stored_keys(:local) == ["colony"]
}

test "storage that takes nothing at all doesn't cost an unreadable save" {
  tab = open_over([("colony", cut_short(20))])
  tab.set_storage_full(true)
  tab.click("Toss a pebble to the Lifebuoy")
  expect says(tab, "couldn't be saved") and is_stored(tab, "colony", cut_short(20))
}

test "two tabs over one large unreadable save set it aside once, and play on with one colony" {
  set_time_limit(120s)
  old_text = cut_short(2_650_000)
  first = open_over([("colony", old_text)])
  other = open_another_tab()
  first.click("Start the season")
  wait(1s)
  expect first.is_visible("Pause")
  for tab in [other, first] { tab.click("Toss a pebble to the Lifebuoy") }
  wait(1s)
  expect first.texts(css("#pebbles")) == ["8"] and other.texts(css("#pebbles")) == ["8"]
  expect is_stored(first, "colony.unread", old_text)
}
