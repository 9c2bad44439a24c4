// Reloads, saves that fail, and saves that can't be read. See also other_tabs.tests and
// earlier_releases.tests.
import test_tabs { BrowserTab, css, role, wait }
import ./reading { says }
import ./rules/colonies { sleeping_colony }
import ./rules/keeper
import ./rules/luck { Luck }
import ./rules/moments
import ./rules/playing
import ./rules/seasons
import ./rules/shore { Point }
import ./rules/waves { second }
import ./visiting {
  erase, open_another_tab, open_over, open_with, save_elsewhere, save_of, saved_in, saved_pile,
}

with test_tabs

test "a reload in the middle of play comes back to the same moment, paused" {
  tab = open_with(sleeping_colony())
  tab.click("Play")
  wait(6500ms)
  tab.reload()
  expect tab.is_visible("Paused") and tab.texts(role(:timer)) == ["22 cm wave in 10 s"]
}

test "across a winter, the page saves just what the rules give, with every history whole" {
  set_time_limit(120s)
  var autumn = Colony(3)
  for _ in 0..each(1, 2, 5) * waves.year_ticks - second {
    if waves.is_year_over(autumn.now) {
      seasons.begin_year(edit autumn)
    } else {
      seasons.tick(edit autumn)
    }
  }

  tab = open_with(autumn)
  tab.click("Play")
  wait(2s)
  tab.click("Begin year {waves.year(autumn.now) + 1}")
  wait(1s)
  tab.click("Pause")
  spring = saved_in(tab) else panic("pausing saves")
  expect waves.year(spring.now) == waves.year(autumn.now) + 1
  for id, pebble in autumn.pebbles.all {
    expect spring.pebbles.all[id].history[..pebble.history.size] == pebble.history
  }

  var expected = copy autumn
  playing.play_year(edit expected, is_tended: false)
  seasons.begin_year(edit expected)
  playing.run(edit expected, spring.now - expected.now)
  expect spring == expected
}

test "a pile keeps its order through reloads and changes of tab" {
  set_time_limit(120s)
  var paused = Colony(11)
  playing.run(edit paused, 3359)
  paused.prized = 9
  first = open_with(paused)
  other = open_another_tab()
  for tab in [first, other, first] {
    tab.click("Toss a pebble to the Splash Zone")
    tab.reload()
  }

  expect saved_pile(first) == [25, 26, 27, 28, 44, 51, 9, 0, 1]
  other.click("Play")
  wait(500ms)
  other.click("Pause")
  expect saved_pile(other) == [25, 26, 27, 28, 44, 51, 9, 0]
}

test "a save with the wildest numbers that are accepted is drawn and played" {
  set_time_limit(120s)
  most = 1_000_000_000_000
  var wild = sleeping_colony(now: most - 1000)
  wild.seed = each(Int.min_value(), Int.max_value())
  wild.pair(:lifebuoy).past_years = [
    Luck { chicks: most, soakings: most, robbed: most, stolen: most },
  ]
  wild.report(:hatched(Int.min_value()))
  wild.start(:juno, :stroll(Point(12_000.0, 12_000.0)))
  wild.penguin(:juno).gaze.at = Point(-12_000.0, -12_000.0)
  wild.move(0, :shore(Point(1.0e308, -1.0e308)))
  wild.move(0, :beak(:otto))
  wild.start(:otto, :carry)
  tab = open_with(wild)
  for control in ["Prized pebble", "Almanac", "Close", "Diary", "Play"] { tab.click(control) }
  wait(2s)
  tab.click("Pause")
  expect saved_in(tab) is some(later) and later.now > wild.now and later.seed == wild.seed
}

test "while saves fail, the game goes on, and the next one that works has it all" {
  tab = open_with(sleeping_colony(now: moments.just_begun))
  tab.set_storage_full(true)
  for _ in 0..2 { tab.click("Toss a pebble to the Lifebuoy") }
  expect tab.is_visible("Your changes couldn't be saved on this device.")
  tab.set_storage_full(false)
  tab.click("Toss a pebble to the Lifebuoy")
  tab.reload()
  expect tab.texts(css("#pebbles")) == ["7"]
}

test "word of a failed save stays dismissed, until one has worked" {
  set_time_limit(120s)
  tab = open_with(sleeping_colony(now: moments.just_begun))
  for _ in 0..2 {
    tab.set_storage_full(true)
    tab.click("Toss a pebble to the Lifebuoy")
    tab.click("Dismiss")
    tab.click("Toss a pebble to the Lifebuoy")
    expect not says(tab, "couldn't be saved")
    tab.set_storage_full(false)
    tab.click("Toss a pebble to the Lifebuoy")
  }
}

test "a colony that was started while storage was full is saved once there's room" {
  tab = open_with(sleeping_colony(now: moments.second_year))
  tab.set_storage_full(true)
  erase(tab)
  tab.set_storage_full(false)
  tab.click("Toss a pebble to the Lifebuoy")
  tab.reload()
  expect tab.is_visible("Year 1") and tab.texts(css("#pebbles")) == ["9"]
}

const unreadable = "Your saved colony couldn't be read, so this is a new one."
const advice = "Starting over will let the game save again."

test "a damaged save is owned up to" {
  tab = open_over([("colony", `{"colony": 7}`)])
  expect tab.is_visible(unreadable)
}

type Disagreement = empty_beak | early_clock

test "a save whose parts disagree is set aside, and a new colony plays in its place" {
  set_time_limit(120s)
  var spoiled = sleeping_colony(now: 500)
  keeper.give_pebble(edit spoiled, :lifebuoy)
  match each(Disagreement.all) {
    :empty_beak => spoiled.start(:otto, :carry)
    :early_clock => spoiled.now = 499
  }

  tab = open_with(spoiled)
  tab.reload()
  expect tab.is_visible(unreadable)
  tab.click("Play")
  wait(2s)
  expect tab.is_visible("Pause") and tab.texts(css("#pebbles")) == ["10"]
  expect tab.stored(:local, "colony.unread") == save_of(spoiled)
}

fn cut_short(size: Size) -> Text { "\{\"colony\":".pad_end(size, fill: '7') }

// A failing test shouldn't print megabytes.
fn is_stored(tab: BrowserTab, key: Str, text: Str) -> Bool { tab.stored(:local, key) == text }

// Tosses a pebble from a full bucket, and says whether that outlasts a reload, with no complaint.
fn saves_a_toss(tab: BrowserTab) -> Bool {
  tab.click("Toss a pebble to the Lifebuoy")
  is_quiet = not says(tab, "couldn't be")
  tab.reload()
  is_quiet and not says(tab, "couldn't be") and tab.texts(css("#pebbles")) == ["9"]
}

test "an unreadable save of over half the storage is set aside whole, or erased on starting over" {
  set_time_limit(120s)
  damaged = cut_short(2_650_000)
  tab = open_over([("colony", damaged)])
  expect tab.is_visible(unreadable)
  is_erased = each(false, true)
  if is_erased { erase(tab) }
  expect saves_a_toss(tab) and is_stored(tab, "colony.unread", damaged) == not is_erased
}

test "an unreadable save that leaves no room is kept, until the player agrees to erase it" {
  set_time_limit(120s)
  damaged = cut_short(5_240_000)
  tab = open_over([("colony", damaged)])
  tab.click("Toss a pebble to the Lifebuoy")
  expect says(tab, advice) and is_stored(tab, "colony", damaged)

  // It's still said once the welcome has gone, and saying no erases nothing.
  tab.click("Start the season")
  wait(5s)
  expect says(tab, advice)
  tab.click("Start over")
  expect says(tab, "A saved colony that couldn't be read will be erased too.")
  tab.click("Cancel")
  expect is_stored(tab, "colony", damaged)
  erase(tab)
  expect not says(tab, advice) and saves_a_toss(tab)
}

// Chromium's storage holds this many characters, counting the keys.
const quota = 5 * 1024 * 1024

// In a test, up to this many of those are already taken.
const driver = 250

type Bulk = tiny | under_half | over_half | just_fits | one_too_many | all_there_is

test "whatever its size, an unreadable save is kept whole, and set aside just when it fits" {
  set_time_limit(120s)
  var mine = sleeping_colony(now: moments.just_begun)
  tab = open_with(mine)
  keeper.give_pebble(edit mine, :lifebuoy)
  new_save = save_of(mine)
  room = quota - "colony".size - "colony.unread".size - new_save.size
  size = match each(Bulk.all) {
    :tiny => 20
    :under_half => quota / 2 - driver
    :over_half => quota / 2
    :just_fits => room - driver
    :one_too_many => room + 1
    :all_there_is => quota - driver
  }

  damaged = cut_short(size)
  tab.store(:local, "colony", damaged)

  tab.click("Toss a pebble to the Lifebuoy")
  wait(500ms)
  if size <= room {
    expect is_stored(tab, "colony", new_save) and is_stored(tab, "colony.unread", damaged)
  } else {
    expect is_stored(tab, "colony", damaged) and tab.stored_keys(:local) == ["colony"]
  }

  expect says(tab, "couldn't be saved") == (size > room) and says(tab, advice) == (size > room)
  tab.click("Take back")
  expect tab.texts(css("#pebbles")) == ["10"]
}

test "a save that was set aside earlier is kept too, until the player starts over" {
  set_time_limit(120s)
  (earlier, has_room) = each((cut_short(2_000_000), true), (cut_short(2_590_000), false))
  damaged = cut_short(2_650_000)
  tab = open_over([("colony", damaged), ("colony.unread", earlier)])
  tab.click("Toss a pebble to the Lifebuoy")
  expect is_stored(tab, "colony.unread", earlier) and says(tab, advice) == not has_room
  expect is_stored(tab, if has_room { "colony.unread.2" } else { "colony" }, damaged)
  erase(tab)
  expect tab.stored_keys(:local) == ["colony"]
}

test "a tab that can't save takes up the colony that another has started, heard of or not" {
  set_time_limit(120s)
  tab = open_over([("colony", cut_short(5_240_000))])
  tab.click("Toss a pebble to the Lifebuoy")
  theirs = sleeping_colony(now: moments.second_year)
  is_heard = each(true, false)
  save_elsewhere(tab, theirs, is_heard: is_heard)
  if not is_heard { tab.click("Toss a pebble to the Lifebuoy") }
  wait(500ms)
  expect is_stored(tab, "colony", save_of(theirs)) and tab.stored_keys(:local) == ["colony"]
  expect tab.is_visible("Year 2") and not says(tab, advice)
}

test "whatever the game has filled the storage with, starting over leaves only the new colony" {
  set_time_limit(120s)
  key = each("colony", "colony.unread", "colony.replaced")
  tab = open_over([("other", "not the game's"), (key, cut_short(quota - driver))])
  tab.click("Toss a pebble to the Lifebuoy")
  expect says(tab, advice)
  erase(tab)
  expect tab.stored_keys(:local) == ["colony", "other"] and saves_a_toss(tab)
}

test "starting over keeps no copy of a later release's save" {
  set_time_limit(120s)
  tab = open_over([
    (
      "colony",
      "\{\"later\":1,\"colony\":{json.encode(sleeping_colony(now: moments.second_year))}}",
    ),
  ])
  expect tab.is_visible("Year 2")
  erase(tab)
  expect tab.stored_keys(:local) == ["colony"]
}

test "storage that takes nothing at all doesn't cost an unreadable save" {
  tab = open_over([("colony", cut_short(20))])
  tab.set_storage_full(true)
  tab.click("Toss a pebble to the Lifebuoy")
  expect says(tab, "couldn't be saved") and is_stored(tab, "colony", cut_short(20))
}

test "two tabs over one large unreadable save set it aside once, and play on with one colony" {
  set_time_limit(120s)
  damaged = cut_short(2_650_000)
  first = open_over([("colony", damaged)])
  other = open_another_tab()
  first.click("Start the season")
  wait(1s)
  expect first.is_visible("Pause")
  for tab in [other, first] { tab.click("Toss a pebble to the Lifebuoy") }
  wait(1s)
  expect first.texts(css("#pebbles")) == ["8"] and other.texts(css("#pebbles")) == ["8"]
  expect is_stored(first, "colony.unread", damaged)
}
