import test_tabs { BoundingBox, BrowserTab, css, role, wait }
import ./rules/cast { Bird }
import ./rules/colonies { rob, sleeping_colony }
import ./rules/colony { Colony }
import ./rules/keeper
import ./rules/luck { Luck }
import ./rules/moments
import ./rules/sight { Gaze }
import ./visiting { hand_over, open_with }

with test_tabs

test "the cards and the diary follow a wave of 28 cm" {
  tab = open_with(sleeping_colony(now: 2100))
  tab.click("Toss a pebble to the Front Seat")
  expect tab.texts(css(".prospect")) == [
    "34 cm · safe", "26 cm · needs 2", "40 cm · safe", "22 cm · needs 4", "37 cm · safe",
    "28 cm · needs 1",
  ]
  tab.click("Play")
  wait(2s)
  expect tab.texts(css(".young")) == [
    "2 eggs, warm", "2 eggs, chilled", "2 eggs, warm", "1 egg, chilled", "2 eggs, warm",
    "2 eggs, chilled",
  ]
  tab.click("Diary")
  expect tab.texts(css(".timeline p")) == [
    "An egg went cold at the Splash Zone.",
    "A wave of 28 cm soaked the Front Seat, Splash Zone and Lifebuoy.",
  ]
  expect tab.texts(css(".timeline small")) == ["Year 1, wave 2", "Year 1, wave 2"]
}

test "a card feeds the penguin that it names, until the fish run out" {
  tab = open_with(sleeping_colony(now: moments.just_begun))
  for name in ["Mabel", "Pip", "Duchess", "Squid", "Flash", "Bobbin", "Wren"] {
    tab.click("Feed {name}")
  }

  expect tab.texts(css("#doing-bobbin, #doing-wren")) == ["guarding", "dozing"]
  expect tab.is_visible("You're out of fish until the next wave.")
}

test "the diary has both thefts, and the cards a grudge for the one that was seen" {
  var colony = sleeping_colony()
  rob(edit colony, :juno, :gift_shop, is_seen: true)
  rob(edit colony, :wren, :turnstile, is_seen: false)
  tab = open_with(colony)
  expect tab.texts(css(".grudges"))
    == ["No grudges", "No grudges", "Grudges", "No grudges", "No grudges", "No grudges"]
  expect read_grudges(tab, :gift_shop, 1280, 800) == ["Duchess resents Juno."]
  tab.click("Diary")
  expect tab.texts(css(".timeline p")) == [
    "Wren stole the Old Sandstone from the Turnstile. Neither owner saw.",
    "Juno stole the Smooth Sea Glass from the Gift Shop. Duchess saw.",
  ]
}

test "an empty diary says so" {
  tab = open_with(sleeping_colony())
  tab.click("Diary")
  expect tab.is_visible("Nothing has happened yet. Give them a moment.")
}

test "each penguin's bar shows its own belly" {
  var colony = sleeping_colony(now: moments.just_begun)
  colony.penguin(:mabel).fullness = 1500
  tab = open_with(colony)
  expect tab.attribute(css(`[aria-label="Feed Mabel"] .belly`), "style") == "width: 50%;"
}

// Both owners of each of these nests have seen it robbed by this many of their neighbors.
fn feuding_colony(homes: [Home], enemies: Size) -> Colony {
  var colony = sleeping_colony(now: moments.just_begun)
  for home in homes {
    for thief in Bird.all.filter(bird => bird.home != home)[..enemies] {
      colony.dredge(1)
      keeper.give_pebble(edit colony, home)
      partner = colony.pair(home).on_duty.partner()
      for owner in home.owners() {
        colony.penguin(owner).gaze = Gaze { at: home.center(), facing: :left, is_open: false }
      }

      // The partner watches from behind the thief.
      colony.penguin(partner).gaze = Gaze { at: home.center().plus(-150.0, 0.0), facing: :right }
      rob(edit colony, thief, home, is_seen: true)
      colony.start(partner, :doze)
    }
  }

  colony
}

// Opens a pair's grudges, checks that the window shows them whole, and returns what they say.
fn read_grudges(tab: BrowserTab, home: Home, width: Int, height: Int) -> List<Text> {
  tab.click("Grudges at the {home.title}")
  window = BoundingBox { x: 0.0, y: 0.0, width: F64(width), height: F64(height) }
  panel = tab.bounding_box(role(:dialog))
  expect encloses(window, panel)
  expect tab.bounding_boxes(css(".resentment")).all(names => encloses(panel, names))
  expect not tab.overflows_horizontally(css(".resentment"))
  lists = tab.texts(css(".resentment"))
  tab.press("escape")
  lists
}

test "one click shows all eight names, when each of a pair resents four" {
  set_time_limit(120s)
  (width, height) = each((1366, 768), (390, 800))
  tab = open_with(feuding_colony([:splash_zone], 4), width: width, height: height)
  expect read_grudges(tab, :splash_zone, width, height)
    == ["Squid resents Mabel, Otto, Pip and Juno.", "Bea resents Mabel, Otto, Pip and Juno."]
}

test "however many grudges there are, no button moves, and each pair's can be read whole" {
  set_time_limit(120s)
  (width, height) = each((1366, 768), (390, 800), (700, 800))
  tab = open_with(sleeping_colony(now: moments.just_begun), width: width, height: height)
  buttons = tab.bounding_boxes(css(".cards button"))
  for enemies in [1, 4, 9, 10] {
    hand_over(tab, feuding_colony(Home.all, enemies))
    expect tab.texts(css(".grudges")) == List.filled(6, "Grudges")
    expect tab.bounding_boxes(css(".cards button")) == buttons
    expect not tab.overflows_horizontally(css(".cards, .cards p, .grudges"))
  }

  for home in Home.all {
    expect read_grudges(tab, home, width, height).map(list => list.split(',').list().size) == [9, 9]
  }
}

test "open grudges follow the colony, move no button and leave the keys working" {
  set_time_limit(120s)
  tab = open_with(sleeping_colony(now: moments.just_begun), width: 1366, height: 768)
  buttons = tab.bounding_boxes(css(".cards button"))
  tab.press_in("No grudges at the Turnstile", "enter")
  expect tab.texts(css(".resentment")) == ["This pair resents nobody."]
  hand_over(tab, feuding_colony([:turnstile], 1))
  expect tab.texts(css(".resentment")) == ["Mabel resents Pip.", "Otto resents Pip."]
  expect tab.bounding_boxes(css(".cards button")) == buttons
  tab.press("p")
  expect tab.is_visible("Pause") and tab.count(css(".resentment")) == 2
}

fn encloses(outer: BoundingBox, inner: BoundingBox) -> Bool {
  outer.x <= inner.x
    and outer.y <= inner.y
    and inner.x + inner.width <= outer.x + outer.width
    and inner.y + inner.height <= outer.y + outer.height
}

const laptop = BoundingBox { x: 0.0, y: 0.0, width: 1366.0, height: 768.0 }

// Whether all of these show whole at 1366 by 768, as the page and the notebook are now scrolled.
fn are_in_view(tab: BrowserTab, target: Str) -> Bool {
  leaf = tab.bounding_box(css(".leaf"))
  tab.bounding_boxes(target).all(part => encloses(leaf, part) and encloses(laptop, part))
}

test "at 1366 by 768, six warnings and eighteen buttons show with no scrolling" {
  set_time_limit(120s)
  tab = open_with(sleeping_colony(), width: 1366, height: 768)
  buttons = css(".toss, .partner")
  at_first = tab.bounding_boxes(buttons)
  hand_over(tab, sleeping_colony(now: moments.awaiting_highest_wave))
  expect tab.texts(css(".stakes"))
    == [8, 13, 5, 14, 7, 11].map(count => "Loses a chick without {count} pebbles.")
  expect are_in_view(tab, css(".stakes")) and are_in_view(tab, buttons)
  expect at_first.size == 18 and tab.bounding_boxes(buttons) == at_first
}

// Every pair has the longest mood and every grudge, and its chilled chicks have the longest
// warning.
fn troubled_colony() -> Colony {
  var colony = feuding_colony(Home.all, 10)
  colony.now = 17_800
  for home in Home.all {
    for id in colony.pebbles.at(:nest(home)) { colony.move(id, :pool) }
    while colony.rim(home) < 41 {
      colony.dredge(1)
      keeper.give_pebble(edit colony, home)
    }

    _ = colony.pair(home).brood.meet_wave(40, 40, 17_760)
    colony.pair(home).past_years = [Luck { chicks: 2, robbed: 20 }]
  }

  colony
}

test "a card has room for its warning and its grudges at once, and they move no button" {
  set_time_limit(120s)
  (width, height) = each((1366, 768), (390, 800), (700, 800), (600, 800), (320, 640))
  tab = open_with(sleeping_colony(now: moments.just_begun), width: width, height: height)
  buttons = tab.bounding_boxes(css(".cards button"))
  var bare = feuding_colony(Home.all, 10)
  bare.now = 57_000
  for home in Home.all {
    for id in bare.pebbles.at(:nest(home)) { bare.move(id, :pool) }
  }

  for colony in [bare, troubled_colony()] {
    hand_over(tab, colony)
    expect tab.bounding_boxes(css(".cards button")) == buttons
    expect not tab.overflows_horizontally(css(".cards :is(article, header, .family)"))
    (warnings, grudges) = (tab.bounding_boxes(css(".stakes")), tab.bounding_boxes(css(".grudges")))
    for i, card in tab.bounding_boxes(css(".cards article")) {
      expect not warnings[i].overlaps(grudges[i])
      expect encloses(card, warnings[i]) and encloses(card, grudges[i])
    }
  }
}

test "at 1366 by 768, all of every card shows with no scrolling, whatever it says" {
  set_time_limit(120s)
  tab = open_with(Colony(1), width: 1366, height: 768, has_touch: each(false, true))
  for colony in [
    Colony(1),
    sleeping_colony(now: moments.awaiting_highest_wave),
    troubled_colony(),
  ] {
    hand_over(tab, colony)
    expect tab.count(css(".cards article")) == 6 and are_in_view(tab, css(".cards *"))
    expect not tab.overflows_horizontally(css(".cards, .cards :is(article, header, p, button)"))
    for home in Home.all {
      card = tab.bounding_box(css("#pair-{home.name}"))
      expect tab.bounding_boxes(css("#pair-{home.name} *")).all(part => encloses(card, part))
    }
  }

  expect tab.texts(css(".young")) == List.filled(6, "2 chicks, chilled")
  expect tab.texts(css(".outlook")) == List.filled(6, "Suspicious")
  expect tab.texts(css(".stakes")).count(text => text.contains("full warmth")) == 6
}

test "a card tells of an egg, two ways to save it and grudges, and one click has all twenty names" {
  set_time_limit(120s)
  var colony = feuding_colony([:lifebuoy], 10)
  colony.now = moments.first_crest
  for id in colony.pebbles.at(:nest(:lifebuoy))[4..] { colony.move(id, :pool) }
  _ = colony.pair(:lifebuoy).brood.meet_wave(28, 28, moments.first_crest)

  (width, height) = each((1366, 768), (390, 800))
  tab = open_with(colony, width: width, height: height)
  parts = css("#pair-lifebuoy :is(.prospect, .grudges, .stakes)")
  expect tab.texts(parts)
    == ["26 cm · needs 2", "Grudges", "Loses an egg without 2 pebbles or full warmth."]
  if width == 1366 { expect are_in_view(tab, parts) }

  names = "Mabel, Otto, Pip, Juno, Duchess, Monty, Squid, Bea, Flash and Greta"
  expect read_grudges(tab, :lifebuoy, width, height)
    == ["Bobbin resents {names}.", "Wren resents {names}."]
}

test "on a phone, every button on a card is large enough for a thumb" {
  tab = open_with(sleeping_colony(now: moments.just_begun), width: 390, height: 800)
  expect tab.bounding_boxes(css(".cards button")).all(box => box.height > 38.0 and box.width > 44.0)
}
