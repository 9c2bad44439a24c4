// What each tool acts on. These tests find each label, triangle and name by the picture's own
// pixels.
import random
import test_tabs { BrowserTab, css, wait }
import ./art/frame
import ./picture {
  click_at, color_at, has_ring, hex_at, hover_at, label_ends, lettering, next_frame, triangle_of,
}
import ./reading { prize }
import ./rules/colonies { sleeping_colony }
import ./rules/keeper
import ./rules/moments
import ./rules/pebbles { pebble_count }
import ./rules/playing
import ./stones
import ./visiting { hand_over, open_with, saved_in }

with test_tabs

// In this colony the Front Seat, Splash Zone and Lifebuoy have warnings, for 4, 5 and 2 pebbles.
fn open_before_fifth_wave() -> BrowserTab {
  (width, height) = each((1366, 768), (390, 800))
  open_with(sleeping_colony(now: moments.awaiting_fifth_wave), width: width, height: height)
}

fn rims(tab: BrowserTab) -> List<Int> {
  tab.texts(css(".prospect")).map(label => label.cut(' ').0.to_int() else panic("it has a rim"))
}

fn tap_triangle(tab: BrowserTab, home: Home) {
  click_at(tab, triangle_of(tab, home) else panic("the nest has a triangle"))
  next_frame()
}

fn name_of(tab: BrowserTab, home: Home) -> Point {
  home.center().plus(0.0, 27.0 + lettering(tab) * 2.15)
}

test "two taps on the Lifebuoy's triangle take its warning away" {
  set_time_limit(120s)
  tab = open_before_fifth_wave()
  tap_triangle(tab, :lifebuoy)
  expect tab.texts(css("#pair-lifebuoy .prospect")) == ["30 cm · needs 4"]
  expect tab.texts(css("#pair-lifebuoy .nest-warning")) == ["Loses an egg without 1 pebble."]
  tap_triangle(tab, :lifebuoy)
  expect tab.texts(css("#pair-lifebuoy :is(.prospect, .nest-warning)")) == ["32 cm · needs 3"]
  expect triangle_of(tab, :lifebuoy) is none
  expect rims(tab) == [34, 24, 40, 22, 37, 32] and tab.texts(css("#pebbles")) == ["8"]
}

test "the Front Seat's triangle, both ends of its label and its name each raise it" {
  set_time_limit(120s)
  tab = open_before_fifth_wave()
  tap_triangle(tab, :front_seat)
  expect rims(tab) == [34, 26, 40, 22, 37, 28]
  for i, at in label_ends(tab, :front_seat) + [name_of(tab, :front_seat)] {
    click_at(tab, at)
    expect rims(tab) == [34, 28 + 2 * i, 40, 22, 37, 28]
  }

  expect tab.texts(css("#pebbles")) == ["6"]
}

test "the crosshair on the Splash Zone's triangle puts the ring on its pile, and Enter tosses there" {
  set_time_limit(120s)
  tab = open_before_fifth_wave()

  // On a phone, the ring is thinner than a pixel unless the screen is a sharp one.
  if lettering(tab) > 16.0 { tab.resize(390, 800, pixel_ratio: 3.0) }
  next_frame()
  triangle = triangle_of(tab, :splash_zone) else panic("the nest has a triangle")
  slot = layout.slot(:splash_zone, 5)
  expect hex_at(tab, slot.x, slot.y - 9.0) != "#ffffff"

  // The keys' aim starts at (600, 560), and each press moves it by 10.
  tab.press_in("How to play", "tab")
  for (gap, back, forward) in [
    (triangle.x - 600.0, "left", "right"),
    (triangle.y - 560.0, "up", "down"),
  ] {
    for _ in 0..(gap.abs() / 10.0).round().to_int_clamped(0, 120) {
      tab.press(if gap < 0.0 { back } else { forward })
    }
  }

  next_frame()
  expect hex_at(tab, slot.x, slot.y - 9.0) == "#ffffff"
  tab.press("enter")
  expect tab.texts(css("#pair-splash_zone .prospect")) == ["24 cm · needs 7"]
}

test "a tap on a pile raises it, and one on bare sand leaves a pebble there" {
  set_time_limit(120s)
  tab = open_before_fifth_wave()
  for at in [Point(155.0, 600.0), Point(870.0, 630.0), Point(700.0, 720.0)] { click_at(tab, at) }
  next_frame()
  expect rims(tab) == [36, 24, 40, 22, 39, 28] and tab.texts(css("#pebbles")) == ["7"]
  expect hex_at(tab, 700.0, 722.0) == stones.kind(2).color
}

// A place on the last letter of a nest's name.
fn name_end(tab: BrowserTab, home: Home) -> Point {
  var at = name_of(tab, home).plus(lettering(tab) * 3.6, 0.0)
  while color_at(tab, at.x, at.y).g > 150 { at.x -= 2.0 }
  at
}

// Between them, these have every kind of label: "needs N" with and without a triangle, "safe", the
// longest there are, "Soaked!" and "Dry!" as the game plays, and "soaked", "dry" and "empty".
type Scene = fifth_wave | highest_wave | draining | drained

fn open_at(scene: Scene, width: Int, height: Int) -> BrowserTab {
  var colony = sleeping_colony(now: match scene {
    :fifth_wave => moments.awaiting_fifth_wave
    :highest_wave => moments.awaiting_highest_wave
    :draining => 2145
    :drained => 9345
  })

  colony.dredge(40)
  if scene == :drained {
    for _ in 0..3 { keeper.give_pebble(edit colony, :gift_shop) }
    _ = colony.pair(:splash_zone).brood.meet_wave(22, 37, 8160)
    playing.run(edit colony, 200)
  }

  tab = open_with(colony, width: width, height: height)
  if scene == :draining {
    tab.click("Play")
    wait(500ms)
  }

  tab
}

// Whether a tap here raises this nest by one pebble, and no other.
fn raises(tab: BrowserTab, at: Point, home: Home) -> Bool {
  var expected = rims(tab)
  expected[Int(home)] += 2
  click_at(tab, at)
  rims(tab) == expected
}

test "whatever a label says, the far ends of it, its triangle and its name raise that nest alone" {
  set_time_limit(240s)
  (width, height) = each((1366, 768), (390, 800))
  scene = each(Scene.all)
  tab = open_at(scene, width, height)

  // Each pebble changes the label, so each place is found just before it's tapped.
  for home in Home.all {
    if triangle_of(tab, home) is some(triangle) {
      expect raises(tab, triangle.plus(-0.5 * lettering(tab), 6.0), home)
    }

    for end in 0..2 { expect raises(tab, label_ends(tab, home)[end], home) }
    expect raises(tab, name_end(tab, home), home)
  }

  // The Front Seat's label is still blue where it says that it was soaked.
  expect (hex_at(tab, 330.0, 532.5) == "#1b55b0") == (scene is :draining | :drained)
}

test "a label's reach ends where it does, and only pebbles go by it" {
  set_time_limit(120s)
  tab = open_at(:draining, 390, 800)

  // This was on the Front Seat's label until it shrank to "Soaked!".
  click_at(tab, Point(425.0, 547.0))
  expect tab.texts(css("#pebbles")) == ["52"] and rims(tab) == [34, 22, 40, 20, 37, 26]

  // The left end of that label lies over Otto.
  hand_over(tab, sleeping_colony(now: moments.awaiting_highest_wave))
  tab.press("2")
  click_at(tab, Point(225.0, 560.0))
  expect tab.texts(css("#pebbles, #fish")) == ["10", "5"]
}

test "where two nests' captions overlap, the later one gets the pebble" {
  patch = Patch { middle: Point(155.0, 600.0), across: 100.0, down: 20.0, corner: 20.0 }
  captions = [
    Caption { home: :lifebuoy, patch },
    Caption { home: :gift_shop, patch: Patch { ..patch, across: 30.0 } },
  ]
  (at, home) = each(
    (Point(155.0, 600.0), Home.gift_shop),
    (Point(200.0, 600.0), Home.lifebuoy),
    (Point(184.0, 619.0), Home.lifebuoy),
    (Point(155.0, 570.0), Home.turnstile),
  )
  expect aim(sleeping_colony(), [], captions, :pebble, at) == some(:nest(home))
}

fn untended(ticks: Int) -> Colony {
  var colony = Colony(1)
  playing.run(edit colony, ticks)
  colony
}

fn who_has_eaten(tab: BrowserTab) -> List<Bird> {
  colony = saved_in(tab) else panic("it has saved")
  Bird.all.filter(bird => colony.penguin(bird).fed_at is not none)
}

test "a fish goes to the penguin whose head was clicked, and the ring shows it first" {
  set_time_limit(120s)
  (head, bird) = each(
    (Point(870.0, 557.0), Bird.flash),
    (Point(858.0, 526.0), Bird.bea),
    (Point(950.0, 611.0), Bird.greta),
  )
  colony = untended(360)
  tab = open_with(colony, width: 1366, height: 768)
  tab.press("2")
  hover_at(tab, head)
  next_frame()
  ringed = Bird.all.filter(other => has_ring(tab, layout.belly(colony, other), 45.0))
  click_at(tab, head)
  expect who_has_eaten(tab) == [bird] and tab.texts(css("#fish")) == ["5"]
  expect ringed == [bird]
}

test "a fish beside a penguin feeds it, and one that's far from any costs nothing" {
  set_time_limit(120s)
  tab = open_with(untended(360), width: 1366, height: 768)
  tab.press("2")
  click_at(tab, Point(700.0, 720.0))
  expect who_has_eaten(tab) == [] and tab.texts(css("#fish")) == ["6"]
  click_at(tab, Point(450.0, 610.0))
  expect who_has_eaten(tab) == [:duchess] and tab.texts(css("#fish")) == ["5"]
}

test "on a phone, a tap on Flash's head doesn't feed Greta behind" {
  set_time_limit(120s)
  tab = open_with(untended(1050), width: 390, height: 800)
  tab.press("2")
  click_at(tab, Point(870.0, 563.0))
  expect who_has_eaten(tab) == [:flash]
}

// The Lifebuoy has 110 pebbles, which puts its top and its sitter in front of the machine.
fn towering_lifebuoy() -> Colony {
  var colony = sleeping_colony(now: moments.just_begun)
  for id in 0..pebble_count {
    if colony.pebbles.all[id].place() is :nest(_) { colony.move(id, :pool) }
    if colony.pebbles.all[id].place() is :pool { colony.move(id, :bucket) }
    if colony.pebbles.all[id].place() is :bucket { colony.move(id, :nest(:lifebuoy)) }
  }

  colony
}

test "a fish for a sitter in front of the machine feeds it, and doesn't turn the valve" {
  set_time_limit(120s)
  colony = towering_lifebuoy()
  tab = open_with(colony)
  tab.press("2")
  click_at(tab, layout.belly(colony, :bobbin))
  expect who_has_eaten(tab) == [:bobbin] and tab.texts(css("#fish")) == ["5"]
  click_at(tab, Point(1150.0, 150.0))
  expect tab.texts(css(".forecast small")) == ["+2", "−2"]
}

fn picked(colony: Colony, tool: Tool, at: Point) -> Target? {
  aim(colony, layout.figures(colony, colony.now), [], tool, at)
}

// The places on a grid between two corners.
fn grid(from: Point, to: Point, step: Size) -> List<Point> {
  var places = List<Point>()
  for x in 0..=(to.x - from.x).to_int_clamped(0, 1200) by step {
    for y in 0..=(to.y - from.y).to_int_clamped(0, 760) by step {
      places.push(from.plus(F64(x), F64(y)))
    }
  }

  places
}

// There's one penguin of each pair, so the middle of a scarf or a bow tells which is seen.
test "wherever a penguin's own color shows in a crowd, a fish goes to that penguin" {
  set_time_limit(120s)
  var rng = random.new(each(0..3))
  var colony = sleeping_colony(now: moments.just_begun)
  crowd = [Bird.otto, Bird.juno, Bird.monty, Bird.bea, Bird.flash, Bird.wren]
  for bird in crowd.filter(visitor => visitor != :flash) {
    at = Point(815.0 + rng.float() * 110.0, 570.0 + rng.float() * 90.0)
    colony.penguin(bird).gaze.at = at
    colony.penguin(bird).gaze.facing = if rng.below(2) == 0 { :left } else { :right }
  }

  colony.penguin(:greta).gaze.at = Point(50.0, 400.0)
  tab = open_with(colony, width: 1600, height: 904)
  var seen = Set<Bird>()
  necks = crowd.map(bird => layout.feet(colony, bird).plus(0.0, -44.0))
  for at in necks.flat_map(neck => grid(neck.plus(-16.0, -4.0), neck.plus(16.0, 4.0), 2)) {
    color = hex_at(tab, at.x, at.y)
    bird = crowd.first_where(wearer => wearer.home.color == color) else continue
    around = [at.plus(-2.0, 0.0), at.plus(2.0, 0.0), at.plus(0.0, -2.0), at.plus(0.0, 2.0)]
    if around.any(near => hex_at(tab, near.x, near.y) != color) { continue }
    seen.add(bird)
    expect picked(colony, :fish, at) == some(:penguin(bird))
  }

  expect seen.size >= 3
}

test "a fish still reaches the nearest belly from 75 units away, and no farther" {
  colony = untended(360)
  belly = layout.belly(colony, :duchess)
  expect picked(colony, :fish, belly.plus(-74.9, 0.0)) == some(:penguin(:duchess))
  expect picked(colony, :fish, belly.plus(-75.1, 0.0)) is none
}

test "of two pebbles on one spot, Follow picks the one on top, from on them or beside them" {
  set_time_limit(120s)
  spot = Point(700.0, 720.0)
  tab = open_with(Colony(1), width: 1366, height: 768)
  for _ in 0..2 { click_at(tab, spot) }
  tab.click("Follow")
  click_at(tab, each(spot, Point(730.0, 720.0)))
  expect prize(tab) == "Lucky Granite"
  tab.click("Take back")
  click_at(tab, spot)
  expect prize(tab) == "Lucky Sea Glass"
}

test "Follow's ring is on the pebble whose end covers another's middle, and Enter picks that one" {
  set_time_limit(120s)
  var colony = sleeping_colony(now: moments.just_begun)
  (under, over) = (Point(600.0, 710.0), Point(608.0, 710.0))
  for spot in [under, over] { keeper.scatter_pebble(edit colony, spot) }
  colony.prized = 119
  tab = open_with(colony, width: 1366, height: 768)
  tab.press("3")
  tab.press_in("How to play", "tab")
  for _ in 0..3 { tab.press("shift+down") }
  next_frame()
  expect has_ring(tab, over, 18.0) and not has_ring(tab, under, 18.0)
  tab.press("enter")
  expect prize(tab) == "Lucky Granite"
}

test "Follow picks a pebble that's in front of the machine, and doesn't turn the valve" {
  set_time_limit(120s)
  colony = towering_lifebuoy()
  tab = open_with(colony)
  tab.press("3")
  click_at(tab, layout.slot(:lifebuoy, 106))
  expect tab.texts(css("#fish")) == ["6"]
  expect prize(tab) == stones.name(colony.pebbles.at(:nest(:lifebuoy))[106])
}

// Pebbles lie in and around the Lifebuoy, and three penguins are carrying more past it.
fn heaped_colony(edit rng: random.Rng) -> Colony {
  var colony = sleeping_colony(now: moments.just_begun)
  colony.dredge(12)
  for bird in [Bird.otto, Bird.juno, Bird.monty] {
    keeper.scatter_pebble(edit colony, Point(600.0, 400.0))
    (id, _) = colony.pebbles.loose()[0]
    colony.move(id, :beak(bird))
    colony.start(bird, :carry)
    colony.penguin(bird).gaze.facing = :left
    colony.penguin(bird).gaze.at = Point(1070.0 + rng.float() * 50.0, 560.0 + rng.float() * 40.0)
  }

  for _ in 0..9 { keeper.give_pebble(edit colony, :lifebuoy) }
  for _ in 0..10 {
    spot = Point(965.0 + rng.float() * 40.0, 505.0 + rng.float() * 40.0)
    keeper.scatter_pebble(edit colony, spot)
  }

  colony
}

test "wherever a stone's own color shows in a heap, Follow picks a pebble of that stone" {
  set_time_limit(120s)
  var rng = random.new(each(0..3))
  colony = heaped_colony(edit rng)
  tab = open_with(colony, width: 1600, height: 904)
  var seen = Set<PebbleId>()
  for at in grid(Point(955.0, 495.0), Point(1105.0, 559.0), 4) {
    color = hex_at(tab, at.x, at.y)
    if not stones.Stone.all.any(stone => stone.color == color) { continue }

    // This is the middle of the pixel that was read.
    :pebble(id) = picked(colony, :follow, at.plus(0.5, 0.5)) else panic("a pebble is picked")
    expect stones.kind(id).color == color
    seen.add(id)
  }

  expect seen.size >= 12
}

test "beside the pebbles, Follow picks the nearest within 45 units, and on a tie the top one" (
  offsets: List<(u8, u8)>,
) {
  colony = sleeping_colony()
  at = Point(600.0, 600.0)

  // None is near enough to cover that place, and many are equally far from it.
  steps = [-48.0, -45.0, -20.0, 20.0, 36.0]
  spots = offsets[..min(offsets.size, pebble_count)].map(((x, y)) => {
    at.plus(steps[x % 5], [-27.0, 0.0, 27.0][y % 3])
  })

  var figures = List<Figure>(), expected: Target? = none, least = 45.0
  for id, spot in spots {
    figures.push(:pebble(id, spot))
    if spot.distance(at) <= least {
      least = spot.distance(at)
      expected = :pebble(id)
    }
  }

  expect aim(colony, figures, [], :follow, at) == expected
}

test "Follow picks a pebble in the air where it's seen" {
  set_time_limit(120s)
  var colony = sleeping_colony(now: moments.just_begun)
  colony.prized = 119
  tab = open_with(colony, width: 1366, height: 768)
  tab.click("Play")
  next_frame()
  tab.click("Toss a pebble to the Lifebuoy")
  tab.press("3")
  in_air = frame.arc(frame.keepers_hand, layout.slot(:lifebuoy, 5), 15.0 / 22.0)
  hover_at(tab, in_air)
  next_frame()
  expect hex_at(tab, in_air.x, in_air.y + 2.0) == stones.kind(0).color
    and has_ring(tab, in_air, 18.0)
  click_at(tab, in_air)
  expect prize(tab) == "Lucky Sea Glass"
}

test "a pebble can be left on the shore, but isn't wasted on the sky" {
  set_time_limit(120s)
  tab = open_with(sleeping_colony(now: moments.just_begun))
  click_at(tab, Point(300.0, 100.0))
  expect tab.texts(css("#pebbles")) == ["10"]
  click_at(tab, Point(1100.0, 700.0))
  tab.reload()
  wait(500ms)
  expect tab.texts(css("#pebbles")) == ["9"] and hex_at(tab, 1100.0, 702.0) == "#4fc9a8"
}

test "with any tool, a click on the machine or the sea lion turns the valve" {
  set_time_limit(120s)
  tab = open_with(sleeping_colony(now: moments.just_begun))
  tab.press("{Int(each(Tool.all)) + 1}")
  click_at(tab, Point(700.0, 100.0))
  click_at(tab, Point(1085.0, 190.0))
  click_at(tab, Point(890.0, 195.0))
  expect tab.texts(css(".forecast small")) == ["+4", "−4"]
  expect tab.texts(css("#pebbles, #fish")) == ["10", "2"]
}
