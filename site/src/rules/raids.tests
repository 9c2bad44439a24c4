import ./playing { play_year, run }
import ./seasons
import ./sight { Gaze, Side }

const plot = Plot { home: :gift_shop, side: :left }

// Juno is loitering to the left of Duchess, who won't turn round. Everyone else is asleep.
fn stakeout(guard_faces: Side) -> Colony {
  var colony = Colony(1)
  for bird in Bird.all { colony.start(bird, :doze) }
  colony.start(:duchess, :guard(100_000))
  colony.penguin(:duchess).gaze.facing = guard_faces
  colony.start(:juno, :loiter(plot))
  colony.penguin(:juno).gaze = Gaze { at: beside(plot, 115.0), facing: :right }
  colony
}

// Duchess turns round just as Juno puts her head down.
fn caught_in_the_act(guard_fullness: penguin.Fullness) -> Colony {
  var colony = stakeout(:right)
  while colony.penguin(:juno).job is not :tug(_) { run(edit colony, 1) }
  colony.penguin(:duchess).gaze.facing = :left
  colony.penguin(:duchess).fullness = guard_fullness
  run(edit colony, 3 * second)
  colony
}

test "a thief that is being watched waits, and then gives up" {
  var colony = stakeout(:left)
  run(edit colony, patience)
  expect colony.penguin(:juno).job is :stroll(_)
  expect theft.steal(edit colony, :juno, :gift_shop) is none
  expect colony.pebbles.count(:nest(:gift_shop)) == 5
}

test "a theft behind the guard's back is missed from the nest, but leaves no grudge" {
  var colony = stakeout(:right)
  run(edit colony, 4 * second)
  expect (colony.pebbles.count(:nest(:gift_shop)), colony.pebbles.count(:nest(:front_seat)))
    == (4, 6)
  expect (colony.pair(:gift_shop).this_year.robbed, colony.pair(:front_seat).this_year.stolen)
    == (1, 1)
  expect colony.penguins.all(other => other.mind.grudges.is_empty())
}

test "a thief backs off if the guard turns while it's creeping up" {
  var colony = stakeout(:right)
  run(edit colony, 30)
  expect colony.penguin(:juno).job is :creep(_)
  colony.penguin(:duchess).gaze.facing = :left
  run(edit colony, 1)
  expect colony.penguin(:juno).job is :stroll(_)
}

test "a thief that found a nest bare stops believing it unwatched, once it looks up" {
  var colony = stakeout(:right)
  while colony.penguin(:juno).job is not :tug(_) { run(edit colony, 1) }
  for id in colony.pebbles.at(:nest(:gift_shop)) { colony.move(id, :pool) }
  colony.penguin(:duchess).gaze.facing = :left
  run(edit colony, tug_time + 1)
  (juno, duchess) = (colony.penguin(:juno), colony.penguin(:duchess))
  expect juno.gaze.sees(duchess.gaze.at) and duchess.gaze.sees(juno.gaze.at)
  expect juno.mind.unwatched is none
}

test "the owner who saw a theft holds a grudge, and her sleeping partner doesn't" {
  colony = caught_in_the_act(full)
  expect Bird.all.filter(bird => colony.penguin(bird).mind.grudges_against(:juno) > 0) == [:duchess]
}

test "a well-fed guard makes the thief drop the pebble, and a hungry one can't keep up" {
  expect caught_in_the_act(full).diary.last()?.happening is some(:dropped(:juno, :duchess, _))
  expect caught_in_the_act(full / 4).pebbles.count(:nest(:front_seat)) == 6
}

test "a grudge makes the thief's nest four times as tempting" {
  var colony = caught_in_the_act(full)
  vengeful = temptation(colony, :duchess, :front_seat)
  colony.penguin(:duchess).mind.forgive_before(100_000)
  expect vengeful == 4.0 * temptation(colony, :duchess, :front_seat)
}

test "a second thief doesn't plan to stand where the first is" (seed: Int) {
  var rng = random.new(seed)
  expect plan(stakeout(:left), :otto, edit rng) != plot
}

test "a grudge lasts through one winter, but not through two" {
  var colony = caught_in_the_act(full)
  for (last_tick, grudges) in [(9599, 1), (19_199, 0)] {
    colony.now = last_tick
    seasons.begin_year(edit colony)
    expect colony.penguin(:duchess).mind.grudges_against(:juno) == grudges
  }
}

test "winter calls off a tug and a stakeout" {
  var colony = Colony(12)
  play_year(edit colony, is_tended: false)
  expect colony.penguin(:otto).job is :tug(Plot { home: :front_seat, .. })
  expect colony.penguin(:wren).job is :loiter(Plot { home: :splash_zone, .. })
  seasons.begin_year(edit colony)
  for bird in [Bird.otto, Bird.wren] {
    expect colony.penguin(bird).job is :stroll(_)
    expect colony.penguin(bird).gaze.is_open and colony.carried(bird) is none
  }

  expect colony.penguins.all(bird => bird.mind.unwatched is none)
  run(edit colony, 60)
  expect colony.pairs.all(pair => pair.this_year.stolen == 0 and pair.this_year.robbed == 0)
}

// The first release saved such a colony if it was left in a year's first second.
test "a thief that's loaded in spring, still tugging from last year, gives up" {
  var colony = Colony(12)
  play_year(edit colony, is_tended: false)
  tugging = copy colony.penguin(:otto)
  seasons.begin_year(edit colony)
  colony.penguin(:otto) = tugging
  expect soundness.can_resume(colony)
  run(edit colony, 60)
  expect colony.penguin(:otto).job is :stroll(_) and colony.pair(:front_seat).this_year.robbed == 0
}

test "a flight and its chase carry on through winter" {
  var colony = stakeout(:right)
  while colony.penguin(:juno).job is not :tug(_) { run(edit colony, 1) }
  colony.penguin(:duchess).gaze.facing = :left
  colony.now = waves.year_ticks - 2
  run(edit colony, 1)
  loot = colony.carried(:juno) else panic("the theft succeeds")
  history = copy colony.pebbles.all[loot].history
  seasons.begin_year(edit colony)
  expect colony.now == waves.year_ticks
  expect colony.carried(:juno) == loot and colony.pebbles.all[loot].history == history
  expect colony.penguin(:juno).job == :flee and colony.penguin(:duchess).job == :chase(:juno)
  expect colony.penguin(:duchess).mind.grudges_against(:juno) == 1
}
