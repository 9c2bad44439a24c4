// A raid from start to finish: loitering, creeping up, tugging a pebble loose and being chased.
import random { Rng }
import ./cast { Bird, Home }
import ./colony { Colony }
import ./dryness { is_calm }
import ./fair_play { is_fair_turn }
import ./pebbles
import ./penguin { Plot, full }
import ./shore { Point }
import ./sight
import ./soundness { is_sound }
import ./theft
import ./walking { walk }
import ./waves { second }

pub const flee_speed = 1.7

// Only a well-fed owner can outrun a thief.
const fed_chase_speed = 2.9
const hungry_chase_speed = 1.5

const patience = 5 * second
const tug_time = second
const squawk_time = second / 3
const chase_time = 3 * second

// A thief likes a nest that's near and tall, and above all one that has the prize or an enemy.
// There's room for one thief on each side of it.
pub fn plan(colony: Colony, thief: Bird, edit rng: Rng) -> Plot? {
  home = Home.all[try rng.weighted(Home.all.map(other => temptation(colony, thief, other)))]
  plot = Plot { home, side: sight.side_of(home.center(), colony.penguin(thief).gaze.at) }
  if colony.penguins.any(other => other.plot() == plot) { none } else { plot }
}

fn temptation(colony: Colony, thief: Bird, home: Home) -> F64 {
  if home == thief.home { return 0.0 }
  me = colony.penguin(thief)
  spite = 1 + 3 * home.owners().sum(owner => me.mind.grudges_against(owner))
  envy = if colony.has_prize(home) { 4 } else { 1 }
  distance = 100.0 + me.gaze.at.distance(home.center())
  F64(colony.pebbles.count(:nest(home)) * spite * envy) / (distance * distance)
}

fn beside(plot: Plot, distance: F64) -> Point {
  plot.home.center().plus(plot.side.sign * distance, 10.0)
}

pub fn approach(edit colony: Colony, thief: Bird, plot: Plot) {
  if walk(edit colony.penguin(thief), beside(plot, 115.0)) { colony.start(thief, :loiter(plot)) }
}

pub fn loiter(edit colony: Colony, thief: Bird, plot: Plot) {
  colony.penguin(thief).face(plot.home.center())
  if theft.glance(edit colony, thief, plot.home) {
    colony.start(thief, :creep(plot))
  } else if colony.time_on_job(thief) >= patience {
    give_up(edit colony, thief)
  }
}

pub fn creep(edit colony: Colony, thief: Bird, plot: Plot) {
  has_arrived = walk(edit colony.penguin(thief), beside(plot, 76.0), walking.tiptoe)
  if not theft.glance(edit colony, thief, plot.home) {
    colony.start(thief, :stroll(beside(plot, 120.0)))
  } else if has_arrived {
    colony.start(thief, :tug(plot))
  }
}

// With its head down, the thief goes by its last look. This is when an owner can turn and catch it.
pub fn tug(edit colony: Colony, thief: Bird, plot: Plot) {
  proved require is_sound(colony) and colony.penguin(thief).job is :tug(_)
  claim is_sound(colony)
  claim is_fair_turn(old colony, colony, thief)
  claim is_calm(old colony, colony)

  // An old save may hold a tug that winter didn't call off.
  if waves.year(colony.penguin(thief).job_since) != waves.year(colony.now) {
    return call_off(edit colony, thief)
  }

  if colony.time_on_job(thief) < tug_time { return }

  deed = theft.steal(edit colony, thief, plot.home) else return give_up(edit colony, thief)
  proof soundness.grudges_stay_real(old colony, colony, thief)
  proof pebbles.recount(old colony.pebbles, colony.pebbles, deed.pebble, pebbles.Stay {
    place: :beak(thief),
    since: colony.now,
  })

  witnesses = Bird.all.filter(bird => colony.penguin(bird).mind.grudges.last()?.theft == deed)
  colony.start(thief, :flee)
  for witness in witnesses {
    invariant is_sound(colony)
    invariant is_fair_turn(old colony, colony, thief)

    if colony.carried(witness) is none { colony.start(witness, :chase(thief)) }
  }

  colony.report(:theft(deed, witnesses))
}

// A guard that gives chase leaves its nest open to the next thief.
pub fn chase(edit colony: Colony, chaser: Bird, thief: Bird) {
  proved require is_sound(colony) and colony.penguin(chaser).job is :chase(_)
  claim is_sound(colony)

  if colony.time_on_job(chaser) < squawk_time { return }
  if colony.penguin(thief).job != :flee or colony.time_on_job(chaser) >= chase_time {
    return give_up(edit colony, chaser)
  }

  quarry = colony.penguin(thief).gaze.at
  edit me = colony.penguin(chaser)
  _ = walk(
    edit me,
    quarry,
    if me.fullness >= full / 2 { fed_chase_speed } else { hungry_chase_speed },
  )
  if me.gaze.at.distance(quarry) > 30.0 { return }

  pebble = colony.load(thief)
  colony.move(pebble, :shore(quarry))
  colony.report(:dropped(thief, chaser, pebble))
  colony.start(thief, :stroll(walking.doorstep(thief.home, :left)))
  give_up(edit colony, chaser)
}

// The penguin forgets its last look, and gives up any raid that hasn't yet got its pebble.
pub fn call_off(edit colony: Colony, bird: Bird) {
  colony.penguin(bird).mind.drop_belief()
  if colony.penguin(bird).plot() is not none { give_up(edit colony, bird) }
}

fn give_up(edit colony: Colony, bird: Bird) {
  me = colony.penguin(bird)
  colony.start(bird, if colony.is_on_duty(bird) { :return_to_nest } else { :stroll(me.gaze.at) })
}
