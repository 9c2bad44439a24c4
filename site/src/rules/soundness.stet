// What it takes for a colony's parts to agree with each other. A save is only loaded if they do.
import ./cast { Bird, Home }
import ./colony { Colony }
import ./fair_play { is_fair_turn }
import ./luck { Luck }
import ./mind { Theft }
import ./pebbles { Pebbles, keeps_histories }
import ./penguin { Job }
import ./shore { Point }

// Nonstop play would take five hundred years to count this far, and no sum of such counts
// overflows.
const largest_count = 1_000_000_000_000

// Nothing strays far from the picture, and distances within this one can all be worked out.
const farthest = 10.0 * shore.width

pub fn can_resume(colony: Colony) -> Bool { parts_agree(colony) and is_in_range(colony) }

pub spec fn is_sound(colony: Colony) -> Bool {
  opaque

  is_clock_ahead(colony)
    and (every bird: Bird { fits_job(colony, bird) and has_real_grudges(colony, bird) })
    and every home: Home { is_minded(colony, home) }
}

fn parts_agree(colony: Colony) -> Bool {
  claim result == is_sound(colony)

  is_clock_ahead(colony)
    and Bird.all.all(bird => fits_job(colony, bird))
    and Bird.all.all(bird => has_real_grudges(colony, bird))
    and Home.all.all(home => is_minded(colony, home))
}

// Nothing has happened in the future.
pub fn is_clock_ahead(colony: Colony) -> Bool {
  now = colony.now
  colony.pebbles.all.all(pebble => pebble.latest().since <= now)
    and colony.penguins.all(bird => bird.job_since <= now and (bird.fed_at else 0) <= now)
    and colony.pairs.all(pair => pair.shift_since <= now and (pair.brood.soaked_at else 0) <= now)
    and colony.diary.all(news => news.when <= now)
    and colony.valve.turned_at.all(when => when <= now)
}

// A penguin has one pebble in its beak if it's taking one home, and otherwise none. Its eyes are
// shut just while it dozes or tugs.
pub fn fits_job(colony: Colony, bird: Bird) -> Bool {
  me = colony.penguin(bird)
  load = if me.job is :carry | :flee { 1 } else { 0 }
  colony.pebbles.count(:beak(bird)) == load and me.gaze.is_open == (me.job is not :doze | :tug(_))
}

// Each grudge is for a theft from its holder's own nest, which the pebble's history bears out.
pub fn has_real_grudges(colony: Colony, bird: Bird) -> Bool {
  colony.penguin(bird).mind.grudges
    .all(grudge => grudge.theft.home == bird.home and is_recorded(colony.pebbles, grudge.theft))
}

pub fn is_recorded(pebbles: Pebbles, theft: Theft) -> Bool {
  history = pebbles.all[theft.pebble].history
  any i in 1..history.size {
    history[i - 1].place == :nest(theft.home)
      and history[i].place == :beak(theft.thief)
      and history[i].since == theft.when
  }
}

// A theft stays on record as the histories grow.
pub proof fn records_last(before: Pebbles, after: Pebbles) {
  require keeps_histories(before, after)
  claim every theft: Theft {
    if is_recorded(before, theft) { is_recorded(after, theft) }
  }
}

// A fair turn only starts grudges that are real.
pub proof fn grudges_stay_real(before: Colony, after: Colony, actor: Bird) {
  require is_fair_turn(before, after, actor)
  require every bird: Bird { has_real_grudges(before, bird) }
  claim every bird: Bird { has_real_grudges(after, bird) }

  records_last(before.pebbles, after.pebbles)
}

// One of a nest's own pair is on duty, and isn't off feeding, gathering or thieving.
pub fn is_minded(colony: Colony, home: Home) -> Bool {
  guard = colony.pair(home).on_duty
  guard.home == home
    and colony.penguin(guard).job is :guard(_) | :doze | :chase(_) | :return_to_nest
}

// Whether a colony's numbers are small enough to do sums on.
fn is_in_range(colony: Colony) -> Bool {
  colony.now <= largest_count
    and colony.pairs.all(pair => is_countable(pair.this_year) and pair.past_years.all(is_countable))
    and colony.penguins.all(bird => is_near(bird.gaze.at) and has_near_goal(bird.job))
    and colony.pebbles.all.all(pebble => pebble.layer <= largest_count)
    and colony.pebbles.loose().all(((_, spot)) => is_near(spot))
    and has_likely_waves(colony)
}

// Turns even the waves out, so none falls below the plan's lowest or rises above its highest.
fn has_likely_waves(colony: Colony) -> Bool {
  plan = colony.plan()
  every i, shift in colony.valve.shifts {
    plan.any(low => low - plan[i] <= shift) and plan.any(high => shift <= high - plan[i])
  }
}

fn is_countable(luck: Luck) -> Bool {
  [luck.chicks, luck.soakings, luck.robbed, luck.stolen].all(count => count <= largest_count)
}

fn has_near_goal(job: Job) -> Bool {
  match job {
    :stroll(goal) | :feed(goal) => is_near(goal)
    else => true
  }
}

fn is_near(point: Point) -> Bool { point.x.abs() <= farthest and point.y.abs() <= farthest }
