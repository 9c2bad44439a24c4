// A penguin's day. One of each pair guards the nest, while the other feeds and gathers pebbles.
import random { Rng }
import ./cast { Bird, Home }
import ./colony { Colony }
import ./dryness { is_calm }
import ./fair_play { is_fair_turn }
import ./pebbles { PebbleId }
import ./penguin { Job, full }
import ./raids
import ./shore { Point }
import ./sight
import ./soundness { is_sound }
import ./walking { doorstep, walk }
import ./waves { Tick, second }

// A hungry guard is relieved after a short shift, and any guard after a long one.
const short_shift = 12 * second
const long_shift = 34 * second

// The pool has few fish, so a penguin that feeds itself is away for a good while.
const catch_per_tick = 6
const peckish = full / 2

pub fn act(edit colony: Colony, bird: Bird, edit rng: Rng) {
  proved require is_sound(colony)
  claim is_sound(colony)
  claim is_fair_turn(old colony, colony, bird)
  claim is_calm(old colony, colony)

  // With its eyes open, a penguin goes only by what it sees in this turn.
  if colony.penguin(bird).gaze.is_open { colony.penguin(bird).mind.drop_belief() }
  prove is_sound(colony)

  match colony.penguin(bird).job {
    :guard(turns_at) => keep_watch(edit colony, bird, turns_at, edit rng)
    :doze => {}
    :return_to_nest => settle(edit colony, bird)
    :stroll(goal) => stroll(edit colony, bird, goal, edit rng)
    :feed(goal) => feed(edit colony, bird, goal, edit rng)
    :relieve => relieve(edit colony, bird, edit rng)
    :fetch(id) => fetch(edit colony, bird, id, edit rng)
    :carry => bring_home(edit colony, bird, walking.waddle)
    :approach(plot) => raids.approach(edit colony, bird, plot)
    :loiter(plot) => raids.loiter(edit colony, bird, plot)
    :creep(plot) => raids.creep(edit colony, bird, plot)
    :tug(plot) => raids.tug(edit colony, bird, plot)
    :flee => bring_home(edit colony, bird, raids.flee_speed)
    :chase(thief) => raids.chase(edit colony, bird, thief)
  }
}

fn choose_job(edit colony: Colony, bird: Bird, edit rng: Rng) {
  colony.start(bird, next_job(colony, bird, edit rng))
}

fn next_job(colony: Colony, bird: Bird, edit rng: Rng) -> Job {
  claim result is :feed(_) | :relieve | :fetch(_) | :approach(_) | :stroll(_)

  me = colony.penguin(bird)
  is_wanted = is_shift_over(colony, bird.partner())
  if me.is_hungry() or (is_wanted and me.fullness < peckish) {
    return :feed(fishing_spot(me.gaze.at, edit rng))
  }

  if is_wanted { return :relieve }
  if wants_pebbles(colony, bird.home) and find_pebble(colony, bird, edit rng) is some(job) {
    return job
  }

  :stroll(doorstep(bird.home, :right).plus(rng.float() * 30.0, rng.float() * 100.0 - 50.0))
}

fn is_shift_over(colony: Colony, guard: Bird) -> Bool {
  limit = if colony.penguin(guard).is_hungry() { short_shift } else { long_shift }
  colony.now - colony.pair(guard.home).shift_since >= limit
}

fn wants_pebbles(colony: Colony, home: Home) -> Bool {
  wave = colony.next_wave() else return false
  colony.rim(home) <= wave + colony.outlook(home).margin
}

// Even an honest penguin steals when there's nothing lying about.
fn find_pebble(colony: Colony, bird: Bird, edit rng: Rng) -> Job? {
  is_tempted = rng.below(100) < colony.outlook(bird.home).daring
  if not is_tempted and nearest_pebble(colony, bird) is some(id) { return :fetch(id) }
  :approach(try raids.plan(colony, bird, edit rng))
}

// The nearest loose pebble that's worth the walk, and that nobody else is already after.
fn nearest_pebble(colony: Colony, bird: Bird) -> PebbleId? {
  at = colony.penguin(bird).gaze.at
  free = colony.pebbles.loose()
    .filter(((id, _)) => not colony.penguins.any(other => other.job == :fetch(id)))
  (id, spot) = try free.min_by(((_, spot)) => at.distance(spot))
  if at.distance(spot) < 330.0 { id } else { none }
}

fn fishing_spot(near: Point, edit rng: Rng) -> Point {
  x = near.x + rng.float() * 300.0 - 150.0
  Point(x.clamp(60.0, shore.width - 60.0), shore.back_wall + 45.0 + rng.float() * 55.0)
}

fn keep_watch(edit colony: Colony, bird: Bird, turns_at: Tick, edit rng: Rng) {
  now = colony.now
  if colony.penguin(bird).fullness == 0 { return colony.start(bird, :doze) }
  if now < turns_at { return }

  longest = colony.outlook(bird.home).longest_look * second
  edit me = colony.penguin(bird)
  me.gaze.facing = me.gaze.facing.opposite()
  me.job = :guard(now + rng.between(second, longest))
}

fn stroll(edit colony: Colony, bird: Bird, goal: Point, edit rng: Rng) {
  if walk(edit colony.penguin(bird), goal) and colony.time_on_job(bird) >= second {
    choose_job(edit colony, bird, edit rng)
  }
}

fn feed(edit colony: Colony, bird: Bird, goal: Point, edit rng: Rng) {
  if colony.penguin(bird).fullness >= full - second {
    return choose_job(edit colony, bird, edit rng)
  }

  edit me = colony.penguin(bird)
  if me.is_swimming() { me.fullness = min(me.fullness + catch_per_tick, full) }
  if walk(edit me, goal) { me.job = :feed(fishing_spot(goal, edit rng)) }
}

fn nearest_doorstep(colony: Colony, bird: Bird) -> Point {
  doorstep(bird.home, sight.side_of(bird.home.center(), colony.penguin(bird).gaze.at))
}

// The partners swap duties at once, so the nest is never left to neither or to both.
fn relieve(edit colony: Colony, bird: Bird, edit rng: Rng) {
  proved require is_sound(colony) and colony.penguin(bird).job is :relieve
  claim is_sound(colony)

  (partner, beside) = (bird.partner(), nearest_doorstep(colony, bird))
  if not walk(edit colony.penguin(bird), beside) or not colony.penguin(partner).is_sitting() {
    return
  }

  colony.pair(bird.home).on_duty = bird
  colony.pair(bird.home).shift_since = colony.now
  colony.start(bird, :return_to_nest)
  choose_job(edit colony, partner, edit rng)
}

fn settle(edit colony: Colony, bird: Bird) {
  if walk(edit colony.penguin(bird), bird.home.center()) {
    colony.start(bird, :guard(colony.now + 2 * second))
  }
}

fn fetch(edit colony: Colony, bird: Bird, id: PebbleId, edit rng: Rng) {
  proved require is_sound(colony) and colony.penguin(bird).job is :fetch(_)
  claim is_sound(colony)

  :shore(spot) = colony.pebbles.all[id].place() else return choose_job(edit colony, bird, edit rng)
  if not walk(edit colony.penguin(bird), spot) { return }
  colony.move(id, :beak(bird))
  colony.start(bird, :carry)
}

fn bring_home(edit colony: Colony, bird: Bird, speed: F64) {
  proved require is_sound(colony) and colony.penguin(bird).job is :carry | :flee
  claim is_sound(colony)

  beside = nearest_doorstep(colony, bird)
  if not walk(edit colony.penguin(bird), beside, speed) { return }
  colony.move(colony.load(bird), :nest(bird.home))
  colony.start(bird, :stroll(beside))
}
