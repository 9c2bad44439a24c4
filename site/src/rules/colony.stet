// Everything there is to know about the colony at one tick. This is what gets saved.
import json { Json }
import random { Rng }
import ./brood { Brood }
import ./cast { Bird, Home }
import ./luck { Luck, Outlook }
import ./mind { Theft }
import ./pebbles {
  PebbleId, Pebbles, Place, Stay, are_different, fills_no_beak, is_one_move, is_theft, pebble_count,
}
import ./penguin { Job, Penguin }
import ./shore { Point }
import ./sight { Gaze }
import ./soundness { is_sound }
import ./valve { Turn, Valve }
import ./waves { Tick, second, waves_a_year }

pub const nest_base = 5
pub const most_fish = 6

pub const spring_bucket = 10
const first_scatter = 10
const diary_size = 40

pub type Fish = Int where 0 <= it <= most_fish

pub data Pair is Json {
  // Whose turn it is to mind the nest, however well it's doing so.
  on_duty: Bird,
  brood: Brood = Brood(),
  shift_since: Tick = 0,
  this_year: Luck = Luck {},
  past_years: List<Luck> = [],
}

pub type Happening =
  | theft(Theft, witnesses: List<Bird>)
  | dropped(thief: Bird, chaser: Bird, pebble: PebbleId)
  | wave(height: Int, soaked: List<Home>)
  | lost_egg(Home)
  | lost_chick(Home)
  | hatched(count: Int)
  | turned(Turn)

pub Happening is Json

pub data News is Json { when: Tick, happening: Happening }

pub type Flock = List<Penguin> where it.size == Bird.all.size
pub type Pairs = List<Pair> where it.size == Home.all.size

pub data Colony is Json {
  seed: Int,
  now: Tick = 0,
  pebbles: Pebbles = Pebbles(),
  prized: PebbleId = 0,
  fish: Fish = most_fish,
  penguins: Flock,
  pairs: Pairs,
  diary: List<News> = [],
  valve: Valve = Valve(),
}

pub fn Colony.new(seed: Int) -> Colony {
  claim is_sound(result)
  claim every bird: Bird { is_newcomer(result.penguin(bird), bird) }

  var rng = random.new(seed)
  var colony = move_in(seed, edit rng)
  colony.dredge(spring_bucket)
  for home in Home.all { colony.lay_base(home) }
  colony.wash_up(first_scatter, 36, edit rng)
  colony
}

// The penguins arrive, with every pebble still in the pool.
fn move_in(seed: Int, edit rng: Rng) -> Colony {
  claim is_sound(result)
  claim every bird: Bird { is_newcomer(result.penguin(bird), bird) }

  var penguins = List<Penguin>()
  for arrived, bird in Bird.all {
    invariant penguins.size == arrived
      and every i, other in penguins { is_newcomer(other, Bird.all[i]) }

    penguins.push(newcomer(bird, edit rng))
  }

  Colony { seed, penguins, pairs: Home.all.map(home => Pair { on_duty: home.owners()[0] }) }
}

spec fn is_newcomer(me: Penguin, bird: Bird) -> Bool {
  (me.job is :guard(_) or (me.job is :stroll(_) and Int(bird) % 2 == 1))
    and me.gaze.is_open
    and me.job_since == 0
    and me.fed_at is none
    and me.mind.unwatched is none
    and me.mind.grudges.is_empty()
}

fn Colony.lay_base(edit self, home: Home) {
  proved require is_sound(self)
  claim is_sound(self)

  base = @from_pool(nest_base)
  for done, id in base {
    invariant is_sound(self)
    invariant every i in done..base.size { @pebbles.all[base[i]].place() is :pool }

    @move(id, :shore(home.center()))
    @carry_in(id, home.owners()[id % 2])
  }
}

fn Colony.carry_in(edit self, id: PebbleId, builder: Bird) {
  proved require is_sound(self) and @pebbles.all[id].place() is :shore(_)
  claim is_sound(self)
  claim every other in 0..pebble_count {
    other == id or identical(@pebbles.all[other], old @pebbles.all[other])
  }

  @move(id, :beak(builder))
  @move(id, :nest(builder.home))
}

fn newcomer(bird: Bird, edit rng: Rng) -> Penguin {
  claim is_newcomer(result, bird)

  nest = bird.home.center()
  fullness = rng.between(penguin.hungry + 5 * second, penguin.full)
  if Int(bird) < Int(bird.partner()) {
    Penguin { gaze: Gaze { at: nest, facing: :left }, job: :guard(rng.below(4 * second)), fullness }
  } else {
    beside = nest.plus(80.0, 20.0)
    Penguin { gaze: Gaze { at: beside, facing: :left }, job: :stroll(beside), fullness }
  }
}

// Somewhere on the shore, no higher than this, that no nest covers or hides.
fn open_spot(highest: Int, edit rng: Rng) -> Point {
  loop {
    spot = shore.ashore(Point(rng.float() * shore.width, shore.contour(rng.float() * F64(highest))))
    if Home.all.all(home => home.center().distance(spot) > 100.0) { return spot }
  }
}

pub fn Colony.penguin(self, bird: Bird) -> edit Penguin { @penguins[Int(bird)] }

pub fn Colony.pair(self, home: Home) -> edit Pair { @pairs[Int(home)] }

pub fn Colony.rim(self, home: Home) -> Int { brood.rim(@pebbles, home) }

pub fn Colony.outlook(self, home: Home) -> Outlook { luck.outlook(@pair(home).past_years) }

pub fn Colony.carried(self, bird: Bird) -> PebbleId? { @pebbles.at(:beak(bird)).first() }

// The pebble of a penguin that's known to have one.
pub fn Colony.load(self, bird: Bird) -> PebbleId {
  proved require @pebbles.count(:beak(bird)) == 1
  claim @pebbles.all[result].place() == :beak(bird)
  claim never panics

  @carried(bird) else panic("a carrier has a pebble")
}

pub fn Colony.is_on_duty(self, bird: Bird) -> Bool { @pair(bird.home).on_duty == bird }

pub fn Colony.has_prize(self, home: Home) -> Bool { @pebbles.all[@prized].place() == :nest(home) }

pub fn Colony.young(self) -> Int { @pairs.sum(pair => pair.brood.young) }

pub fn Colony.plan(self) -> List<Int> { waves.plan(@seed, waves.year(@now)) }

// The heights of this year's waves, as the valve has left them.
pub fn Colony.heights(self) -> List<Int> {
  // The valve only moves water.
  claim result.size == waves_a_year and result.sum() == @plan().sum()
  claim every i in 0..waves_a_year { result[i] == @plan()[i] + @valve.shifts[i] }

  planned = @plan()
  List.filled_by(waves_a_year, i => planned[i] + @valve.shifts[i])
}

// The height of the next wave to break, or none after the year's last.
pub fn Colony.next_wave(self) -> Int? { @heights().get(waves.broken(@now)) }

pub fn Colony.start(edit self, bird: Bird, job: Job) { @penguins[Int(bird)].start(job, @now) }

pub fn Colony.time_on_job(self, bird: Bird) -> Int { @now - @penguin(bird).job_since }

pub fn Colony.move(edit self, id: PebbleId, to: Place) {
  proved require @pebbles.all[id].can_move(to, @now) and not is_theft(@pebbles.all[id].place(), to)
  proved require not pebbles.is_take_back(@pebbles.all[id].place(), to)
  claim identical(self, Colony { ..old self, pebbles: @pebbles })
  claim is_one_move(old @pebbles, @pebbles, id, Stay { place: to, since: @now })
  claim if is_sound(old self)
      and (old self).pebbles.all[id].place() is not :beak(_)
      and to is not :beak(_) {
    is_sound(self)
  }

  claim every theft: Theft {
    if soundness.is_recorded(old @pebbles, theft) { soundness.is_recorded(@pebbles, theft) }
  }

  @pebbles.move(id, to, @now)
  proof soundness.records_last(old @pebbles, @pebbles)
  proof pebbles.recount(old @pebbles, @pebbles, id, Stay { place: to, since: @now })
}

// The next pebbles to come out of the pool. The prized one is never left down there for long.
pub fn Colony.from_pool(self, count: Size) -> List<PebbleId> {
  claim are_different(result) and every id in result { @pebbles.all[id].place() is :pool }

  var sunk = @pebbles.at(:pool).sorted_by(id => id != @prized)
  sunk.truncate(count)
  sunk
}

pub fn Colony.dredge(edit self, count: Size) {
  proved require is_sound(self)
  claim is_sound(self)
  claim identical(self, Colony { ..old self, pebbles: @pebbles })
  claim fills_no_beak(old @pebbles, @pebbles)
  claim pebbles.empties_no_beak(old @pebbles, @pebbles)
  claim every home: Home { @rim(home) == old @rim(home) }
  claim every home: Home { pebbles.spills_none(old @pebbles, @pebbles, home) }

  dredged = @from_pool(count)
  for done, id in dredged {
    invariant every i in done..dredged.size { @pebbles.all[dredged[i]].place() is :pool }
    invariant every home: Home { @rim(home) == old @rim(home) }

    @move(id, :bucket)
  }
}

// Leaves pebbles from the pool on the shore, no higher than this.
pub fn Colony.wash_up(edit self, count: Size, highest: Int, edit rng: Rng) {
  proved require is_sound(self)
  claim is_sound(self)
  claim identical(self, Colony { ..old self, pebbles: @pebbles })
  claim fills_no_beak(old @pebbles, @pebbles)
  claim every home: Home { @rim(home) == old @rim(home) }
  claim every home: Home { pebbles.spills_none(old @pebbles, @pebbles, home) }

  washed_up = @from_pool(count)
  for done, id in washed_up {
    invariant every i in done..washed_up.size { @pebbles.all[washed_up[i]].place() is :pool }
    invariant every home: Home { @rim(home) == old @rim(home) }

    @move(id, :shore(open_spot(highest, edit rng)))
  }
}

pub fn Colony.report(edit self, take happening: Happening) {
  claim identical(self, Colony { ..old self, diary: @diary })
  claim if is_sound(old self) { is_sound(self) }
  claim @diary.last() is some(news) and identical(news.happening, happening)

  @diary.push(News { when: @now, happening })
  if @diary.size > diary_size { _ = @diary.remove(0) }
}

// Whether this is the other colony, as it was or later on, with none of its moves, meals or
// turns undone and none of its piles rearranged.
pub fn Colony.carries_on(self, earlier: Colony) -> Bool {
  claim if result { earlier.valve.turned_at.is_prefix_of(@valve.turned_at) }

  @seed == earlier.seed
    and @now >= earlier.now
    and @valve.turned_at.starts_with(earlier.valve.turned_at)
    and (every id in 0..pebble_count {
      (was, now) = (earlier.pebbles.all[id], @pebbles.all[id])
      now.history.starts_with(was.history)
        and (now.history.size > was.history.size or now.layer == was.layer)
    })
    and Bird.all.all(
      bird => (@penguin(bird).fed_at else -1) >= (earlier.penguin(bird).fed_at else -1)
    )
}

// The clock has gone on by this many ticks, and the waves have kept their heights, or have gone
// to a new year's plan. Each pair keeps its past years, and if a new year has begun, has added the
// last one.
pub spec fn is_later_by(before: Colony, after: Colony, ticks: Int) -> Bool {
  keeps_valve = if waves.year(after.now) > waves.year(before.now) {
    identical(after.valve.turned_at, before.valve.turned_at)
      and every shift in after.valve.shifts { shift == 0 }
  } else {
    identical(after.valve, before.valve)
  }

  after.now == before.now + ticks
    and after.seed == before.seed
    and keeps_valve
    and every home: Home {
      (was, now) = (before.pair(home), after.pair(home))
      if waves.year(after.now) > waves.year(before.now) {
        now.past_years == was.past_years + [Luck { ..was.this_year, chicks: was.brood.young }]
      } else {
        identical(now.past_years, was.past_years)
      }
    }
}
