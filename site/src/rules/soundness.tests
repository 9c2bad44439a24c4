import json
import ./brood { Brood }
import ./colony { News, Pair }
import ./playing { run }
import ./seasons
import ./sight { Gaze }
import ./valve { Valve }
import ./waves { Tick, second }

// A minute into the first year, by when there have been waves, thefts and changes of the guard.
fn midyear() -> Colony {
  var colony = Colony(1)
  run(edit colony, 60 * second)
  colony
}

type Flaw =
  | carrying_nothing
  | fleeing_with_nothing
  | strolling_with_a_pebble
  | two_in_one_beak
  | dozing_with_open_eyes
  | neighbor_on_duty
  | guard_gone_fishing
  | future_move
  | future_job
  | future_meal
  | future_shift
  | future_soaking
  | future_news
  | future_turn
  | wild_waves
  | end_of_time
  | countless_losses
  | countless_past_soakings
  | countless_layers
  | distant_penguin
  | distant_goal
  | distant_pebble

// Gives a new colony this one flaw.
fn spoil(edit colony: Colony, flaw: Flaw) {
  distant = Point(1.0e300, 400.0)
  loose = colony.pebbles.loose().map(((id, _)) => id)
  match flaw {
    :carrying_nothing => colony.start(:otto, :carry)
    :fleeing_with_nothing => colony.start(:otto, :flee)
    :strolling_with_a_pebble => colony.move(loose[0], :beak(:otto))
    :two_in_one_beak => {
      colony.start(:otto, :carry)
      for id in loose[..2] { colony.move(id, :beak(:otto)) }
    }
    :dozing_with_open_eyes => colony.penguin(:mabel).job = :doze
    :neighbor_on_duty => colony.pair(:turnstile).on_duty = :pip
    :guard_gone_fishing => colony.start(:mabel, :feed(Point(100.0, 300.0)))
    :future_move => colony.pebbles.move(0, :nest(:lifebuoy), 1)
    :future_job => colony.penguin(:otto).job_since = 1
    :future_meal => colony.penguin(:otto).fed_at = 1
    :future_shift => colony.pair(:lifebuoy).shift_since = 1
    :future_soaking => _ = colony.pair(:lifebuoy).brood.meet_wave(20, 20, 1)
    :future_news => colony.diary.push(News { when: 1, happening: :hatched(12) })
    :future_turn => colony.valve.turn(0, 7, 1)
    :wild_waves => for _ in 0..12 { colony.valve.turn(7, 0, 0) }
    :end_of_time => colony.now = 1 << 56
    :countless_losses => colony.pair(:lifebuoy).this_year.robbed = 1 << 56
    :countless_past_soakings => colony.pair(:lifebuoy).past_years = [Luck { soakings: 1 << 56 }]
    :countless_layers => {
      text = json.encode(colony.pebbles).replace(`"layer":5`, "\"layer\":{1 << 56}")
      colony.pebbles = json.decode<Pebbles>(text)
    }
    :distant_penguin => colony.penguin(:otto).gaze.at = distant
    :distant_goal => colony.start(:otto, :stroll(distant))
    :distant_pebble => colony.move(0, :shore(distant))
  }
}

test "a colony with any one flaw can't be resumed" {
  var colony = Colony(1)
  expect can_resume(colony)
  spoil(edit colony, each(Flaw.all))
  expect not can_resume(colony)
}

test "a saved valve has eight shifts that add up to nothing" {
  most = i32.max_value()
  shifts = each("2,0,0,0,0,0,0,0", "2,-2", "{most},{most},2,0,0,0,0,0")
  expect json.try_decode<Valve>(`{"shifts":[2,0,0,0,0,0,0,-2]}`) is not none
  expect json.try_decode<Valve>("\{\"shifts\":[{shifts}]}") is none
}

// Juno took this pebble from the Gift Shop, and is making off with it.
const deed = Theft {
  thief: :juno,
  home: :gift_shop,
  pebble: 24,
  spot: Point(434.0, 670.0),
  when: 9,
}

fn can_resent(holder: Bird, theft: Theft) -> Bool {
  var colony = Colony(1)
  colony.now = 20
  colony.pebbles.snatch(deed.pebble, deed.thief, deed.when)
  colony.start(deed.thief, :flee)
  _ = colony.penguin(holder).mind.witness(Gaze { at: deed.home.center(), facing: :left }, theft)
  can_resume(colony)
}

test "a saved grudge has to be an owner's, for a theft that's in the pebble's history" {
  expect can_resent(:duchess, deed)
  expect not can_resent(:mabel, deed)
  expect not can_resent(:mabel, Theft { ..deed, home: :turnstile })
  expect not can_resent(:duchess, Theft { ..deed, thief: :pip })
  expect not can_resent(:duchess, Theft { ..deed, pebble: 23 })
  expect not can_resent(:duchess, Theft { ..deed, when: 10 })
}

type Tampering =
  | set_clock(Tick)
  | start_job(Bird, Job)
  | set_gaze(Bird, Gaze)
  | put_on_duty(Home, Bird)
  | set_luck(Home, Luck, List<Luck>)
  | set_brood(Home, Brood)
  | swap_penguins(Bird, Bird)
  | prize(pebbles.PebbleId)

fn tamper(edit colony: Colony, tampering: Tampering) {
  match tampering {
    :set_clock(now) => colony.now = now
    :start_job(bird, job) => colony.start(bird, job)
    :set_gaze(bird, gaze) => colony.penguin(bird).gaze = gaze
    :put_on_duty(home, bird) => colony.pair(home).on_duty = bird
    :set_luck(home, this_year, past_years) => colony.pair(home) = Pair {
      ..colony.pair(home),
      this_year,
      past_years,
    }
    :set_brood(home, brood) => colony.pair(home).brood = brood
    :swap_penguins(one, other) => colony.penguins.swap(Int(one), Int(other))
    :prize(id) => colony.prized = id
  }
}

test "whatever tampering gets past the check, the colony plays on" (tamperings: List<Tampering>) {
  var colony = midyear()
  for tampering in tamperings {
    var tampered = copy colony
    tamper(edit tampered, tampering)
    if can_resume(tampered) { colony = tampered }
  }

  for _ in 0..waves.cycle_ticks {
    seasons.begin_year(edit colony)
    playing.tend(edit colony)
    seasons.tick(edit colony)
  }

  expect parts_agree(colony)
}
