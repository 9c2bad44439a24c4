// Colonies that are set up by hand, for the tests of the rules and of the page.
import ./cast { Bird, Home }
import ./colony { Colony }
import ./keeper
import ./luck { Luck }
import ./moments
import ./penguin { Plot }
import ./raids
import ./sight { Gaze }
import ./theft
import ./waves

// Nobody stirs in this colony, so only waves and the keeper change it. From left to right, its rims
// are at 34, 24, 40, 22, 37 and 28 cm. Its first waves are 22, 28, 33, 24, 36, 32, 37 and 44 cm.
pub fn sleeping_colony(now: Size = 0) -> Colony {
  var colony = Colony(1)
  colony.now = now
  for bird in Bird.all {
    colony.start(bird, :doze)
    colony.penguin(bird).fullness = 0
  }

  colony
}

// The thief takes a pebble from the left of a nest, and leaves it in its own.
pub fn rob(edit colony: Colony, thief: Bird, home: Home, is_seen: Bool) {
  guard = colony.pair(home).on_duty
  colony.penguin(thief).gaze = Gaze { at: home.center().plus(-76.0, 0.0), facing: :right }
  _ = theft.glance(edit colony, thief, home)
  colony.penguin(guard).gaze.is_open = is_seen
  colony.now += 60
  raids.tug(edit colony, thief, Plot { home, side: :left })
  colony.move(colony.carried(thief) else panic("the theft succeeds"), :nest(thief.home))
  for bird in [thief, guard] { colony.penguin(bird).start(:doze, 0) }
}

// The year after these, each of which raised this many chicks.
pub fn after_years(raised: [Int], young: Int, tick: Size = moments.last_second) -> Colony {
  var colony = sleeping_colony(now: raised.size * waves.year_ticks + tick)
  for i, edit pair in colony.pairs {
    pair.past_years = raised.map(chicks => Luck { chicks: (chicks - 2 * i).clamp(0, 2) })
    pair.this_year.soakings = 2
    while pair.brood.young > (young - 2 * i).clamp(0, 2) { _ = pair.brood.meet_wave(0, 50, 0) }
  }

  colony
}

// Both owners of each of these nests have seen it robbed by this many of their neighbors.
pub fn feuding_colony(homes: [Home], enemies: Size) -> Colony {
  var colony = sleeping_colony(now: moments.just_begun)
  for home in homes {
    for thief in Bird.all.filter(bird => bird.home != home)[..enemies] {
      colony.dredge(1)
      keeper.give_pebble(edit colony, home)
      partner = colony.pair(home).on_duty.partner()
      for owner in home.owners() {
        colony.penguin(owner).gaze = Gaze { at: home.center(), facing: :left, is_open: false }
      }

      // The partner watches from behind the thief.
      colony.penguin(partner).gaze = Gaze { at: home.center().plus(-150.0, 0.0), facing: :right }
      rob(edit colony, thief, home, is_seen: true)
      colony.start(partner, :doze)
    }
  }

  colony
}

// Every pair has the longest mood and every grudge, and its chilled chicks have the longest
// warning.
pub fn embattled_colony() -> Colony {
  var colony = feuding_colony(Home.all, 10)
  colony.now = 17_800
  for home in Home.all {
    for id in colony.pebbles.at(:nest(home)) { colony.move(id, :pool) }
    while colony.rim(home) < 41 {
      colony.dredge(1)
      keeper.give_pebble(edit colony, home)
    }

    _ = colony.pair(home).brood.meet_wave(40, 40, 17_760)
    colony.pair(home).past_years = [Luck { chicks: 2, robbed: 20 }]
  }

  colony
}

// It has 100 pebbles in the bucket, a year on record, and the longest words that a card can have.
pub fn wordy_colony() -> Colony {
  var colony = sleeping_colony(now: moments.awaiting_highest_wave)
  for home in [Home.splash_zone, Home.front_seat, Home.photo_spot, Home.lifebuoy] {
    for id in colony.pebbles.at(:nest(home)) { colony.move(id, :pool) }
  }

  colony.dredge(90)
  colony.pair(:gift_shop).on_duty = :monty
  for edit pair in colony.pairs {
    pair.past_years = [Luck { robbed: 9 }]
    _ = pair.brood.meet_wave(30, 30, 0)
  }

  for bird in Bird.all {
    colony.start(bird, if colony.is_on_duty(bird) { :return_to_nest } else { :fetch(0) })
  }

  colony
}
