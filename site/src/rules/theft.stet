// The look before a theft, and the theft itself.
import ./cast { Bird, Home }
import ./colony { Colony }
import ./dryness { is_calm }
import ./fair_play { is_fair_turn }
import ./mind { Theft }
import ./pebbles { PebbleId, Stay, is_one_move }
import ./penguin { Penguin }
import ./soundness { is_clock_ahead }
import ./waves

// The thief makes up its mind about whether an owner of this nest is watching.
pub fn glance(edit colony: Colony, thief: Bird, home: Home) -> Bool {
  spec own = old colony.penguin(thief).gaze
  claim result == (colony.penguin(thief).mind.unwatched == home)
  claim result
    == (own.sees(home.center()) and every owner: Bird {
      not (owner.home == home
        and own.sees(colony.penguin(owner).gaze.at)
        and colony.penguin(owner).gaze.sees(own.at))
    })

  owners = home.owners().map(owner => colony.penguin(owner).gaze)
  edit me = colony.penguin(thief)
  me.mind.look(me.gaze, home, owners)
  me.mind.unwatched == home
}

// Returns none, and changes nothing, if the thief doesn't dare or the nest is bare.
pub fn steal(edit colony: Colony, thief: Bird, home: Home) -> Theft? {
  proved require is_clock_ahead(colony) and not colony.penguin(thief).gaze.is_open
  proved require waves.year(colony.penguin(thief).job_since) == waves.year(colony.now)
  claim (result is not none)
    == (thief.home != home
      and old colony.penguin(thief).mind.unwatched == home
      and old colony.pebbles.count(:nest(home)) > 0)
  claim if result is none { identical(colony, old colony) }
  claim if result is some(theft) {
    theft.thief == thief
      and theft.home == home
      and identical(theft.spot, old colony.penguin(thief).gaze.at)
      and (old colony).pebbles.all[theft.pebble].place() == :nest(home)
      and is_one_move(old colony.pebbles, colony.pebbles, theft.pebble, Stay {
        place: :beak(thief),
        since: colony.now,
      })
  }

  claim if result is some(theft) {
    every bird: Bird { is_fair_grudge(old colony, colony, bird, theft) }
  }

  claim is_fair_turn(old colony, colony, thief)
  claim is_calm(old colony, colony)
  claim is_clock_ahead(colony)
  claim every other: Home { colony.pair(other).on_duty == old colony.pair(other).on_duty }
  claim every bird: Bird {
    identical(colony.penguin(bird), Penguin {
      ..old colony.penguin(bird),
      mind: colony.penguin(bird).mind,
    })
  }

  if thief.home == home or colony.penguin(thief).mind.unwatched != home { return none }

  pebble = try most_tempting(colony, home)
  theft = Theft { thief, home, pebble, spot: colony.penguin(thief).gaze.at, when: colony.now }
  colony.pebbles.snatch(pebble, thief, colony.now)
  colony.penguin(thief).mind.drop_belief()
  colony.pair(home).this_year.robbed += 1
  colony.pair(thief.home).this_year.stolen += 1
  for bird in Bird.all {
    edit owner = colony.penguin(bird)
    if bird.home == home { _ = owner.mind.witness(owner.gaze, theft) }
  }

  theft
}

// An owner who saw this theft has gained a grudge for it, and anyone else's grudges are as they
// were.
spec fn is_fair_grudge(before: Colony, after: Colony, bird: Bird, theft: Theft) -> Bool {
  (had, has) = (before.penguin(bird).mind.grudges, after.penguin(bird).mind.grudges)
  if bird.home == theft.home and before.penguin(bird).gaze.sees(theft.spot) {
    has.size == had.size + 1
      and identical(has[..had.size], had)
      and identical(has[had.size].theft, theft)
  } else {
    identical(has, had)
  }
}

// The prized pebble if it's there, and otherwise the one on top.
fn most_tempting(colony: Colony, home: Home) -> PebbleId? {
  if colony.has_prize(home) { colony.prized } else { colony.pebbles.at(:nest(home)).last() }
}
