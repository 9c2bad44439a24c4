// When a pebble may be stolen, and how a belief or a grudge may change. These words are only for
// claims. They compare the colony before and after, so it doesn't matter what code made the change.
import ./cast { Bird, Home }
import ./colony { Colony }
import ./mind { Grudge }
import ./pebbles { empties_no_beak, fills_no_beak, keeps_histories, pebble_count }
import ./penguin { Penguin }
import ./sight { Gaze }
import ./waves { Tick }

// Beliefs, grudges and thefts come only from a round in which each penguin takes one fair turn.
pub spec fn is_fair_play(before: Colony, after: Colony) -> Bool {
  if waves.year(after.now) > waves.year(before.now) { return is_fair_winter(before, after) }
  is_quiet(before, after) or any ended: Colony {
    are_fair_turns(before, ended, Bird.all.size)
      and is_quiet(ended, after)
      and are_still(ended, after)
  }
}

// This many penguins have had their turns, and each found the colony as the last one left it.
pub spec fn are_fair_turns(before: Colony, after: Colony, count: Int) -> Bool {
  require 0 <= count <= Bird.all.size

  if count == 0 { return is_quiet(before, after) and are_still(before, after) }
  any found: Colony {
    are_fair_turns(before, found, count - 1) and is_fair_turn(found, after, Bird.all[count - 1])
  }
}

// Nobody's mind has changed, and nobody has picked up or stolen a pebble.
pub spec fn is_quiet(before: Colony, after: Colony) -> Bool {
  fills_no_beak(before.pebbles, after.pebbles) and every bird: Bird {
    identical(after.penguin(bird).mind, before.penguin(bird).mind)
  }
}

// No pebble enters or leaves a beak over the winter.
pub spec fn is_fair_winter(before: Colony, after: Colony) -> Bool {
  fills_no_beak(before.pebbles, after.pebbles)
    and empties_no_beak(before.pebbles, after.pebbles)
    and every bird: Bird {
      has_wintered(before.penguin(bird), after.penguin(bird), after.now)
    }
}

// A penguin comes back with no belief, and with its own grudges of the year just gone. If it was on
// a raid and had no pebble yet, it has given up. Otherwise it carries on.
pub spec fn has_wintered(was: Penguin, now: Penguin, spring: Tick) -> Bool {
  recent = was.mind.grudges.filter(grudge => grudge.theft.when >= spring - waves.year_ticks)
  now.mind.unwatched is none
    and identical(now.mind.grudges, recent)
    and if was.job is :approach(_) | :loiter(_) | :creep(_) | :tug(_) {
      now.job is :stroll(_)
    } else {
      identical(now, Penguin { ..was, mind: now.mind })
    }
}

pub spec fn are_still(before: Colony, after: Colony) -> Bool {
  every bird: Bird {
    identical(after.penguin(bird).gaze, before.penguin(bird).gaze)
  }
}

pub spec fn is_fair_turn(before: Colony, after: Colony, actor: Bird) -> Bool {
  moves_alone(before, after, actor)
    and steals_on_belief(before, after, actor)
    and believes_own_eyes(before, after, actor)
    and grudges_are_earned(before, after, actor)
}

// Nobody else moves, turns round, shuts its eyes or changes its belief.
pub spec fn moves_alone(before: Colony, after: Colony, actor: Bird) -> Bool {
  every bird: Bird {
    (was, now) = (before.penguin(bird), after.penguin(bird))
    bird == actor
      or (identical(now.gaze.at, was.gaze.at)
        and now.gaze.facing == was.gaze.facing
        and (now.gaze.is_open or not was.gaze.is_open)
        and now.mind.unwatched == was.mind.unwatched)
  }
}

// No pebble takes more than one step. If that's from a nest to a beak, the beak is the actor's, and
// the nest is a neighbor's that it believed to be unwatched. That uses the belief up. The actor
// began its tug, and so took its last look, in this same year.
pub spec fn steals_on_belief(before: Colony, after: Colony, actor: Bird) -> Bool {
  keeps_histories(before.pebbles, after.pebbles) and every id in 0..pebble_count {
    (was, now) = (before.pebbles.all[id], after.pebbles.all[id])
    now.history.size <= was.history.size + 1
      and if was.place() is :nest(home) and now.place() is :beak(thief) {
        thief == actor
          and home != actor.home
          and before.penguin(actor).mind.unwatched == home
          and after.penguin(actor).mind.unwatched is none
          and waves.year(before.penguin(actor).job_since) == waves.year(after.now)
      }
  }
}

// The actor only believes a nest unwatched if, from where it now stands, it can see the nest and
// meets no owner's eye. It may then shut its eyes to tug, and keep the belief while they stay shut.
pub spec fn believes_own_eyes(before: Colony, after: Colony, actor: Bird) -> Bool {
  (was, now) = (before.penguin(actor), after.penguin(actor))
  own = Gaze { ..now.gaze, is_open: was.gaze.is_open }
  if now.mind.unwatched is some(home) and (was.gaze.is_open or was.mind.unwatched != home) {
    own.sees(home.center()) and every owner: Bird {
      eye = before.penguin(owner).gaze
      not (owner != actor and owner.home == home and own.sees(eye.at) and eye.sees(own.at))
    }
  } else {
    true
  }
}

// Each penguin's grudges are as they were, or it has one more, for a theft that it has just seen.
pub spec fn grudges_are_earned(before: Colony, after: Colony, actor: Bird) -> Bool {
  every holder: Bird {
    (had, has) = (before.penguin(holder).mind.grudges, after.penguin(holder).mind.grudges)
    identical(has, had)
      or (has.size == had.size + 1
        and had.is_prefix_of(has)
        and is_witnessed(before, after, actor, holder, has[had.size]))
  }
}

// The pebble really went from the holder's nest to the thief's beak, and the holder's own eyes were
// on the place where the thief really stood.
spec fn is_witnessed(
  before: Colony,
  after: Colony,
  thief: Bird,
  holder: Bird,
  grudge: Grudge,
) -> Bool {
  theft = grudge.theft
  theft.thief == thief
    and theft.home == holder.home
    and theft.when == after.now
    and before.pebbles.all[theft.pebble].place() == :nest(holder.home)
    and after.pebbles.all[theft.pebble].place() == :beak(thief)
    and after.pebbles.all[theft.pebble].latest().since == theft.when
    and before.penguin(holder).gaze.sees(before.penguin(thief).gaze.at)
}
