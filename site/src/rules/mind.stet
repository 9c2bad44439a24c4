// What a penguin believes, and whom it resents. Both come only through its own eyes, so a belief
// can be mistaken or out of date, and a theft can go unavenged.
import json { Json }
import ./cast { Bird, Home }
import ./pebbles { PebbleId }
import ./shore { Point }
import ./sight { Gaze }
import ./waves { Tick }

// `spot` is where the thief stood.
pub data Theft is Json { thief: Bird, home: Home, pebble: PebbleId, spot: Point, when: Tick }

// A grudge keeps its evidence: where its holder stood, and which way it was looking.
pub type Grudge { pub readonly theft: Theft, pub readonly seen_from: Gaze }
  claim @seen_from.sees(@theft.spot)

pub Grudge is Json

pub type Mind {
  // The nest that seemed to have no owner watching, when this penguin last looked.
  pub readonly unwatched: Home? = none,
  pub readonly grudges: List<Grudge> = [],
}

pub Mind is Json

pub fn Mind.new() -> Mind { Mind {} }

// Checks whether the coast is clear. An owner who is out of this penguin's sight doesn't come into
// it, even if that owner is staring at its back.
pub fn Mind.look(edit self, own: Gaze, home: Home, owners: [Gaze]) {
  spec seems_clear = own.sees(home.center())
    and every owner in owners { not (own.sees(owner.at) and owner.sees(own.at)) }
  claim @unwatched == if seems_clear { some(home) } else { none }
  claim identical(@grudges, old @grudges)

  meets_an_eye = owners.any(owner => own.sees(owner.at) and owner.sees(own.at))
  @unwatched = if own.sees(home.center()) and not meets_an_eye { home } else { none }
}

// After this, it takes a fresh look to believe a nest unwatched.
pub fn Mind.drop_belief(edit self) {
  claim @unwatched is none and identical(@grudges, old @grudges)

  @unwatched = none
}

// Returns true if this penguin saw the theft, and so took offense.
pub fn Mind.witness(edit self, own: Gaze, theft: Theft) -> Bool {
  claim result == own.sees(theft.spot)
  claim @unwatched == old @unwatched
  claim if not result { identical(self, old self) }
  claim if result {
    identical(@grudges, old @grudges + [Grudge { theft, seen_from: own }])
  }

  if not own.sees(theft.spot) { return false }
  @grudges.push(Grudge { theft, seen_from: own })
  true
}

pub fn Mind.grudges_against(self, bird: Bird) -> Size {
  @grudges.count(grudge => grudge.theft.thief == bird)
}

pub fn Mind.forgive_before(edit self, tick: Tick) {
  claim identical(@grudges, (old @grudges).filter(grudge => grudge.theft.when >= tick))

  @grudges.retain(grudge => grudge.theft.when >= tick)
}
