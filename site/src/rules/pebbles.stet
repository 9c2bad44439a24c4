// Where every pebble is, and where it has been. Nothing else in the colony holds a pebble. A nest's
// size, a beak's load and the keeper's bucket are all read from these histories.
import json { Json }
import ./cast { Bird, Home }
import ./shore { Point }
import ./waves { Tick }

pub const pebble_count = 120

pub type PebbleId = Int where 0 <= it < pebble_count

pub type Place = pool | bucket | shore(Point) | beak(Bird) | nest(Home)
pub Place is Json

// A pebble came to this place at this tick, and stayed until its next stay began.
pub data Stay is Json { place: Place, since: Tick }

// The steps that a pebble can take. It can't get from one nest to another without being carried.
pub table is_step(from: Place, to: Place) -> Bool {
  :pool     | :bucket or :shore(_)                      => true
  :bucket   | :nest(_) or :shore(_)                     => true
  :shore(_) | :beak(_) or :bucket                       => true
  :beak(_)  | :nest(_) or :shore(_)                     => true
  :nest(_)  | :beak(_) or :shore(_) or :pool or :bucket => true
  _         | _                                         => false
}

pub fn is_theft(from: Place, to: Place) -> Bool { from is :nest(_) and to is :beak(_) }

pub fn is_take_back(from: Place, to: Place) -> Bool { from is not :pool and to is :bucket }

// A pebble's place is the end of its history, so it can have neither two places nor none.
pub type Pebble {
  pub readonly history: List<Stay>,
  // In a nest, a pebble with a higher layer came later. It's 0 anywhere else, and for a pebble that
  // was saved without one.
  pub readonly layer: Size = 0,
}
  claim @history.size >= 1 and @history[0].place is :pool
  claim every i in 1..@history.size {
    is_step(@history[i - 1].place, @history[i].place) and @history[i - 1].since <= @history[i].since
  }
  // It's only taken back from where a toss left it.
  claim every i in 2..@history.size {
    not is_take_back(@history[i - 1].place, @history[i].place) or @history[i - 2].place is :bucket
  }

pub Pebble is Json

pub fn Pebble.latest(self) -> Stay { @history[@history.size - 1] }

pub fn Pebble.place(self) -> Place { @latest().place }

pub fn Pebble.can_move(self, to: Place, now: Tick) -> Bool {
  is_step(@place(), to) and @latest().since <= now
}

// Whether it still lies where the keeper tossed it.
pub fn Pebble.is_as_tossed(self) -> Bool {
  @history.size >= 2 and @history[@history.size - 2].place is :bucket
}

// When it last came out of the pool, or 0 if it never has.
pub fn Pebble.surfaced_at(self) -> Tick {
  var i = @history.size - 1
  while i > 0 and @history[i - 1].place is not :pool { i -= 1 }
  @history[i].since
}

// No pebble is ever made or lost.
pub type Pebbles { pub readonly all: List<Pebble> }
  claim @all.size == pebble_count
  // Of two pebbles in a nest, the one that came later lies above the other.
  claim every method { keeps_piles(old self, self) }

pub Pebbles is Json

pub fn Pebbles.new() -> Pebbles {
  Pebbles { all: List.filled(pebble_count, Pebble { history: [Stay { place: :pool, since: 0 }] }) }
}

pub fn Pebbles.count(self, place: Place) -> Size { @all.count(pebble => pebble.place() == place) }

// The pebbles in a place, in the order that they came. In a nest, that's from the bottom up.
// Those with no layer that came in the same tick go by their numbers.
pub fn Pebbles.at(self, place: Place) -> List<PebbleId> {
  claim every id in result { @all[id].place() == place }
  claim result.size == @count(place) and are_different(result)
  claim every upper in 0..result.size {
    every lower in 0..upper { lies_under(self, result[lower], result[upper]) }
  }

  var found = List<PebbleId>()
  for id in 0..pebble_count {
    invariant are_different(found) and every earlier in found { earlier < id }

    if @all[id].place() == place { found.push(id) }
  }

  found.sorted_by(id => (@all[id].layer, @all[id].latest().since, id))
}

spec fn lies_under(pebbles: Pebbles, lower: PebbleId, upper: PebbleId) -> Bool {
  (low, high) = (pebbles.all[lower], pebbles.all[upper])
  (low.layer, low.latest().since, lower) < (high.layer, high.latest().since, upper)
}

// A pebble that stays in a nest lies under all that come, and as it did among the others that stay.
spec fn keeps_piles(before: Pebbles, after: Pebbles) -> Bool {
  every id in 0..pebble_count {
    place = after.all[id].place()
    every other in 0..pebble_count {
      if place is :nest(_)
          and after.all[other].place() == place
          and not has_moved(before, after, id) {
        lies_under(after, id, other)
          == (has_moved(before, after, other) or lies_under(before, id, other))
      }
    }
  }
}

spec fn has_moved(before: Pebbles, after: Pebbles, id: PebbleId) -> Bool {
  after.all[id].history.size > before.all[id].history.size
}

pub spec fn are_different(ids: [PebbleId]) -> Bool {
  every later in 0..ids.size {
    every earlier in 0..later { ids[earlier] != ids[later] }
  }
}

// The pebbles that are lying on the shore, and where.
pub fn Pebbles.loose(self) -> List<(PebbleId, Point)> {
  var found = List<(PebbleId, Point)>()
  for id in 0..pebble_count {
    if @all[id].place() is :shore(spot) { found.push((id, spot)) }
  }

  found
}

// One history has gained one stay, and no other pebble has changed.
pub spec fn is_one_move(before: Pebbles, after: Pebbles, id: PebbleId, stay: Stay) -> Bool {
  identical(after.all[id].history, before.all[id].history + [stay])
    and every other in 0..pebble_count {
      other == id or identical(after.all[other], before.all[other])
    }
}

// A move takes one from the count of the place that it leaves, and adds one where it arrives.
pub proof fn recount(before: Pebbles, after: Pebbles, id: PebbleId, stay: Stay) {
  require is_one_move(before, after, id, stay)
  claim every place: Place {
    (left, came) =
      (if before.all[id].place() == place { 1 } else { 0 }, if stay.place == place { 1 } else { 0 })
    after.count(place) == before.count(place) - left + came
  }

  prove identical(after.all, before.all.with_item_at(id, after.all[id]))
}

// Every history is as it was, or has more at its end.
pub spec fn keeps_histories(before: Pebbles, after: Pebbles) -> Bool {
  every id in 0..pebble_count { before.all[id].history.is_prefix_of(after.all[id].history) }
}

// Pebbles may have moved, but none has gone into a beak.
pub spec fn fills_no_beak(before: Pebbles, after: Pebbles) -> Bool {
  keeps_histories(before, after) and every id in 0..pebble_count {
    every i in before.all[id].history.size..after.all[id].history.size {
      after.all[id].history[i].place is not :beak(_)
    }
  }
}

pub spec fn empties_no_beak(before: Pebbles, after: Pebbles) -> Bool {
  every id in 0..pebble_count {
    before.all[id].place() is not :beak(_) or identical(after.all[id], before.all[id])
  }
}

// No pebble has left this nest, except in a beak.
pub spec fn spills_none(before: Pebbles, after: Pebbles, home: Home) -> Bool {
  keeps_histories(before, after) and every id in 0..pebble_count {
    history = after.all[id].history
    every i in before.all[id].history.size..history.size {
      history[i - 1].place != :nest(home) or history[i].place is :beak(_)
    }
  }
}

// A pebble has gone from this nest into a beak.
pub spec fn is_robbed(before: Pebbles, after: Pebbles, home: Home) -> Bool {
  any id in 0..pebble_count {
    history = after.all[id].history
    any i in before.all[id].history.size..history.size {
      history[i - 1].place == :nest(home) and history[i].place is :beak(_)
    }
  }
}

// A nest that spills nothing, and isn't robbed then or later, has as many pebbles as it had.
pub proof fn none_leave(before: Pebbles, after: Pebbles, later: Pebbles, home: Home) {
  require spills_none(before, after, home) and keeps_histories(after, later)
  require not is_robbed(before, later, home)
  claim after.count(:nest(home)) >= before.count(:nest(home))

  count_stayers(before.all, after.all, :nest(home))
}

proof fn count_stayers(before: [Pebble], after: [Pebble], place: Place) {
  require before.size == after.size
  require every i, pebble in before { pebble.place() != place or after[i].place() == place }
  claim after.count(pebble => pebble.place() == place)
    >= before.count(pebble => pebble.place() == place)

  if before.size > 0 { count_stayers(before[1..], after[1..], place) }
}

// Steals a pebble, which is a step that `move` can't make.
pub fn Pebbles.snatch(edit self, id: PebbleId, thief: Bird, now: Tick) {
  proved require @all[id].can_move(:beak(thief), now)
  claim is_one_move(old self, self, id, Stay { place: :beak(thief), since: now })

  @record(id, :beak(thief), now)
}

// Puts a tossed pebble back in the bucket, which is the other such step.
pub fn Pebbles.retrieve(edit self, id: PebbleId, now: Tick) {
  proved require @all[id].is_as_tossed() and @all[id].can_move(:bucket, now)
  claim is_one_move(old self, self, id, Stay { place: :bucket, since: now })

  @record(id, :bucket, now)
}

pub fn Pebbles.move(edit self, id: PebbleId, to: Place, now: Tick) {
  proved require @all[id].can_move(to, now) and not is_theft(@all[id].place(), to)
  proved require not is_take_back(@all[id].place(), to)
  claim is_one_move(old self, self, id, Stay { place: to, since: now })

  @record(id, to, now)
}

// The program's own calls are proved to be possible steps, by the three methods above. A `proved
// require` never runs, though, so this also stops a test that sets up an impossible history.
fn Pebbles.record(edit self, id: PebbleId, to: Place, now: Tick) {
  require @all[id].can_move(to, now)
  require @all[id].is_as_tossed() or not is_take_back(@all[id].place(), to)
  claim is_one_move(old self, self, id, Stay { place: to, since: now })

  @all[id].layer = if to is :nest(home) { @top_layer(home) + 1 } else { 0 }
  @all[id].history.push(Stay { place: to, since: now })
}

fn Pebbles.top_layer(self, home: Home) -> Size {
  claim every pebble in @all { pebble.place() != :nest(home) or pebble.layer <= result }

  var top: Size = 0
  for pebble in @all {
    if pebble.place() == :nest(home) { top = max(top, pebble.layer) }
  }

  top
}
