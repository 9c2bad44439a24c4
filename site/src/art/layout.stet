// Where things are in the picture. Drawing and pointing both go by this, so they can't disagree.
import ../rules/brood { cm_per_pebble }
import ../rules/cast { Bird, Home }
import ../rules/colony { Colony }
import ../rules/pebbles { PebbleId, pebble_count }
import ../rules/shore { Point }
import ../rules/waves { Tick }
import ./frame { arc, flight, keepers_hand }

pub const nest_radius = 54.0
pub const rise_per_cm = 1.4

// A nest is laid in courses, each filled in this order from left (-2) to right (2).
const course = [-2, 2, -1, 1, 0]

// A box with round corners, which reaches this far across and down from its middle.
pub data Patch { middle: Point, across: F64, down: F64, corner: F64 = 0.0 }

pub fn Patch.is_within(self, reach: F64, at: Point) -> Bool {
  beside = max((at.x - @middle.x).abs() - @across + @corner, 0.0)
  below = max((at.y - @middle.y).abs() - @down + @corner, 0.0)
  beside.hypot(below) <= @corner + reach
}

// How far a nest's rim is drawn above the ground.
pub fn nest_rise(colony: Colony, home: Home) -> F64 {
  F64(colony.rim(home) - home.ground) * rise_per_cm
}

pub fn nest_top(colony: Colony, home: Home) -> Point {
  home.center().plus(0.0, -nest_rise(colony, home))
}

// Where a nest's pebble lies, counting from 0 at the bottom.
pub fn slot(home: Home, level: Size) -> Point {
  row = level / course.size
  x = F64(course[level % course.size]) * 22.0 + if row % 2 == 0 { -3.0 } else { 3.0 }
  bow = 11.0 - x * x / 190.0
  home.center().plus(x, bow - F64(row * course.size * cm_per_pebble) * rise_per_cm)
}

// A penguin climbs as it nears the middle of its own nest.
pub fn feet(colony: Colony, bird: Bird) -> Point {
  at = colony.penguin(bird).gaze.at
  nest = bird.home.center()
  climbed = ((66.0 - (at.x - nest.x).hypot(2.0 * (at.y - nest.y))) / 25.0).clamp(0.0, 1.0)
  if climbed == 0.0 { at } else { at.plus(0.0, -nest_rise(colony, bird.home) * climbed) }
}

pub fn belly(colony: Colony, bird: Bird) -> Point {
  feet(colony, bird).plus(0.0, if colony.penguin(bird).is_swimming() { -10.0 } else { -35.0 })
}

pub fn beak(colony: Colony, bird: Bird) -> Point {
  feet(colony, bird).plus(colony.penguin(bird).gaze.facing.sign * 31.0, -55.0)
}

// Whether a place is on the wave machine or the sea lion.
pub fn is_on_valve(at: Point) -> Bool {
  (950.0 < at.x < 1180.0 and 95.0 < at.y < 255.0)
    or (830.0 < at.x <= 950.0 and 130.0 < at.y < 228.0)
}

// Gives none for a pebble that's out of sight, in the pool or the bucket.
pub fn pebble_spot(colony: Colony, id: PebbleId) -> Point? {
  match colony.pebbles.all[id].place() {
    :pool | :bucket => none
    :shore(spot) => spot
    :beak(bird) => beak(colony, bird)
    :nest(home) => slot(home, try colony.pebbles.at(:nest(home)).find(id))
  }
}

// Where a pebble is in the air, or none if it has landed. `paused_at` is as in a Frame.
pub fn flying_spot(colony: Colony, paused_at: Tick, id: PebbleId) -> Point? {
  pebble = colony.pebbles.all[id]
  along = try flight(colony, paused_at, pebble.latest().since)
  to = try pebble_spot(colony, id)
  from = match pebble.history[pebble.history.size - 2].place {
    :pool => to.plus(0.0, -40.0)
    :bucket => keepers_hand
    :shore(spot) => spot
    :beak(bird) => beak(colony, bird)
    :nest(home) => nest_top(colony, home)
  }

  arc(from, to, along)
}

pub type Figure = mound(Home) | young(Home) | flood(Home) | penguin(Bird) | pebble(PebbleId, Point)

// They're listed as they're drawn: the pebbles on the sand, then whatever stands on it from the
// back to the front, and last the pebbles in the air.
pub fn figures(colony: Colony, paused_at: Tick) -> List<Figure> {
  var found = colony.pebbles.loose().map(((id, spot)) => Figure.pebble(id, spot)) + standing(colony)
  for id in 0..pebble_count {
    spot = flying_spot(colony, paused_at, id) else continue
    found.retain(figure => not (figure is :pebble(other, _) and other == id))
    found.push(:pebble(id, spot))
  }

  found
}

fn standing(colony: Colony) -> List<Figure> {
  var by_depth = List<(F64, Figure)>()
  for bird in Bird.all {
    depth = colony.penguin(bird).gaze.at.y
    by_depth.push((depth, :penguin(bird)))
    if colony.carried(bird) is some(id) { by_depth.push((depth, :pebble(id, beak(colony, bird)))) }
  }

  // Whoever sits in a nest goes between its back and its front.
  for home in Home.all {
    (back, front) = (home.center().y - 15.0, home.center().y + 3.0)
    by_depth.push((back, :mound(home)))
    by_depth.push((front, :young(home)))
    for level, id in colony.pebbles.at(:nest(home)) {
      by_depth.push((front, :pebble(id, slot(home, level))))
    }

    by_depth.push((front, :flood(home)))
  }

  by_depth.sorted_by(((depth, _)) => depth).map(((_, figure)) => figure)
}
