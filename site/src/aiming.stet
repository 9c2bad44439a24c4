// What each of the keeper's tools would act on, at a place in the picture.
import ./art/layout
import ./rules/cast { Bird, Home }
import ./rules/colony { Colony }
import ./rules/pebbles { PebbleId, pebble_count }
import ./rules/shore { Point }

pub table Tool | title: Str        | hint: Str {
  pebble       | "Toss pebbles"    | "Click a nest to raise it 2 cm, or the shore to leave a pebble for anyone."
  fish         | "Throw fish"      | "Click a penguin. A fed guard stays awake to catch thieves, and its young are warm at once."
  follow       | "Follow a pebble" | "Click any pebble to make it your prize. The penguins will want it too."
}

pub type Target = nest(Home) | ground(Point) | penguin(Bird) | pebble(PebbleId) | valve

pub fn aim(colony: Colony, tool: Tool, at: Point) -> Target? {
  if layout.is_on_valve(at) { return :valve }
  match tool {
    :pebble => {
      if Home.all.first_where(home => is_over_nest(colony, home, at)) is some(home) {
        return :nest(home)
      }

      if at.y > shore.waterline { :ground(shore.ashore(at)) } else { none }
    }
    :fish => {
      bodies = Bird.all.map(bird => (bird, layout.belly(colony, bird)))
      :penguin(try nearest(bodies, at, 75.0))
    }
    :follow => :pebble(try nearest(pebbles_in_sight(colony), at, 45.0))
  }
}

// A nest's label and its guard count as part of it.
fn is_over_nest(colony: Colony, home: Home, at: Point) -> Bool {
  (at.x - home.x).abs() < 80.0
    and layout.nest_top(colony, home).y - 80.0 < at.y < home.center().y + 65.0
}

fn pebbles_in_sight(colony: Colony) -> List<(PebbleId, Point)> {
  var found = List<(PebbleId, Point)>()
  for id in 0..pebble_count {
    if layout.pebble_spot(colony, id) is some(spot) { found.push((id, spot)) }
  }

  found
}

fn nearest<T: Copy>(things: [(T, Point)], at: Point, reach: F64) -> T? {
  (thing, spot) = try things.min_by(((_, spot)) => spot.distance(at))
  if spot.distance(at) <= reach { thing } else { none }
}
