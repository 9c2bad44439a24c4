// What each of the keeper's tools would act on, at a place in the picture.
import ./art/layout { Figure, Patch }
import ./art/pebble_art
import ./art/penguin_art
import ./rules/cast { Bird, Home }
import ./rules/colony { Colony }
import ./rules/pebbles { PebbleId }
import ./rules/shore { Point }

pub table Tool | title: Str        | hint: Str {
  pebble       | "Toss pebbles"    | "Click a nest to raise it 2 cm, or the shore to leave a pebble for anyone."
  fish         | "Throw fish"      | "Click a penguin. A fed guard stays awake to catch thieves, and its young are warm at once."
  follow       | "Follow a pebble" | "Click any pebble to make it your prize. The penguins will want it too."
}

pub type Target = nest(Home) | ground(Point) | penguin(Bird) | pebble(PebbleId) | valve

// A click is reported to the nearest pixel, which on a phone is about this many units.
const pixel = 3.0

// A nest's label, warning or name, where it was drawn.
pub data Caption { home: Home, patch: Patch }

fn Caption.covers(self, at: Point) -> Bool { @patch.is_within(pixel, at) }

fn is_penguin_at(colony: Colony, figure: Figure, at: Point) -> Bool {
  figure is :penguin(bird) and penguin_art.covers(colony, bird, at)
}

fn is_pebble_at(colony: Colony, figure: Figure, at: Point) -> Bool {
  figure is :pebble(id, spot) and pebble_art.covers(colony, id, spot, at)
}

// With every tool, a direct hit comes first, then the valve, and last whatever is within reach.
// `figures` are in the order that they're drawn, and so are `captions`, over everything else.
pub fn aim(
  colony: Colony,
  figures: [Figure],
  captions: [Caption],
  tool: Tool,
  at: Point,
) -> Target? {
  // A pebble that's aimed at a caption goes to its nest, unless another caption lies on top.
  claim every i, caption in captions {
    is_hidden = any later in i + 1..captions.size { captions[later].covers(at) }
    if tool == :pebble and caption.covers(at) and not is_hidden {
      result is some(:nest(home)) and home == caption.home
    }
  }

  // A fish that's aimed at a penguin goes to it, unless another penguin is in front of it there.
  claim every i, figure in figures {
    is_hidden = any later in i + 1..figures.size { is_penguin_at(colony, figures[later], at) }
    if tool == :fish and is_penguin_at(colony, figure, at) and not is_hidden {
      result is some(:penguin(bird)) and figure == :penguin(bird)
    }
  }

  // Follow picks the pebble that it's aimed at, unless another pebble lies on top of it there.
  claim every i, figure in figures {
    is_hidden = any later in i + 1..figures.size { is_pebble_at(colony, figures[later], at) }
    if tool == :follow and is_pebble_at(colony, figure, at) and not is_hidden {
      figure is :pebble(id, _) and result == some(:pebble(id))
    }
  }

  direct_hit(colony, figures, captions, tool, at)
    else valve_at(at)
    else within_reach(colony, figures, tool, at)
}

// The topmost thing of the tool's own kind that's drawn right at this place.
fn direct_hit(
  colony: Colony,
  figures: [Figure],
  captions: [Caption],
  tool: Tool,
  at: Point,
) -> Target? {
  match tool {
    :pebble => captions.last_where(caption => caption.covers(at)).map(top => Target.nest(top.home))
    :fish => {
      top = figures.last_where(figure => is_penguin_at(colony, figure, at))
      if top is some(:penguin(bird)) { :penguin(bird) } else { none }
    }
    :follow => {
      top = figures.last_where(figure => is_pebble_at(colony, figure, at))
      if top is some(:pebble(id, _)) { :pebble(id) } else { none }
    }
  }
}

fn valve_at(at: Point) -> Target? {
  if layout.is_on_valve(at) { :valve } else { none }
}

// What the tool reaches from this place: a nest or else the shore, or the nearest of its own kind.
fn within_reach(colony: Colony, figures: [Figure], tool: Tool, at: Point) -> Target? {
  match tool {
    :pebble => {
      if Home.all.first_where(home => is_over_nest(colony, home, at)) is some(home) {
        return :nest(home)
      }

      if at.y > shore.waterline { :ground(shore.ashore(at)) } else { none }
    }
    :fish => {
      bodies = Bird.all.map(bird => (bird, layout.belly(colony, bird)))
      :penguin(try nearest(bodies, at, 75.0))
    }
    :follow => :pebble(try nearest(pebbles_from_top(figures), at, 45.0))
  }
}

// A nest's guard and the ground just around it count as part of it.
fn is_over_nest(colony: Colony, home: Home, at: Point) -> Bool {
  (at.x - home.x).abs() < 80.0
    and layout.nest_top(colony, home).y - 80.0 < at.y < home.center().y + 65.0
}

fn pebbles_from_top(figures: [Figure]) -> List<(PebbleId, Point)> {
  var found = List<(PebbleId, Point)>()
  for figure in reverse figures {
    if figure is :pebble(id, spot) { found.push((id, spot)) }
  }

  found
}

// On a tie, this gives the first.
fn nearest<T: Copy>(things: [(T, Point)], at: Point, reach: F64) -> T? {
  (thing, spot) = try things.min_by(((_, spot)) => spot.distance(at))
  if spot.distance(at) <= reach { thing } else { none }
}
