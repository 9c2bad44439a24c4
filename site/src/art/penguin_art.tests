// A penguin's outline is checked against the picture's own pixels.
import math
import test_tabs { BrowserTab }
import ../picture { hex_at, scale_of }
import ../rules/colonies { sleeping_colony }
import ../rules/penguin { Plot, full }
import ../rules/sight { Gaze, Side }
import ../visiting { open_with }

with test_tabs

// README.md says that an outline is this close to the drawing.
const tolerance = 4.0

type Pose = dozing | walking | loitering | creeping | tugging | chasing | swimming

// It's well fed, so it has no bubble over its head. Everyone else stays at the nests.
fn posed(bird: Bird, pose: Pose, facing: Side, now: Size) -> Colony {
  var colony = sleeping_colony(now: now)
  plot = Plot { home: :lifebuoy, side: :left }
  at = if pose == :swimming { Point(700.0, 310.0) } else { Point(700.0, 735.0) }
  colony.pair(bird.home).on_duty = bird.partner()
  colony.penguin(bird).fullness = full
  colony.penguin(bird).gaze = Gaze { at, facing }
  colony.penguin(bird).is_walking = pose is :walking | :creeping | :chasing
  colony.start(bird, match pose {
    :dozing => :doze
    :walking => :stroll(at)
    :loitering => :loiter(plot)
    :creeping => :creep(plot)
    :tugging => :tug(plot)
    :chasing => :chase(:wren)
    :swimming => :feed(at)
  })

  colony
}

fn is_near(at: Point, is_there: fn(Point) -> Bool) -> Bool {
  for distance in [0.0, tolerance / 2.0, tolerance] {
    for i in 0..16 {
      angle = F64(i) * math.tau / 16.0
      if is_there(at.plus(distance * angle.cos(), distance * angle.sin())) { return true }
    }
  }

  false
}

// Whether the pixel here has one of this penguin's colors.
fn is_drawn(tab: BrowserTab, scale: F64, bird: Bird, at: Point) -> Bool {
  hex = hex_at(tab, at.x, at.y, scale)
  [ink, white, orange, "#d95f1e", "#34475c", "#0b1018", bird.home.color].any(own => own == hex)
}

test "in every pose, a penguin's outline is within 4 units of what's drawn" {
  set_time_limit(120s)
  pose = each(Pose.all)

  // At these ticks, the two are at opposite ends of a step.
  (bird, facing, now) = each((Bird.otto, Side.left, 22), (Bird.mabel, Side.right, 17))
  colony = posed(bird, pose, facing, now)
  tab = open_with(colony, width: 1600, height: 904)
  scale = scale_of(tab)
  feet = layout.feet(colony, bird)
  var on_it = 0, strays = List<Point>()

  // The grid starts just over the head, and under the note that a loiterer whistles.
  for row in 0..23 {
    for column in 0..28 {
      at = feet.plus((F64(column) * 4.0 - 42.0) * facing.sign, F64(row) * 4.0 - 74.0)
      if is_drawn(tab, scale, bird, at) {
        on_it += 1
        if not is_near(at, near => covers(colony, bird, near)) { strays.push(at) }
      } else if covers(colony, bird, at) {
        if not is_near(at, near => is_drawn(tab, scale, bird, near)) { strays.push(at) }
      }
    }
  }

  expect strays == [] and on_it > 40
}
