// Gentoo penguins. Each is drawn facing right with its feet at the origin, and then put in place.
import browser
import ../rules/cast { Bird }
import ../rules/colony { Colony }
import ../rules/penguin { Job, Penguin }
import ../rules/shore { Point }
import ../rules/sight
import ./layout
import ./paint { Pen, dot, ink, is_in_oval, line, oval, placed, ring, seen_from, shape, write }
import ./frame { Frame, arc, flight, keepers_hand }
import ./water

const orange = "#f2762e"
const white = "#fdfbf4"
const shoulder = Point(-5.0, -42.0)

// How far forward a penguin leans at its work, in radians.
table lean(job: Job) -> F64 {
  :tug(_)    => 0.8
  :creep(_)  => 0.35
  :chase(_)  => 0.3
  :doze      => 0.14
  :loiter(_) => -0.12
  _          => 0.0
}

fn beat(colony: Colony, bird: Bird) -> F64 { F64(colony.now + Int(bird) * 7) }

// How far through its step a penguin is, from -1 to 1, or none if it's standing still.
fn stride(colony: Colony, bird: Bird) -> F64? {
  penguin = colony.penguin(bird)
  if penguin.is_walking or penguin.job is :tug(_) {
    (beat(colony, bird) * 0.27).sin()
  } else {
    none
  }
}

fn tilt(job: Job, step: F64) -> F64 { lean(job) + step * 0.12 }

fn flap(job: Job, step: F64) -> F64 {
  if job is :chase(_) | :flee { 1.3 + step * 0.6 } else { 0.3 + step.abs() * 0.35 }
}

// How far a swimmer's head is drawn from its usual place.
fn swimmers_head(colony: Colony, bird: Bird) -> Point {
  Point(12.0, 43.0 + (beat(colony, bird) * 0.1).sin() * 1.5)
}

// Whether a penguin is drawn at a place. Its outline is a few ovals, which leave out the slight
// sway of one that's standing still.
pub fn covers(colony: Colony, bird: Bird, place: Point) -> Bool {
  penguin = colony.penguin(bird)
  feet = layout.feet(colony, bird)
  ahead = Point((place.x - feet.x) * penguin.gaze.facing.sign, place.y - feet.y)
  if penguin.is_swimming() {
    return is_in_oval(ahead, -3.0, -6.0, 23.0, 8.0)
      or is_in_oval(ahead, -27.0, -4.0, 7.0, 3.5)
      or is_on_head(bird, seen_from(swimmers_head(colony, bird), 0.0, ahead))
  }

  step = stride(colony, bird) else 0.0
  at = seen_from(Point(0.0, 0.0), tilt(penguin.job, step), ahead)
  is_on_flipper = is_in_oval(seen_from(shoulder, flap(penguin.job, step), at), 0.0, 13.0, 6.0, 17.0)
  is_on_tail = is_in_oval(at, -16.5, -6.0, 10.0, 3.5)
  is_on_foot = [-3.0 + step * 5.0, 9.0 - step * 5.0].any(x => is_in_oval(at, x, -0.5, 8.0, 3.5))
  is_on_body = is_in_oval(at, 0.5, -27.5, 20.0, 27.5)
  is_on_body or is_on_flipper or is_on_tail or is_on_foot or is_on_head(bird, at)
}

fn is_on_head(bird: Bird, at: Point) -> Bool {
  is_on_beak = is_in_oval(at, 19.0, -58.3, 10.0, 3.2)
  is_on_collar = is_in_oval(at, 1.5, -45.5, 15.5, 5.0)
  is_on_trim = if wears_scarf(bird) {
    is_in_oval(at, -15.5, -41.5, 6.5, 5.0)
  } else {
    is_in_oval(at, 17.0, -44.5, 4.0, 6.5)
  }

  is_in_oval(at, 3.0, -59.0, 14.0, 13.0) or is_on_beak or is_on_collar or is_on_trim
}

fn wears_scarf(bird: Bird) -> Bool { Int(bird) % 2 == 0 }

pub fn draw(pen: Pen, frame: Frame, bird: Bird) {
  penguin = frame.colony.penguin(bird)
  feet = layout.feet(frame.colony, bird)
  placed(pen, feet, 0.0, () => {
    pen.scale(penguin.gaze.facing.sign, 1)
    if penguin.is_swimming() {
      return draw_swimmer(pen, bird, swimmers_head(frame.colony, bird))
    }

    is_wading = feet == penguin.gaze.at and feet.y < shore.contour(water.level(frame.colony))
    oval(pen, 0.0, 1.0, 21.0, 6.0, "#3a2e2030")
    if is_wading { ring(pen, Point(0.0, -1.0), 27.0, 8.0, "#ffffffd0", 3.0) }
    sway = (frame.time * 1.7 + beat(frame.colony, bird) * 0.01).sin() * 0.15
    step = stride(frame.colony, bird) else sway
    pen.rotate(tilt(penguin.job, step))
    draw_body(pen, penguin, step)
    draw_head(pen, bird, penguin.gaze.is_open)
  })
}

fn draw_body(pen: Pen, penguin: Penguin, step: F64) {
  oval(pen, -3.0 + step * 5.0, -1.0, 8.0, 3.2, "#d95f1e")
  oval(pen, 9.0 - step * 5.0, 0.0, 8.0, 3.2, orange)
  shape(pen, "M-9-54C-20-40-21-22-18-12L-28-3L-10-4C2 0 20-1 20-24C20-38 16-48 13-54z", ink)
  shape(pen, "M4-48C-6-36-9-14-3-4C8-1 19-6 19-24C19-35 16-43 13-49z", white)
  placed(
    pen,
    shoulder,
    flap(penguin.job, step),
    () => shape(pen, "M-4 0C-8 12-5 24 0 31C6 20 7 8 4 0z", "#34475c"),
  )
}

// A pair wears its nest's color, one as a scarf and the other as a bow.
fn draw_head(pen: Pen, bird: Bird, is_awake: Bool) {
  shape(pen, "M14-63l16 5l-16 4z", orange)
  oval(pen, 3.0, -59.0, 14.0, 13.0, ink)
  shape(pen, "M11-62C8-70 0-72-4-70C0-67 0-58 6-57z", white)
  dot(pen, 8.0, -61.0, 4.2, white)
  if is_awake { dot(pen, 9.0, -61.0, 2.3, "#0b1018") } else { line(pen, "M5-61q3 3 6 0", ink, 1.5) }
  line(pen, "M-11-48q13 7 25 1", bird.home.color, 6.0)
  trim = if wears_scarf(bird) { "M-9-50l-14 9l6 6l11-13z" } else { "M11-45l-9-6v13l18-13v13z" }
  shape(pen, trim, bird.home.color)
}

fn draw_swimmer(pen: Pen, bird: Bird, head: Point) {
  shape(pen, "M-36-9l10 3C-16-18 10-18 22 0H-27z", ink)
  placed(pen, head, 0.0, () => draw_head(pen, bird, true))
  line(pen, "M-34 1q10 4 21 0t22 1t22-1M-58 3h14", "#ffffffc0", 3.0)
}

// Lights the ground that a guard can see.
pub fn draw_sight(pen: Pen, penguin: Penguin) {
  if penguin.job is not :guard(_) { return }
  placed(pen, penguin.gaze.at, 0.0, () => {
    pen.scale(penguin.gaze.facing.sign, 1)
    (near, far) = (sight.spread(0.0), sight.spread(sight.range))
    light = pen.create_linear_gradient(0, 0, sight.range, 0)
    light.add_color_stop(0, "#fffef0d0")
    light.add_color_stop(1, "#fffef010")
    pen.fill_style = light
    pen.fill(Path2D("M0 {-near}L{sight.range} {-far}V{far}L0 {near}z"))
  })
}

// Shows what's on a penguin's mind, above its head.
pub fn draw_mood(pen: Pen, frame: Frame, bird: Bird) {
  penguin = frame.colony.penguin(bird)
  if penguin.fed_at is some(fed_at)
      and flight(frame.colony, frame.paused_at, fed_at) is some(along) {
    at = arc(keepers_hand, layout.beak(frame.colony, bird), along)
    return placed(pen, at, along * 8.0, () => draw_fish(pen))
  }

  if penguin.is_swimming() { return }
  is_grateful = penguin.fed_at is some(meal) and frame.colony.now - meal < 90
  placed(
    pen,
    layout.feet(frame.colony, bird).plus(0.0, -94.0 + (frame.time * 3.0).sin() * 2.0),
    0.0,
    () => {
      match penguin.job {
        :chase(_) => {
          draw_bubble(pen, "#d8382c")
          write(pen, "!", 0.0, 1.0, 22.0, white)
        }
        :doze => write(pen, "z Z z", 0.0, 6.0, 21.0, "#34475c")
        :loiter(_) => shape(pen, "M2 12a5 4 0 1 1-2-3V-6q8 1 9 8q-3-4-7-3z", "#34475c")
        _ if is_grateful => shape(pen, "M0 14C-20 0-8-12 0-3C8-12 20 0 0 14", "#e2574c")
        _ if penguin.is_hungry() => {
          draw_bubble(pen, white)
          draw_fish(pen)
        }
        else => {}
      }
    },
  )
}

fn draw_bubble(pen: Pen, color: Str) {
  oval(pen, 0.0, 0.0, 19.0, 14.0, color)
  shape(pen, "M-5 12l5 8l5-8z", color)
}

fn draw_fish(pen: Pen) {
  shape(pen, "M14 0Q4-12-8-2l-6-5v14l6-5Q4 12 14 0", "#3f86b8")
  dot(pen, 7.0, -1.0, 1.5, white)
}
