// What's written over the picture: the labels, and whatever the pointer is aimed at.
import browser
import ../aiming { Caption, Target }
import ../rules/cast { Home }
import ../rules/colony { Colony }
import ../rules/prospects
import ../rules/shore { Point }
import ../rules/waves
import ../stones
import ../travels
import ../wording
import ./frame { Frame }
import ./layout { Patch }
import ./paint { Pen, box, dashes, dot, gold, ink, ring, write }

const trail_hops = 8

// `size` is that of the lettering, which is larger when the picture is small. Only the pen knows
// how wide the words are, so this returns where it has drawn each nest's.
pub fn draw_labels(pen: Pen, frame: Frame, size: F64) -> List<Caption> {
  colony = frame.colony
  if colony.next_wave() is some(height) { draw_wave_label(pen, height, size * 0.9) }
  var captions = List<Caption>()
  for home in Home.all {
    (text, color) = verdict(frame, home)
    at = home.center().plus(0.0, 27.0 + size * 0.75)
    captions.push(Caption { home, patch: draw_tag(pen, text, at, size, color) })
    name = draw_name(pen, home.title, at.plus(0.0, size * 1.4), size * 0.95)
    captions.push(Caption { home, patch: name })

    // A warning stands on the label, beside its own pile. A long label's end would be by the
    // neighbor's.
    if prospects.warning(colony, home) is not none {
      captions.push(Caption { home, patch: draw_warning(pen, at.plus(-67.0, -size * 1.35), size) })
    }
  }

  captions
}

// A name's patch is its whole line, which leaves no gap under the label.
fn draw_name(pen: Pen, name: Str, at: Point, size: F64) -> Patch {
  write(pen, name, at.x, at.y, size, ink)
  Patch { middle: at, across: pen.measure_text(name).width / 2.0, down: size * 0.6 }
}

// The next wave's label sits on its line, in whichever gap between the nests' labels that crosses.
// If there's no line, it hangs on the pool's wall.
fn draw_wave_label(pen: Pen, height: Int, size: F64) {
  y = shore.contour(F64(height))
  at = if shore.is_covered_by(height) {
    Point(660.0, shore.back_wall - 10.0)
  } else if height < 30 {
    Point(700.0, y.clamp(584.0 + size, 652.0 - size))
  } else {
    Point(1115.0, y.clamp(648.0 + size, 752.0 - size))
  }

  _ = draw_tag(pen, wording.wave_label(height), at, size, "#17708a")
}

// While a wave drains away, a label says what it did. The rest of the time, and once the game has
// been paused, it's as on the card.
fn verdict(frame: Frame, home: Home) -> (Text, Str) {
  colony = frame.colony
  (good, bad, wet, empty) = ("#23705a", "#c8362b", "#1b55b0", "#756f68")
  since_crest = waves.phase(colony.now) - waves.crest_tick
  if 0 <= since_crest < 2 * waves.second and colony.now - since_crest > frame.paused_at {
    return if prospects.was_just_soaked(colony, home) { ("Soaked!", wet) } else { ("Dry!", good) }
  }

  color = match prospects.prospect(colony, home) {
    :empty => empty
    :soaked => wet
    :needs(_) => bad
    :dry | :safe => good
  }

  (wording.prospect(colony, home), color)
}

pub fn draw_aim(pen: Pen, frame: Frame, target: Target, size: F64) {
  colony = frame.colony
  match target {
    :nest(home) =>
      ring(pen, layout.slot(home, colony.pebbles.count(:nest(home))), 13.0, 9.0, "#fff", 3.5)
    :ground(spot) => ring(pen, spot, 13.0, 9.0, "#fff", 3.5)
    :penguin(bird) => draw_named(pen, bird.title, layout.belly(colony, bird), 45.0, size)
    :pebble(id) => {
      spot = layout.flying_spot(colony, frame.paused_at, id) else layout.pebble_spot(colony, id)
      draw_named(pen, stones.name(id), spot else return, 18.0, size)
    }
    :valve => draw_named(pen, "Turn the valve", Point(950.0, 180.0), 75.0, size)
  }
}

pub fn draw_crosshair(pen: Pen, at: Point) {
  cross = "M{at.x - 9.0} {at.y}h18m-9-9v18"
  paint.line(pen, cross, "#fff", 7.0)
  paint.line(pen, cross, ink, 3.5)
}

fn draw_named(pen: Pen, name: Str, at: Point, radius: F64, size: F64) {
  ring(pen, at, radius, radius, gold, 3.5)
  _ = draw_tag(pen, name, at.plus(0.0, -radius - size), size, ink)
}

fn draw_tag(pen: Pen, text: Str, at: Point, size: F64, color: Str) -> Patch {
  paint.set_font(pen, size)
  lines = text.lines()
  var half = 0.0
  for line in lines {
    half = max(half, pen.measure_text(line).width / 2.0 + size * 0.6)
  }

  height = (F64(lines.size) + 0.5) * size
  top = at.y - height / 2.0
  x = at.x.clamp(half, shore.width - half)
  corner = size * 0.75
  box(pen, x - half, top, half * 2.0, height, color, corner: corner)
  for i, line in lines {
    write(pen, line, x, top + (F64(i) + 0.75) * size + 1.0, size, "#fff")
  }

  Patch { middle: Point(x, at.y), across: half, down: height / 2.0, corner }
}

// A warning triangle, which its shape tells from any other label.
fn draw_warning(pen: Pen, at: Point, size: F64) -> Patch {
  paint.placed(pen, at, 0.0, () => {
    pen.scale(size / 16.0, size / 16.0)
    triangle = "M0-13l14 26h-28z"
    paint.shape(pen, triangle, gold)
    paint.line(pen, triangle, ink, 2.0)
    paint.line(pen, "M0-3v7M0 9v0.1", ink, 3.0)
  })

  Patch { middle: at, across: size * 15.0 / 16.0, down: size * 14.0 / 16.0 }
}

// Joins up the last few nests that the prize has been in, and numbers its latest visit to each.
pub fn draw_trail(pen: Pen, colony: Colony, size: F64) {
  visits = travels.nests(colony.pebbles.all[colony.prized])
  for i in max(visits.size - trail_hops, 1)..visits.size {
    (from, to) = (waypoint(visits[i - 1]), waypoint(visits[i]))
    bend = from.blend(to, 0.5).plus((to.y - from.y) * 0.2, (from.x - to.x) * 0.2)
    hop = "M{from.x} {from.y}Q{bend.x} {bend.y} {to.x} {to.y}"
    pen.global_alpha = 1.0 - F64(visits.size - 1 - i) / F64(trail_hops)
    dashes(pen, hop, "#b86e00", 4.0)
  }

  pen.global_alpha = 1
  for home in Home.all {
    latest = visits.find_last_where(visited => visited == home) else continue
    at = waypoint(home)
    dot(pen, at.x, at.y, size + 2.0, "#b86e00")
    dot(pen, at.x, at.y, size, gold)
    write(pen, "{latest + 1}", at.x, at.y + 1.0, size, ink)
  }
}

fn waypoint(home: Home) -> Point { home.center().plus(-66.0, -34.0) }
