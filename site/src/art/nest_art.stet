// A nest is drawn in layers, so that its sitter and its pebbles can go between them.
import browser
import ../rules/cast { Home }
import ../rules/surf
import ../rules/waves
import ./layout { nest_radius }
import ./paint { Pen, box, dot, ink, line, oval, placed, ring, scatter, shape }
import ./frame { Frame }
import ./water

pub fn draw_mound(pen: Pen, frame: Frame, home: Home) {
  (base, top) = (home.center(), layout.nest_top(frame.colony, home))
  oval(pen, base.x + 3.0, base.y + 7.0, nest_radius + 12.0, 20.0, "#4a3a2830")
  rise = base.y - top.y
  shape(
    pen,
    "M{top.x - 48.0} {top.y}l-10 {rise + 2.0}a58 16 0 0 0 116 0l-10 {-rise - 2.0}z",
    "#a38c6a",
  )
  oval(pen, top.x, top.y, 48.0, 12.0, "#c2aa80")
  oval(pen, top.x, top.y + 2.0, 40.0, 9.0, "#a38c6a")
}

pub fn draw_young(pen: Pen, frame: Frame, home: Home) {
  brood = frame.colony.pair(home).brood
  for i in 0..brood.young {
    side = F64(i * 2 - 1)
    shiver = if brood.is_chilled() { (frame.time * 30.0).sin() * 0.08 } else { 0.0 }
    top = layout.nest_top(frame.colony, home)
    if surf.has_hatched(frame.colony.now) {
      sway = (frame.time * 3.0 + home.x + side).sin() * 0.1
      placed(pen, top.plus(side * 28.0, 3.0), shiver + sway, () => draw_chick(pen, -side))
    } else {
      placed(
        pen,
        top.plus(side * 27.0, -7.0),
        shiver + side * 0.2,
        () => draw_egg(pen, brood.is_chilled()),
      )
    }
  }
}

fn draw_egg(pen: Pen, is_chilled: Bool) {
  egg = "M0-12C7-12 13 9 0 9S-7-12 0-12"
  shape(pen, egg, if is_chilled { "#a9d4f2" } else { "#fff6e0" })
  line(pen, egg, "#8f7850", 1.2)
}

fn draw_chick(pen: Pen, facing: F64) {
  pen.scale(facing, 1)
  oval(pen, 0.0, -11.0, 13.0, 14.0, "#8b94a1")
  dot(pen, 1.0, -27.0, 9.0, "#737d8c")
  oval(pen, 3.0, -10.0, 8.0, 11.0, "#eef0f2")
  line(pen, "M0-35l-3-5m4 5l1-6", "#737d8c", 1.5)
  shape(pen, "M8-29l8 2l-8 3z", "#f28a2e")
  dot(pen, 4.5, -29.0, 1.7, ink)
}

// The water climbs the nest on the same scale as its pebbles, so it tops the rim only when it wins.
pub fn draw_flood(pen: Pen, frame: Frame, home: Home) {
  depth = (water.level(frame.colony) - F64(home.ground)) * layout.rise_per_cm
  if depth <= 0.0 { return }

  height = min(depth, layout.nest_rise(frame.colony, home) + 8.0)
  placed(pen, home.center(), 0.0, () => {
    surface = "M-62 {4.0 - height}a62 18 0 0 0 124 0"
    shape(pen, "{surface}V4a62 18 0 0 1-124 0z", "#58c4c6b0")
    line(pen, surface, "#ffffffe0", 3.5)
  })
}

pub fn draw_splash(pen: Pen, frame: Frame, home: Home) {
  soaked_at = frame.colony.pair(home).brood.soaked_at else return
  age = F64(frame.colony.now - soaked_at) / F64(waves.second)
  if age > 1.0 { return }

  top = layout.nest_top(frame.colony, home)
  ring(pen, top, 50.0 + age * 50.0, 14.0 + age * 16.0, "rgb(255 255 255 / {1.0 - age})", 5.0)
  for i in 0..22 {
    x = (scatter(i) - 0.5) * (70.0 + age * 130.0)
    y = (160.0 + scatter(i + 30) * 300.0) * age * (1.0 - age)
    dot(pen, top.x + x, top.y - y, 7.0 - age * 5.0, if i % 2 == 0 { "#fff" } else { "#2c9fc0" })
  }
}
