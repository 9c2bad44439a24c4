// The wave machine, the pool, the shore and the wave that runs up it.
import browser
import math { pi }
import ../rules/colony { Colony }
import ../rules/shore { Point, back_wall, contour, depth, waterline, width }
import ../rules/waves { landing_tick, launch_tick }
import ./paint { Pen, box, dashes, dot, line, oval, placed, ring, scatter, shape, write }

// How high the water stands on the shore just now, in centimeters.
pub fn level(colony: Colony) -> F64 { this_wave(colony) * waves.swell(colony.now) }

fn this_wave(colony: Colony) -> F64 { F64(colony.heights()[waves.cycle(colony.now)]) }

// A rippling line right across the picture.
fn edge(y: F64, size: F64, time: F64) -> Text {
  var path = "M-60 {y.to_fixed(1)}"
  for i in 0..22 {
    bulge = y + size * (0.8 + (time * 1.4 + F64(i) * 1.9).sin())
    end = y + size * 0.4 * ((time + F64(i) * 0.8).sin() - 1.0)
    path += "Q{i * 60 - 30} {bulge.to_fixed(1)} {i * 60} {end.to_fixed(1)}"
  }

  path
}

pub fn draw_shore(pen: Pen) {
  sand = pen.create_linear_gradient(0, waterline, 0, depth)
  sand.add_color_stop(0, "#c4b48f")
  sand.add_color_stop(0.14, "#e6d2a8")
  sand.add_color_stop(1, "#f4dfb8")
  pen.fill_style = sand
  pen.fill_rect(0, waterline - 20.0, width, depth)
  for i in 0..110 {
    oval(pen, scatter(i) * width, waterline + scatter(i + 500) * 400.0, 2.2, 1.0, "#a98f6345")
  }

  write(pen, "Y O U   W I L L   G E T   W E T", 330.0, 392.0, 20.0, "#c8493f45")
  line(
    pen,
    "M1200 690l-50 8l-22-14l-40 18m40-18l-6-20M0 500l36-8l18 12l30-6M250 760l14-30l-12-18",
    "#a98f6360",
    1.5,
  )
  for height in [10, 20, 30] {
    y = contour(F64(height))
    line(pen, "M62 {y}H{width}", "#ffffff60", 2.0)
    write(pen, "{height} cm", 31.0, y, 13.0, "#8f7850")
  }

  for x in [22.0, 70.0, 258.0, 1010.0, 1150.0, 1185.0] {
    shape(
      pen,
      "M{x} 762q-6-22-22-30q18 2 26 20q-2-26 6-40q2 22 2 40q10-18 24-20q-14 10-20 30z",
      "#7fa06c",
    )
  }
}

pub fn draw_water(pen: Pen, colony: Colony, time: F64) {
  draw_tide_marks(pen, colony)
  front = contour(level(colony))
  water = pen.create_linear_gradient(0, back_wall, 0, front + 10.0)
  water.add_color_stop(0, "#14788f")
  water.add_color_stop(105.0 / (front + 10.0 - back_wall), "#35b0b8")
  water.add_color_stop(1, "#6ad4d0a0")
  pen.fill_style = water
  pen.fill(Path2D("{edge(front, 6.0, time)}V{back_wall}H-60z"))
  line(pen, edge(front, 6.0, time), "#ffffffe0", 4.0 + 5.0 * waves.swell(colony.now))
  line(pen, edge(front - 12.0 - level(colony), 7.0, time + 2.0), "#ffffff50", 2.5)
  for i in 0..34 {
    x = scatter(i + 40) * width + (time * 0.7 + F64(i)).sin() * 14.0
    y = back_wall + 10.0 + scatter(i + 90) * (front - back_wall - 30.0)
    line(pen, "M{x} {y}q8 4 16 0q8 4 16 0", "#ffffff38", 2.0)
  }

  draw_roller(pen, colony, time)
}

// The last wave leaves the ground dark, and a dashed line shows how far the next will come.
fn draw_tide_marks(pen: Pen, colony: Colony) {
  if waves.phase(colony.now) >= waves.crest_tick {
    damp = F64(waves.cycle_ticks - waves.phase(colony.now)) / 900.0
    shape(
      pen,
      "{edge(contour(this_wave(colony)), 6.0, 0.0)}V{waterline}H-60z",
      "rgb(110 95 60 / {damp})",
    )
  }

  next = colony.next_wave() else return
  if shore.is_covered_by(next) { return }
  dashes(pen, "M0 {contour(F64(next))}H{width}", "#1c86a080", 2.5)
}

// The wave on its way across the pool.
fn draw_roller(pen: Pen, colony: Colony, time: F64) {
  along = F64(waves.phase(colony.now) - launch_tick) / F64(landing_tick - launch_tick)
  if not 0.0 < along < 1.0 { return }

  foot = back_wall + along * (waterline - back_wall)
  top = foot - (along * pi).sin() * (8.0 + this_wave(colony) * 0.6)
  face = pen.create_linear_gradient(0, top, 0, foot + 6.0)
  face.add_color_stop(0, "#0b5f7c")
  face.add_color_stop(1, "#0b5f7c00")
  pen.fill_style = face
  pen.fill(Path2D("{edge(top, 6.0, time * 3.0)}V{foot + 6.0}H-60z"))
  line(pen, edge(top, 6.0, time * 3.0), "#f2fffd", 2.0 + along * 6.0)
}

pub fn draw_machine(pen: Pen, colony: Colony, turns: F64) {
  effort = (waves.phase(colony.now) - launch_tick + waves.second).clamp(0, 4 * waves.second)
  is_working = 0 < effort < 4 * waves.second
  shudder = if is_working { F64(effort).sin() } else { 0.0 }
  placed(pen, Point(1085.0 + shudder, 190.0), 0.0, () => {
    line(pen, "M58-50v-34h16M-60 40v18M0 40v18M60 40v18", "#53656e", 16.0)

    // Each turn of the valve leaves the spokes at a new angle, so it shows even without the motion.
    placed(pen, Point(-98.0, 8.0), F64(effort) * pi / 30.0 + turns * pi * 1.25, () => {
      ring(pen, Point(0.0, 0.0), 32.0, 32.0, "#c8493f", 7.0)
      line(pen, "M-30 0h60M0-30v60", "#8f352f", 5.0)
    })

    dot(pen, -52.0, -60.0, 11.0, if is_working { "#ff5a3c" } else { "#8f4a40" })
    if is_working { dot(pen, -52.0, -62.0, 24.0, "#ff5a3c40") }
    box(pen, -88.0, -58.0, 176.0, 106.0, "#e8b23e", corner: 12.0)
    shape(
      pen,
      "M-88 20q16-8 20 8t22 20h-30q-12 0-12-12zM88-30q-8-4-8-16t-16-12h12q12 0 12 12z",
      "#b9702f",
    )
    write(pen, "SURF-O-MATIC", 0.0, -43.0, 14.0, "#6d3f1c")
    box(pen, -68.0, -30.0, 136.0, 66.0, paint.ink, corner: 7.0)
    draw_readout(pen, colony)
  })
}

fn draw_readout(pen: Pen, colony: Colony) {
  height = colony.next_wave() else return write(pen, "RESTING", 0.0, 4.0, 20.0, "#8ff0e0")
  write(pen, "{height} cm", 0.0, -7.0, 30.0, "#8ff0e0")
  write(pen, "in {waves.seconds_to_crest(colony.now)} s", 0.0, 21.0, 18.0, "#ffd98a")
}
