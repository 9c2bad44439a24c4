// The closed amusement park behind the pool. `time` is in seconds.
import browser
import math { tau }
import ../rules/sanctuary { Progress }
import ../rules/shore { Point, back_wall, width }
import ./paint { Pen, box, dot, line, oval, placed, ring, scatter, shape, write }

const haze = "#b79fb0"
const cream = "#fff3d6"
const flag_colors = ["#e2574c", "#fff3d6", "#2f9c9a", "#f0a62e"]

pub fn draw(pen: Pen, time: F64, progress: Progress) {
  draw_sky(pen, time)
  draw_skyline(pen)
  draw_ferris_wheel(pen, time)
  draw_hedge(pen)
  draw_bunting(pen, Point(215.0, 52.0), Point(535.0, 84.0), time)
  draw_bunting(pen, Point(865.0, 78.0), Point(1210.0, 30.0), time)
  draw_sign(pen, time, progress)
  draw_board(pen, progress)
  draw_wall(pen)
}

fn draw_sky(pen: Pen, time: F64) {
  sky = pen.create_linear_gradient(0, 0, 0, back_wall)
  sky.add_color_stop(0, "#79b4d2")
  sky.add_color_stop(0.55, "#f3d7bd")
  sky.add_color_stop(1, "#fbb487")
  pen.fill_style = sky
  pen.fill_rect(0, 0, width, back_wall)
  dot(pen, 440.0, 142.0, 62.0, "#fff3d640")
  dot(pen, 440.0, 142.0, 38.0, "#fff6dc")
  for i in 0..5 {
    x = (F64(i) * 290.0 + time * (3.0 + F64(i))) % 1450.0 - 120.0
    y = 22.0 + scatter(i + 3) * 60.0
    shape(pen, "M{x} {y}a14 14 0 0 1 20-14a22 22 0 0 1 42-3a18 18 0 0 1 30 17z", "#ffffff90")
  }
}

fn draw_skyline(pen: Pen) {
  line(
    pen,
    "M250 200C300 200 310 120 350 120S400 190 440 190S480 150 510 150S560 200 620 200",
    haze,
    4.0,
  )
  line(
    pen,
    "M310 155v60M330 128v80M350 120v90M370 127v80M390 152v60M490 157v50M510 150v60",
    haze,
    2.0,
  )
  shape(pen, "M640 215v-25q40-8 60-36q20 28 60 36v25z", haze)
}

fn draw_ferris_wheel(pen: Pen, time: F64) {
  hub = Point(965.0, 112.0)
  line(pen, "M925 215L965 112L1005 215", haze, 5.0)
  ring(pen, hub, 80.0, 80.0, haze, 3.0)
  ring(pen, hub, 52.0, 52.0, haze, 1.5)
  for i in 0..12 {
    angle = F64(i) * tau / 12.0 + (time * 0.25).sin() * 0.06
    tip = hub.plus(angle.cos() * 80.0, angle.sin() * 80.0)
    line(pen, "M{hub.x} {hub.y}L{tip.x} {tip.y}", haze, 1.5)
    if i != 7 {
      box(pen, tip.x - 8.0, tip.y + 1.0, 16.0, 13.0, haze, corner: 5.0)
    }
  }
}

fn draw_hedge(pen: Pen) {
  for i in 0..31 {
    color = if i % 2 == 0 { "#6f9784" } else { "#5c8877" }
    oval(pen, F64(i) * 40.0, 214.0, 34.0, 14.0 + scatter(i) * 18.0, color)
  }
}

fn draw_bunting(pen: Pen, from: Point, to: Point, time: F64) {
  middle = from.blend(to, 0.5)
  line(pen, "M{from.x} {from.y}Q{middle.x} {middle.y + 50.0} {to.x} {to.y}", "#6b5a58", 1.2)
  for i in 1..14 {
    along = F64(i) / 14.0
    at = from.blend(to, along).plus(0.0, 100.0 * along * (1.0 - along))
    flutter = (time * 2.5 + F64(i)).sin() * 0.16
    if i % 6 != 4 {
      placed(pen, at, flutter, () => shape(pen, "M-7 0h14l-7 17z", flag_colors[i % 4]))
    }
  }
}

fn draw_sign(pen: Pen, time: F64, progress: Progress) {
  line(pen, "M575 130v85M825 130v85", "#6d4c3d", 8.0)
  placed(pen, Point(700.0, 102.0), -0.02, () => {
    box(pen, -176.0, -39.0, 352.0, 78.0, "#c8493f", corner: 26.0)
    box(pen, -163.0, -26.0, 326.0, 52.0, "#17606e", corner: 16.0)
    for i in 0..32 {
      is_lit = scatter(i) > 0.6 and (time * 1.5 + F64(i * i)).sin() > -0.6
      y = if i < 16 { -32.5 } else { 32.5 }
      dot(pen, F64(i % 16) * 20.0 - 150.0, y, 3.2, if is_lit { "#fff0a0" } else { "#8f352f" })
    }

    lit = progress.letters()
    for i, letter in ["S", "P", "L", "A", "S", "H", "D", "O", "W"] {
      x = F64(i) * 29.0 - 136.0 + if i == 8 { 5.0 } else { 0.0 }
      draw_letter(pen, letter, x, 2.0, is_lit: i < lit)
    }

    swing = 0.5 + (time * 1.3).sin() * 0.1
    placed(pen, Point(140.0, 0.0), swing, () => draw_letter(pen, "N", 4.0, 14.0, is_lit: lit > 9))
  })
}

fn draw_letter(pen: Pen, letter: Str, x: F64, y: F64, is_lit: Bool) {
  if is_lit { oval(pen, x, y - 1.0, 16.0, 21.0, "#ffd95a40") }
  write(pen, letter, x, y, 34.0, if is_lit { "#fff0a0" } else { "#08262e" })
}

fn draw_board(pen: Pen, progress: Progress) {
  line(pen, "M668 141v14M738 140v22", "#5a4a44", 1.5)
  if progress.won_in is not none {
    box(pen, 602.0, 150.0, 200.0, 36.0, "#23705a", corner: 5.0)
    return write(pen, "SANCTUARY", 702.0, 169.0, 27.0, cream)
  }

  placed(pen, Point(702.0, 169.0), 0.1, () => {
    box(pen, -52.0, -13.0, 104.0, 26.0, cream, corner: 3.0)
    write(pen, "CLOSED", 0.0, 1.0, 18.0, "#c8493f")
  })
}

fn draw_wall(pen: Pen) {
  box(pen, 0.0, 212.0, width, back_wall - 211.0, "#a9d3cf")
  for i in 0..60 {
    if scatter(i) > 0.45 {
      box(pen, F64(i) * 20.0, 218.0 + F64(i % 2) * 11.0, 19.0, 10.0, "#83bbbb")
    }
  }

  box(pen, 0.0, 208.0, width, 8.0, "#efe2c8")
}

// The flume runs down into the pool, so it's drawn after the water.
pub fn draw_flume(pen: Pen, time: F64) {
  for i, top in [70, 70, 72, 95, 148, 205] {
    x = 25 + i * 58
    if i < 5 { draw_braces(pen, x, max(top, 40 * i)) }
    line(pen, "M{x} {top}V252", "#7a5443", 8.0)
    ring(pen, Point(F64(x), 255.0), 11.0, 3.0, "#ffffff70", 1.5)
  }

  draw_log(pen)
  chute = "M-10 68H130C260 68 280 258 430 258"
  line(pen, chute, "#8f352f", 30.0)
  placed(pen, Point(2.0, -5.0), 0.0, () => line(pen, chute, "#d9604c", 20.0))
  placed(pen, Point(6.0, -12.0), 0.0, () => {
    line(pen, chute, "#8fdde0", 7.0)
    pen.line_dash_offset = -time * 50.0
    paint.dashes(pen, chute, "#ffffffc0", 3.0)
  })

  for i in 0..8 {
    dot(
      pen,
      385.0 + F64(i) * 10.0,
      270.0 - F64(i * i) * 0.3,
      8.0 + (time * 4.0 + F64(i * 2)).sin() * 2.5,
      "#e9fbf8",
    )
  }
}

fn draw_braces(pen: Pen, x: Int, top: Int) {
  for y in [85, 140, 195] {
    if y > top { line(pen, "M{x} {y}h58l-58 55m0-55l58 55", "#96705a", 3.0) }
  }
}

// The ride's last boat is still waiting at the top of the drop.
fn draw_log(pen: Pen) {
  placed(pen, Point(118.0, 41.0), 0.05, () => {
    shape(pen, "M-52-14h20q4 9 12 9h36q8 0 12-9h24v28h-104z", "#7a4e33")
    line(pen, "M-42 3h30M0 6h34", "#5b3823", 2.0)
    oval(pen, 52.0, 0.0, 7.0, 14.0, "#e2b983")
    ring(pen, Point(52.0, 0.0), 3.0, 7.0, "#b58652", 1.5)
  })

  line(pen, "M215 52V105", "#6d4c3d", 4.0)
}
