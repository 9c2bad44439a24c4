// The sea lion that lounges on the pool's wall, with a flipper on the machine's wheel.
import browser
import math { pi }
import ../rules/shore { Point }
import ./frame { Frame }
import ./paint { Pen, dot, ink, line, oval, placed, shape }

const coat = "#7a5238"
const dark = "#553623"

pub fn draw(pen: Pen, frame: Frame) {
  heave = (frame.turns * pi).sin().abs()
  placed(pen, Point(895.0, 210.0), 0.0, () => {
    wag = (frame.time * 1.6).sin() * 0.15
    placed(pen, Point(-46.0, -7.0), wag, () => shape(pen, "M4 5L-16-2l5-6l-3-13L6-5z", dark))
    shape(
      pen,
      "M-50-6C-36-30-8-28 4-40C8-48 6-58 12-64L32-56C32-42 42-28 36-10Q33 2 18 2H-38z",
      coat,
    )
    shape(pen, "M24-48C28-36 36-24 31-11Q28-2 14-1H-14C6-8 22-22 24-48z", "#b08a64")
    shape(pen, "M0-16q2 18-9 30q17-1 21-26z", dark)
    placed(pen, Point(20.0, -60.0), -0.15 - heave * 0.4, () => draw_head(pen))
    placed(
      pen,
      Point(26.0, -31.0),
      -heave * 0.8,
      () => shape(pen, "M0-6Q20-8 38 4Q16 9 0 6z", dark),
    )
  })
}

fn draw_head(pen: Pen) {
  oval(pen, 0.0, 0.0, 14.0, 12.0, coat)
  oval(pen, 13.0, 3.0, 11.0, 7.0, "#b08a64")
  oval(pen, 22.0, 0.0, 3.5, 2.8, ink)
  dot(pen, 4.0, -3.0, 2.4, ink)
  line(pen, "M-8-1l-3 4", dark, 3.0)
  line(pen, "M15 4l-9 8m11-7l-4 10m7-10l2 9", "#fff3d6", 1.0)
}
