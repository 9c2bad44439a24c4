// Pebbles, each with a size and a slant of its own.
import browser
import ../rules/colony { Colony }
import ../rules/pebbles { PebbleId }
import ../rules/shore { Point }
import ../stones
import ./frame { Frame }
import ./paint { Pen, dot, gold, is_in_oval, oval, placed, scatter, seen_from, shape }

fn radii(id: PebbleId) -> (F64, F64) { (11.5 + scatter(id) * 2.0, 8.0 + scatter(id + 200) * 1.5) }

fn slant(id: PebbleId) -> F64 { scatter(id + 400) * 0.7 - 0.35 }

fn edge_width(colony: Colony, id: PebbleId) -> F64 {
  if id == colony.prized { 3.0 } else { 1.0 }
}

// Whether a pebble that's drawn at `spot` covers a place. Its edge counts, but not the prize's
// glow.
pub fn covers(colony: Colony, id: PebbleId, spot: Point, place: Point) -> Bool {
  (across, down) = radii(id)
  edge = edge_width(colony, id)
  is_in_oval(seen_from(spot, slant(id), place), 0.0, 0.5, across + edge, down + edge)
}

pub fn draw(pen: Pen, frame: Frame, id: PebbleId, at: Point) {
  is_prized = id == frame.colony.prized
  (across, down) = radii(id)
  edge = edge_width(frame.colony, id)
  if is_prized { dot(pen, at.x, at.y, 22.0, "#ffe68a70") }
  placed(pen, at, slant(id), () => {
    oval(pen, 0.0, 0.5, across + edge, down + edge, if is_prized { gold } else { "#2a222870" })
    oval(pen, 0.0, 0.0, across, down, stones.kind(id).color)
    oval(pen, -3.0, -4.2, across * 0.45, 2.2, "#ffffff55")
  })

  if is_prized {
    placed(
      pen,
      at.plus(12.0, -11.0),
      frame.time,
      () => shape(pen, "M0-10Q1-1 10 0Q1 1 0 10Q-1 1-10 0Q-1-1 0-10", "#fff"),
    )
  }
}
