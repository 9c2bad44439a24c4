// Pebbles, at rest and in the air.
import browser
import ../rules/pebbles { PebbleId, pebble_count }
import ../rules/shore { Point }
import ../stones
import ./frame { Frame, arc, keepers_hand }
import ./layout
import ./paint { Pen, dot, gold, oval, placed, scatter, shape }

pub fn draw_resting(pen: Pen, frame: Frame, id: PebbleId, at: Point) {
  if frame.flight(frame.colony.pebbles.all[id].latest().since) is none { draw(pen, frame, id, at) }
}

pub fn draw_flying(pen: Pen, frame: Frame) {
  for id in 0..pebble_count {
    pebble = frame.colony.pebbles.all[id]
    along = frame.flight(pebble.latest().since) else continue
    to = layout.pebble_spot(frame.colony, id) else continue
    from = match pebble.history[pebble.history.size - 2].place {
      :pool => to.plus(0.0, -40.0)
      :bucket => keepers_hand
      :shore(spot) => spot
      :beak(bird) => layout.beak(frame.colony, bird)
      :nest(home) => layout.nest_top(frame.colony, home)
    }

    draw(pen, frame, id, arc(from, to, along))
  }
}

fn draw(pen: Pen, frame: Frame, id: PebbleId, at: Point) {
  is_prized = id == frame.colony.prized
  (across, down) = (11.5 + scatter(id) * 2.0, 8.0 + scatter(id + 200) * 1.5)
  edge = if is_prized { 3.0 } else { 1.0 }
  if is_prized { dot(pen, at.x, at.y, 22.0, "#ffe68a70") }
  placed(pen, at, scatter(id + 400) * 0.7 - 0.35, () => {
    oval(pen, 0.0, 0.5, across + edge, down + edge, if is_prized { gold } else { "#2a222870" })
    oval(pen, 0.0, 0.0, across, down, stones.kind(id).color)
    oval(pen, -3.0, -4.2, across * 0.45, 2.2, "#ffffff55")
  })

  if is_prized {
    placed(
      pen,
      at.plus(12.0, -11.0),
      frame.time,
      () => shape(pen, "M0-10Q1-1 10 0Q1 1 0 10Q-1 1-10 0Q-1-1 0-10", "#fff"),
    )
  }
}
