// Paints one frame, from the back of the picture to the front.
import browser
import ../rules/cast { Bird }
import ./layout
import ./nest_art
import ./paint { Pen }
import ./park
import ./pebble_art
import ./frame { Frame }
import ./penguin_art
import ./sea_lion_art
import ./water

pub fn draw(pen: Pen, frame: Frame) {
  pen.line_cap = :round
  pen.line_join = :round
  park.draw(pen, frame.time, frame.progress)
  water.draw_shore(pen)
  water.draw_water(pen, frame.colony, frame.time)
  park.draw_flume(pen, frame.time)
  water.draw_machine(pen, frame.colony, frame.turns)
  sea_lion_art.draw(pen, frame)
  for penguin in frame.colony.penguins { penguin_art.draw_sight(pen, penguin) }
  draw_figures(pen, frame)
  for bird in Bird.all { penguin_art.draw_mood(pen, frame, bird) }
}

fn draw_figures(pen: Pen, frame: Frame) {
  for figure in layout.figures(frame.colony, frame.paused_at) {
    match figure {
      :mound(home) => nest_art.draw_mound(pen, frame, home)
      :young(home) => nest_art.draw_young(pen, frame, home)
      :flood(home) => {
        nest_art.draw_flood(pen, frame, home)
        nest_art.draw_splash(pen, frame, home)
      }
      :penguin(bird) => penguin_art.draw(pen, frame, bird)
      :pebble(id, spot) => pebble_art.draw(pen, frame, id, spot)
    }
  }
}
