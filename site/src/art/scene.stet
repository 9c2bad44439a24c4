// Paints one frame, from the back of the picture to the front.
import browser
import ../rules/colony { Colony }
import ./paint { Pen }
import ./park
import ./water

pub fn draw(pen: Pen, colony: Colony, time: F64) {
  pen.line_cap = :round
  pen.line_join = :round
  park.draw(pen, time)
  water.draw_shore(pen)
  water.draw_water(pen, colony, time)
  park.draw_flume(pen, time)
  water.draw_machine(pen, colony)
}
