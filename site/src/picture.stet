// Paints the state of play, from the back to the front.
import browser

import ./game
import ./paint/glass
import ./paint/pen { Pen }
import ./paint/scenery
import ./scene/camera { Frame }

pub fn paint(pen: Pen, view: Frame, clock: F64) {
  pen.line_cap = :round
  pen.line_join = :round
  scenery.paint(pen, view, game.hour, clock)

  (jug, marks) = (game.puzzle.jug, game.puzzle.marks)
  glass.paint_back(pen, jug, jug.level_of(marks.water))
  glass.paint_beak_line(pen, jug, jug.level_of(marks.beak))
  glass.paint_front(pen, jug, jug.level_of(marks.water))
}
