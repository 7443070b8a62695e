// Paints the state of play, from the back to the front.
import browser

import ./game
import ./paint/crow
import ./paint/glass
import ./paint/pebble
import ./paint/pen { Pen }
import ./paint/scenery
import ./scene/camera { Frame }
import ./scene/layout { Layout }
import ./scene/posture

pub fn paint(pen: Pen, layout: Layout, view: Frame, clock: F64) {
  pen.line_cap = :round
  pen.line_join = :round
  scenery.paint(pen, view, game.hour, clock)
  for position, stone in game.puzzle.pile {
    pebble.paint_on_ground(pen, stone, layout.places[position], game.choice.has(position))
  }

  (jug, marks) = (game.puzzle.jug, game.puzzle.marks)
  glass.paint_back(pen, jug, jug.level_of(marks.water))
  glass.paint_beak_line(pen, jug, jug.level_of(marks.beak))
  crow.paint(pen, posture.perch(jug), posture.reaching(jug, jug.level_of(marks.beak)), clock)
  glass.paint_front(pen, jug, jug.level_of(marks.water))
}
