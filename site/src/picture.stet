// Paints the state of play, from the back to the front.
import browser

import ./game
import ./paint/crow
import ./paint/cylinder
import ./paint/glass
import ./paint/pebble
import ./paint/pen { Pen, faded }
import ./paint/scenery
import ./paint/splashes
import ./scene/attempt { Attempt, ease, lob_seconds }
import ./scene/camera { Frame }
import ./scene/layout { Layout }
import ./scene/posture

pub fn paint(
  pen: Pen,
  layout: Layout,
  explanation: Layout,
  view: Frame,
  lettering: F64,
  clock: F64,
) {
  pen.line_cap = :round
  pen.line_join = :round
  scenery.paint(pen, view, game.hour, clock)
  match game.attempt {
    none => paint_puzzle(pen, layout, clock)
    some(shown) => {
      paint_attempt(pen, layout, explanation, shown, lettering, game.seconds, clock)
      (drunk, seconds) = (shown.drunk_at(game.seconds), game.seconds - shown.explained_from())
      cylinder.paint(pen, shown.drop, drunk, explanation, lettering, seconds)
    }
  }
}

fn paint_puzzle(pen: Pen, layout: Layout, clock: F64) {
  (jug, marks) = (game.puzzle.jug, game.puzzle.marks)
  (level, beak) = (jug.level_of(marks.water), jug.level_of(marks.beak))
  paint_pile(pen, layout, [])
  glass.paint_back(pen, jug, level, beak)
  glass.paint_front(pen, jug, level, beak)
  crow.paint(pen, posture.perch(jug), posture.reaching(jug, beak), clock)
}

fn paint_attempt(
  pen: Pen,
  layout: Layout,
  explanation: Layout,
  shown: Attempt,
  lettering: F64,
  seconds: F64,
  clock: F64,
) {
  (jug, stones) = (shown.drop.jug, shown.drop.stones)
  (water, beak) = (shown.water_at(seconds), jug.level_of(shown.drop.marks.beak))
  poses = shown.poses_at(seconds, layout.places)
  inside = shown.drop.film.poses_at(seconds - lob_seconds).size

  flow = 1.0 - ease(seconds, shown.settled_at(), 1.0)
  splashes.paint_spill(pen, jug, water.spilled, flow, seconds)
  gone = shown.positions[..poses.size] + shown.left_behind
  faded(pen, 1.0 - shown.room_made(seconds), () => paint_pile(pen, layout, gone))
  for i, pose in shown.poses_left_behind(seconds, layout.places, explanation.places) {
    pebble.paint_on_ground(pen, shown.drop.left_out[i], pose, true)
  }

  glass.paint_back(pen, jug, water.level, beak)
  for turn in 0..inside { pebble.paint(pen, stones[turn], poses[turn]) }
  for splash in shown.drop.film.splashes {
    splashes.paint_splash(pen, jug, water.level, splash, seconds - lob_seconds)
  }

  faded(pen, shown.ring_at(seconds), () => {
    glass.paint_ring(pen, jug, shown.drop.final_water().level, lettering)
  })

  glass.paint_front(pen, jug, water.level, beak)
  crow.paint(pen, posture.perch(jug), posture.during(shown, seconds), clock)
  for turn in inside..poses.size { pebble.paint(pen, stones[turn], poses[turn]) }
}

fn paint_pile(pen: Pen, layout: Layout, gone: [Int]) {
  for position, stone in game.puzzle.pile {
    if gone.has(position) { continue }
    pebble.paint_on_ground(pen, stone, layout.places[position], game.choice.has(position))
  }
}
