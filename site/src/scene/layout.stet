// Where the pile lies on the ground: beside the jug on a wide screen, and in front on a tall one.
import math { tau }

import ../rules/geometry { Point, Pose }
import ../rules/stone { Stone }
import ./camera { Frame }

const gap = 6.0
const pile_stretch = 2.3

// This has room for the widest jug, and for the crow on top of the tallest.
const jug_frame = Frame { left: -250.0, right: 230.0, bottom: -55.0, top: 515.0 }

pub data Layout { places: List<Pose>, frame: Frame, cylinder_distance: F64 }

pub fn Layout.new(pile: [Stone], is_tall: Bool) -> Layout {
  centers = gather(pile)
  bounds = frame_around(pile, centers, Frame { left: 0.0, right: 0.0, bottom: 0.0, top: 0.0 })
  shift = if is_tall {
    Point(-(bounds.left + bounds.right) / 2.0, -14.0 - bounds.top)
  } else {
    Point(195.0 - bounds.left, min(85.0, 235.0 - bounds.top))
  }

  shifted = centers.map(center => center + shift)
  Layout {
    places: shifted.map(center => Pose { center, angle: 0.45 * (center.x - shift.x).sin() }),
    frame: frame_around(pile, shifted, jug_frame),
    cylinder_distance: if is_tall { 275.0 } else { 420.0 },
  }
}

// On a narrow screen the crow's tail gives way, so that the numbers can be read.
pub fn Layout.explanation_frame(self) -> Frame {
  Frame { ..jug_frame, left: -0.65 * @cylinder_distance, right: @cylinder_distance + 200.0 }
}

// Puts each stone as near to the origin as it will go.
fn gather(pile: [Stone]) -> List<Point> {
  var centers = List<Point>()
  for stone in pile {
    var step = 0
    while not is_free(pile, centers, spiral(step), stone.radius) { step += 1 }
    centers.push(spiral(step))
  }

  centers
}

fn is_free(pile: [Stone], centers: [Point], place: Point, radius: F64) -> Bool {
  for i, center in centers {
    if (place - center).length() < radius + pile[i].radius + gap { return false }
  }

  true
}

// A wide spiral with squarish corners, which suits the shape of a screen.
fn spiral(step: Int) -> Point {
  direction = Point.toward(F64(step) * tau * 0.382)
  reach = F64(step) * 0.04 / (direction.x.powi(4) + direction.y.powi(4)).sqrt().sqrt()
  Point(direction.x * pile_stretch, direction.y) * reach
}

fn frame_around(pile: [Stone], centers: [Point], least: Frame) -> Frame {
  var frame = least
  for i, center in centers {
    reach = pile[i].radius + 18.0
    frame = Frame {
      left: min(frame.left, center.x - reach),
      right: max(frame.right, center.x + reach),
      bottom: min(frame.bottom, center.y - reach),
      top: max(frame.top, center.y + reach),
    }
  }

  frame
}
