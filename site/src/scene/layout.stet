// Where the pile lies on the ground: beside the jug on a wide screen, and in front on a tall one.
import math { tau }

import ../rules/geometry { Point, Pose }
import ../rules/stone { Stone }
import ./camera { Frame }

const gap = 6.0
const pile_stretch = 2.3

// This has room for the widest jug, and for the crow on top of the tallest.
const jug_frame = Frame { left: -250.0, right: 230.0, bottom: -55.0, top: 515.0 }

pub data Layout { places: List<Pose>, frame: Frame, cylinder_distance: F64, is_tall: Bool }

pub fn Layout.new(pile: [Stone], is_tall: Bool) -> Layout {
  heap = gather(pile)
  bounds = bounds_of(pile, heap)
  shift = if is_tall {
    Point(-(bounds.left + bounds.right) / 2.0, -14.0 - bounds.top)
  } else {
    Point(195.0 - bounds.left, min(85.0, 235.0 - bounds.top))
  }

  places = heap.map(pose => Pose { ..pose, center: pose.center + shift })
  Layout {
    places,
    frame: frame_around(pile, places, jug_frame),
    cylinder_distance: if is_tall { 275.0 } else { 420.0 },
    is_tall,
  }
}

// The layout once the cylinder is in view. All that's left of the pile is the stones that didn't
// fit, which lie clear of the cylinder, the puddle and their words.
pub fn Layout.explaining(self, left_out: [Stone]) -> Layout {
  // On a narrow screen the crow's tail gives way, so that the numbers can be read.
  least = Frame { ..jug_frame, left: -0.65 * @cylinder_distance, right: @cylinder_distance + 200.0 }
  if left_out.is_empty() { return Layout { ..self, places: [], frame: least } }

  heap = gather(left_out)
  bounds = bounds_of(left_out, heap)
  shift = if @is_tall {
    Point((@cylinder_distance - bounds.left - bounds.right) / 2.0, -90.0 - bounds.top)
  } else {
    Point(@cylinder_distance + 120.0 - bounds.left, -10.0 - bounds.bottom)
  }

  places = heap.map(pose => Pose { ..pose, center: pose.center + shift })
  Layout { ..self, places, frame: frame_around(left_out, places, least) }
}

// Puts each stone as near to the origin as it will go.
fn gather(pile: [Stone]) -> List<Pose> {
  var centers = List<Point>()
  for stone in pile {
    var step = 0
    while not is_free(pile, centers, spiral(step), stone.radius) { step += 1 }
    centers.push(spiral(step))
  }

  centers.map(center => Pose { center, angle: 0.45 * center.x.sin() })
}

fn is_free(pile: [Stone], centers: [Point], place: Point, radius: F64) -> Bool {
  for i, center in centers {
    if (place - center).length() < radius + pile[i].radius + gap { return false }
  }

  true
}

// A wide spiral with squarish corners, which suits the shape of a screen.
fn spiral(step: Int) -> Point {
  direction = Point.toward(F64(step) * tau * 0.382)
  reach = F64(step) * 0.04 / (direction.x.powi(4) + direction.y.powi(4)).sqrt().sqrt()
  Point(direction.x * pile_stretch, direction.y) * reach
}

pub fn bounds_of(pile: [Stone], places: [Pose]) -> Frame {
  require places.size > 0

  Point { x, y } = places[0].center
  frame_around(pile, places, Frame { left: x, right: x, bottom: y, top: y })
}

fn frame_around(pile: [Stone], places: [Pose], least: Frame) -> Frame {
  var frame = least
  for i, place in places {
    (center, reach) = (place.center, pile[i].radius + 18.0)
    frame = Frame {
      left: min(frame.left, center.x - reach),
      right: max(frame.right, center.x + reach),
      bottom: min(frame.bottom, center.y - reach),
      top: max(frame.top, center.y + reach),
    }
  }

  frame
}
