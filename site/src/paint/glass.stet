// A jug and its water. The back is painted before any stones, and the front after them.
import browser

import ../rules/geometry { Point }
import ../rules/jug { Jug, mirrored }
import ./pen { Pen, apart, fill_oval, fill_shape, red_ink, stroke_line, trace_shape }

const thickness = 6.0

// The band between beak and brim is darker than any sky, and isn't the color of water or of a rock.
const band_color = "#2a9440dd"

pub fn paint_back(pen: Pen, jug: Jug, level: F64, beak: F64) {
  fill_oval(pen, Point(8.0, -thickness), jug.radius_at(0.0) + 34.0, 11.0, "#5a351826")
  fill_shape(pen, jug.outline(), "#f2fcffa6")
  fill_shape(pen, mirrored(jug.wall(beak, jug.height)), band_color)

  depths = pen.create_linear_gradient(0, 0, 0, jug.height)
  depths.add_color_stop(0, "#2f93c9")
  depths.add_color_stop(1, "#7fd6ee")
  trace_shape(pen, mirrored(jug.wall(0.0, level)))
  pen.fill_style = depths
  pen.fill()
}

pub fn paint_front(pen: Pen, jug: Jug, level: F64, beak: F64) {
  fill_shape(pen, mirrored(jug.wall(0.0, level)), "#3aa6dc38")
  stroke_line(pen, across(jug, level), "#e9fbff", 2.5)
  paint_gleams(pen, jug)
  paint_beak_line(pen, across(jug, beak))

  // The wall lies wholly outside the jug's outline, so that it hides none of the room inside.
  paint_wall(pen, outside(jug, thickness / 2.0))
}

pub fn paint_wall(pen: Pen, right: [Point]) {
  side = [Point(right[0].x - thickness / 2.0, -thickness / 2.0)] + right
  wall = side.reversed() + side.map(corner => Point(-corner.x, corner.y))
  stroke_line(pen, wall, "#3f7482", thickness)
  stroke_line(pen, wall, "#d3f0f0", thickness - 3.0)
}

// The line that runs this far outside the right-hand wall, from the bottom up.
pub fn outside(jug: Jug, distance: F64) -> List<Point> {
  jug.wall(0.0, jug.height).map(corner => {
    outward = Point(2.0, jug.radius_at(corner.y - 1.0) - jug.radius_at(corner.y + 1.0))
    corner + outward * (distance / outward.length())
  })
}

fn paint_gleams(pen: Pen, jug: Jug) {
  for (from, to) in [(0.08, 0.52), (0.57, 0.6), (0.66, 0.84)] {
    wall = jug.wall(from * jug.height, to * jug.height)
    stroke_line(pen, wall.map(corner => Point(8.0 - corner.x * 0.94, corner.y)), "#ffffff70", 5.0)
  }
}

// The ring goes round the outside of the glass, so it shows even at the brim or the dashed line.
// `boldness` thickens it for a small screen.
pub fn paint_ring(pen: Pen, jug: Jug, level: F64, boldness: F64) {
  ends = mirrored([Point(jug.radius_at(level) + thickness + 7.0 * boldness, level)])
  stroke_line(pen, ends, "#14527aaa", 5.5 * boldness)
  stroke_line(pen, ends, "#e9fbffcc", 2.5 * boldness)
}

pub fn paint_beak_line(pen: Pen, ends: [Point]) {
  apart(pen, () => {
    pen.set_line_dash([6.0, 6.0])
    stroke_line(pen, ends, red_ink, 2.0)
  })
}

pub fn across(jug: Jug, height: F64) -> List<Point> {
  mirrored([Point(jug.radius_at(height), height)])
}
