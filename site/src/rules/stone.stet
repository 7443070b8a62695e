// FROZEN, since it shapes a link's stones (sieve.stet).
//
// A stone has a whole volume, and an outline that is made to enclose just that much.
import math { pi, tau }
import random { Rng }

import ./geometry { Point, Pose, area, mix, part_below, unit_area }

const corner_count = 40

pub type Rock = slate | sandstone | granite | jasper | quartz | greenstone

// How a stone differs from a circle. It's convex as long as 3 * oval + 8 * lobed is less than 1.
data Shape { oval: F64, lobed: F64, lobe_angle: F64 }

// The point of the shape that lies farthest in this direction.
fn Shape.farthest(self, angle: F64) -> Point {
  twice = Point.toward(2.0 * angle)
  thrice = Point.toward(3.0 * angle + @lobe_angle)
  reach = 1.0 + @oval * twice.x + @lobed * thrice.x
  sideways = -2.0 * @oval * twice.y - 3.0 * @lobed * thrice.y
  Point(reach, sideways).turned_by(Point.toward(angle))
}

// Only `Stone.new` can make a stone, and nothing can change one. So the outline that is drawn, that
// collides and that displaces water is always the one that was measured against the volume.
pub type Stone {
  pub readonly volume: Size,
  pub readonly rock: Rock,
  pub readonly outline: List<Point>,
  pub readonly radius: F64,  // No part of the outline is farther than this from the center.
  shape: Shape,
  scale: F64,
}

pub fn Stone.new(volume: Size, edit rng: Rng) -> Stone {
  claim result.volume == volume

  shape = Shape {
    oval: mix(0.05, 0.17, rng.float()),
    lobed: mix(0.02, 0.055, rng.float()),
    lobe_angle: tau * rng.float(),
  }

  pattern = List.filled_by(corner_count, i => shape.farthest(tau * F64(i) / F64(corner_count)))
  scale = (F64(volume) * unit_area / area(pattern)).sqrt()
  outline = pattern.map(corner => corner * scale)

  var radius = 0.0
  for corner in outline { radius = max(radius, corner.length()) }
  Stone { volume, rock: Rock.all[rng.below(Rock.all.size)], outline, radius, shape, scale }
}

pub fn Stone.outline_at(self, pose: Pose) -> List<Point> {
  turn = Point.toward(pose.angle)
  @outline.map(corner => pose.center + corner.turned_by(turn))
}

// The point of the stone that lies farthest in this direction.
pub fn Stone.farthest(self, pose: Pose, angle: F64) -> Point {
  pose.center + @shape.farthest(angle - pose.angle).turned_by(Point.toward(pose.angle)) * @scale
}

pub fn Stone.nearest(self, pose: Pose, angle: F64) -> Point { @farthest(pose, angle + pi) }

pub type Side = below | across | above

// This goes by the circle around the stone, so one that only comes near a height is `:across` too.
pub fn Stone.side_of(self, pose: Pose, height: F64) -> Side {
  if pose.center.y + @radius <= height { return :below }
  if pose.center.y - @radius >= height { :above } else { :across }
}

pub fn Stone.volume_below(self, pose: Pose, height: F64) -> F64 {
  match @side_of(pose, height) {
    :below => F64(@volume)
    :across => area(part_below(@outline_at(pose), height)) / unit_area
    :above => 0.0
  }
}
