// FROZEN, since jugs and stones are made and measured with it (sieve.stet).
//
// The world is flat, so a volume is drawn as an area. Its origin is the middle of the jug's floor,
// and y points up.

// The area that shows one unit of volume, whether of stone, of water or of room in a jug.
pub const unit_area = 256.0

pub data Point { x: F64 = 0.0, y: F64 = 0.0 }
pub Point is vector

pub fn Point.new(x: F64, y: F64) -> Point { Point { x, y } }

// The point at distance 1 from the origin, in this direction.
pub fn Point.toward(angle: F64) -> Point { Point(angle.cos(), angle.sin()) }

pub fn Point.length(self) -> F64 { @dot(self).sqrt() }
pub fn Point.angle(self) -> F64 { @y.atan2(@x) }
pub fn Point.dot(self, other: Point) -> F64 { @x * other.x + @y * other.y }
pub fn Point.cross(self, other: Point) -> F64 { @x * other.y - @y * other.x }

// Turns about the origin by the angle of `turn`, whose length is 1.
pub fn Point.turned_by(self, turn: Point) -> Point {
  Point(@x * turn.x - @y * turn.y, @x * turn.y + @y * turn.x)
}

pub fn Point.moved_toward(self, other: Point, share: F64) -> Point { self + (other - self) * share }

// Where something is, and how far it has turned.
pub data Pose { center: Point = Point {}, angle: F64 = 0.0 }

pub fn Pose.toward(self, other: Pose, share: F64) -> Pose {
  Pose { center: @center.moved_toward(other.center, share), angle: mix(@angle, other.angle, share) }
}

pub fn mix(from: F64, to: F64, share: F64) -> F64 { from + (to - from) * share }

// The area of a polygon whose corners run counterclockwise.
pub fn area(corners: [Point]) -> F64 {
  var twice = 0.0
  for i, corner in corners { twice += corner.cross(corners[(i + 1) % corners.size]) }
  twice / 2.0
}

// The part of a polygon that is no higher than `height`.
pub fn part_below(corners: [Point], height: F64) -> List<Point> {
  var part = List<Point>()
  for i, corner in corners {
    next = corners[(i + 1) % corners.size]
    if corner.y <= height { part.push(corner) }
    if (corner.y <= height) != (next.y <= height) {
      part.push(corner.moved_toward(next, (height - corner.y) / (next.y - corner.y)))
    }
  }

  part
}

// The height, from 0 to `top`, below which there is `wanted` of something that grows with height.
pub fn height_holding(wanted: F64, top: F64, amount_below: fn(F64) -> F64) -> F64 {
  var low = 0.0, high = top
  for _ in 0..24 {
    middle = (low + high) / 2.0
    if amount_below(middle) < wanted { low = middle } else { high = middle }
  }

  high
}
