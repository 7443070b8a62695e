// How the crow stands. It perches on the left of the rim and faces right.
import ../rules/geometry { Point }
import ../rules/jug { Jug }

// How far the tip of the beak is from the middle of the head.
pub const beak_reach = 68.0

pub data Posture {
  tilt: F64,
  head: Point,  // This is measured from the feet.
  gaze: F64,    // This is the direction of the beak.
  gape: F64 = 0.0,
  wing: F64 = 0.0,
}

pub fn perch(jug: Jug) -> Point { Point(-jug.mouth_radius() - 3.0, jug.height + 3.0) }

// Leaning into the jug, with the tip of the beak at just this height.
pub fn reaching(jug: Jug, height: F64) -> Posture {
  gaze = -1.42
  tip = Point(56.0, height - perch(jug).y)
  head = tip - Point.toward(gaze) * beak_reach
  Posture { tilt: -0.48 + head.y / 130.0, head, gaze }
}
