// FROZEN, since it shapes a link's jugs (sieve.stet).
//
// Makes jugs that flare, pinch and bulge.
import random { Rng }

import ./geometry { mix }
import ./jug { Jug }

// No jug is narrower than this anywhere, so that the largest stone passes through.
pub const least_radius = 50.0

pub table Style | title: Str {
  pot           | "The Round Pot"
  decanter      | "The Decanter"
  trumpet       | "The Trumpet"
  amphora       | "The Amphora"
  hourglass     | "The Hourglass"
  lantern       | "The Lantern"
  gourd         | "The Gourd"
  toadstool     | "The Toadstool"
  beads         | "The Three Beads"
  thistle       | "The Thistle"
}

// The radius at evenly spaced heights, from the floor to the brim.
table pattern(style: Style) -> List<Int> {
  :pot       => [66, 106, 116, 104, 66, 50, 50, 54]
  :decanter  => [118, 126, 104, 74, 54, 50, 50, 58]
  :trumpet   => [84, 104, 84, 52, 50, 58, 76, 100]
  :amphora   => [50, 56, 72, 94, 114, 112, 56, 56]
  :hourglass => [112, 106, 72, 50, 66, 104, 104, 56, 54]
  :lantern   => [78, 54, 54, 92, 138, 100, 54, 50, 58]
  :gourd     => [72, 116, 112, 62, 52, 90, 92, 52, 54]
  :toadstool => [90, 76, 54, 50, 54, 124, 122, 74, 50, 54]
  :beads     => [68, 104, 90, 50, 80, 100, 62, 54, 88, 80, 50, 56]
  :thistle   => [96, 76, 50, 78, 124, 108, 54, 50, 64, 76]
}

pub fn blow(style: Style, edit rng: Rng) -> Jug {
  var knots = List<F64>()
  for radius in pattern(style) {
    knots.push(mix(least_radius, F64(radius), mix(0.75, 1.2, rng.float())))
  }

  // Bending the heights moves the bulges up or down.
  bend = mix(-0.22, 0.22, rng.float())
  rows = rng.between(80, 88)
  Jug(List.filled_by(rows + 1, row => {
    share = F64(row) / F64(rows)
    max(least_radius, curve_through(knots, share + bend * share * (1.0 - share)))
  }))
}

// A smooth curve that follows the knots as `share` goes from 0 to 1. It's the Mitchell-Netravali
// spline, which rounds off corners and hardly overshoots.
fn curve_through(knots: [F64], share: F64) -> F64 {
  position = share * F64(knots.size - 1)
  var sum = 0.0
  for i in -1..=knots.size {
    sum += knots[i.clamp(0, knots.size - 1)] * knot_weight((position - F64(i)).abs())
  }

  sum
}

fn knot_weight(distance: F64) -> F64 {
  (square, cube) = (distance.powi(2), distance.powi(3))
  if distance < 1.0 { return (21.0 * cube - 36.0 * square + 16.0) / 18.0 }
  if distance < 2.0 {
    return (-7.0 * cube + 36.0 * square - 60.0 * distance + 32.0) / 18.0
  }

  0.0
}
