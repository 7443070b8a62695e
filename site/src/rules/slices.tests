import random

import ./glassblower { Style, blow }

test "a cone's slices hold more toward the top" {
  // The radius goes from 64 to 192 over a height of 320, so slice i holds 17.6 + 3.2 * i.
  cone = Jug(List.filled_by(81, row => 63.9999 + 1.6 * F64(row)))
  expect slices_of(cone).map(slice => slice.volume()) == [18, 20, 24, 28, 30, 34, 36, 40, 44, 46]
}

test "a slice keeps its area all the way to the cylinder" (seed: u32, style: Style, step: u8) {
  var rng = random.new(seed)
  blown = blow(style, edit rng)
  for slice in slices_of(blown) {
    outline = jug.mirrored(slice.wall(blown, F64(step) / 255.0))
    expect (geometry.area(outline) / 256.0).is_near(F64(slice.volume()), 0.02)
    expect slice.wall(blown, 1.0).all(corner => corner.x.is_near(cylinder_radius(blown), 0.001))
  }
}

expect cut(9, [0, 4, 4, 2, 9, 12]) == [JugSlice { from: 0, to: 4 }, JugSlice { from: 4, to: 9 }]
