// Water that has left its place, for a moment or for good.
import browser
import math { pi }

import ../rules/geometry { Point, unit_area }
import ../rules/jug { Jug }
import ../rules/tumble { Splash }
import ./glass
import ./pen { Pen, faded, fill_circle, fill_oval, stroke_line }

const water_color = "#45a9dc"
const splash_seconds = 0.5
const puddle_stretch = 7.0

// A few drops leap up where a stone has gone in, and fall back.
pub fn paint_splash(pen: Pen, jug: Jug, level: F64, splash: Splash, film_seconds: F64) {
  share = (film_seconds - splash.seconds) / splash_seconds
  if not (0.0 < share < 1.0) { return }
  for sideways in [-1.0, -0.7, -0.45, -0.2, 0.3, 0.55, 0.8, 1.05] {
    leap = (30.0 + 2.0 * F64(splash.volume)) * (1.3 - 0.7 * sideways.abs())
    y = level + leap * 4.0 * share * (1.0 - share)
    room = jug.radius_at(y) - 4.0
    x = (splash.place.x + sideways * (22.0 + 50.0 * share)).clamp(-room, room)
    fill_circle(pen, Point(x, y), 4.0 - 2.0 * share, water_color)
  }
}

// Half the width and half the depth of the oval that has the area of this much water.
fn puddle_radii(spilled: F64) -> Point {
  Point(puddle_stretch, 1.0) * (spilled * unit_area / pi / puddle_stretch).sqrt()
}

// Spilled water runs down the right of the jug, and gathers at its foot.
pub fn paint_spill(pen: Pen, jug: Jug, spilled: F64, flow: F64, seconds: F64) {
  if spilled < 0.5 { return }
  radii = puddle_radii(spilled)
  center = Point(jug.radius_at(0.0), -6.0 - radii.y)
  fill_oval(pen, center, radii.x, radii.y, water_color)
  fill_oval(pen, center + radii * 0.3, radii.x * 0.35, radii.y * 0.2, "#ffffff66")
  faded(pen, flow, () => {
    stream = glass.outside(jug, 8.0).reversed() + [center]
    stroke_line(pen, stream, water_color, 3.0)
    pen.set_line_dash([16.0, 30.0])
    pen.line_dash_offset = -260.0 * seconds
    stroke_line(pen, stream, water_color, 7.0)
  })
}

// An oval's area is pi times its two radii, and 10 units are 2,560 of area.
expect (pi * puddle_radii(10.0).x * puddle_radii(10.0).y).is_near(2560.0, 0.001)
