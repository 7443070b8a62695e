// A stone is always painted from its own outline, and is never scaled.
import browser
import random

import ../rules/geometry { Point, Pose, mix }
import ../rules/stone { Rock, Stone }
import ./pen {
  Pen, apart, fill_circle, fill_oval, fill_shape, stroke_traced, stroke_line, trace_shape,
}

// The colors of a stone's lit side and of its shaded side.
table colors(rock: Rock) -> (Str, Str) {
  :slate      => ("#78808e", "#565d6c")
  :sandstone  => ("#cf9a5e", "#a9733f")
  :granite    => ("#a39894", "#7b706f")
  :jasper     => ("#b8674f", "#8d4738")
  :quartz     => ("#ece4da", "#bfb0a6")
  :greenstone => ("#839470", "#5e7053")
}

pub fn paint(pen: Pen, stone: Stone, pose: Pose) {
  (lit, shaded) = colors(stone.rock)
  outline = stone.outline_at(pose)
  toward_light = Point(-0.1, 0.2) * stone.radius
  apart(pen, () => {
    fill_shape(pen, outline, shaded)
    pen.clip()
    fill_shape(pen, outline.map(corner => corner + toward_light), lit)
    paint_grain(pen, stone, pose)
    shine = pose.center + toward_light * 2.2
    fill_oval(pen, shine, stone.radius * 0.32, stone.radius * 0.15, "#ffffff38")

    // The clip hides the outer half of this line, which would make the stone look larger.
    trace_shape(pen, outline)
    stroke_traced(pen, "#2b201a70", 3.0)
  })
}

// Some rocks have veins, and the others have specks. Either shows how the stone turns.
fn paint_grain(pen: Pen, stone: Stone, pose: Pose) {
  turn = Point.toward(pose.angle)
  if stone.rock is :slate | :jasper | :sandstone {
    for (offset, width) in [(0.15, 3.0), (0.34, 1.4)] {
      vein = [-1.0, -0.5, 0.0, 0.5, 1.0].map(y => Point(offset + 0.35 * y - 0.2 * y * y, y))
      points = vein.map(point => pose.center + point.turned_by(turn) * stone.radius)
      stroke_line(pen, points, "#fff3e04d", width)
    }

    return
  }

  var rng = random.new(stone.volume)
  for _ in 0..stone.volume + 4 {
    speck = Point(mix(-1.0, 1.0, rng.float()), mix(-1.0, 1.0, rng.float())).turned_by(turn)
    fill_circle(pen, pose.center + speck * stone.radius, mix(0.8, 2.0, rng.float()), "#2b201a2e")
  }
}

pub fn paint_on_ground(pen: Pen, stone: Stone, pose: Pose, is_chosen: Bool) {
  shadow = pose.center + Point(0.1, -0.58) * stone.radius
  fill_oval(pen, shadow, stone.radius * 0.98, stone.radius * 0.36, "#5a351830")
  if is_chosen {
    trace_shape(pen, stone.outline_at(pose))
    stroke_traced(pen, "#1f6f9c", 11.0)
    stroke_traced(pen, "#ffffff", 6.0)
  }

  paint(pen, stone, pose)
}
