import browser

import ../rules/geometry { Point }
import ../scene/posture { Posture, beak_reach }
import ./pen { Pen, fill_circle, fill_oval, fill_path, placed, stroke_traced, stroke_line }

const black = "#1d1f2b"
const sheen = "#353c58"
const horn = "#454857"
const hip = Point(-22.0, 62.0)

// These are in SVG's notation for paths, with y up.
const body = """
  M 52 6 C 46 40 0 42 -36 24 C -56 14 -74 8 -92 4 L -88 -10
  C -60 -16 -40 -36 0 -36 C 30 -36 56 -20 52 6 Z
  """

const tail =
  "M -70 10 L -146 10 Q -156 4 -148 -1 Q -157 -8 -146 -11 Q -150 -19 -138 -20 L -66 -14 Z"

const wing = """
  M 6 0 C 2 22 -34 20 -62 6 L -126 -18 Q -116 -25 -100 -23 Q -92 -31 -76 -28
  Q -66 -36 -50 -32 C -22 -36 8 -24 6 0 Z
  """

const quills = "M -46 -4 L -100 -22 M -38 -13 L -76 -27 M -26 -21 L -50 -31"
const upper_beak = "M 14 15 C 38 17 58 11 {beak_reach} 0 L 14 -1 Z"
const lower_beak = "M 12 0 L 64 0 Q 44 -11 12 -13 Z"
const smiling_eye = "M -4 3 C -3 18 15 18 16 3 C 11 10 1 10 -4 3 Z"

pub fn paint(pen: Pen, feet: Point, posture: Posture, clock: F64) {
  breath = 0.015 * (clock * 2.2).sin()
  placed(pen, feet, 0.0, () => {
    paint_legs(pen)
    paint_neck(pen, posture)
    placed(pen, hip, posture.tilt + breath, () => paint_body(pen, posture.wing))
    placed(pen, posture.head, posture.gaze, () => paint_head(pen, posture, clock))
  })
}

fn paint_legs(pen: Pen) {
  for (knee, color) in [(Point(-14.0, 22.0), horn), (Point(-27.0, 22.0), black)] {
    stroke_line(pen, [knee + Point(8.0, 22.0), knee, Point(0.0, 2.0)], color, 4.5)
  }

  stroke_line(
    pen,
    [Point(-7.0, -8.0), Point(-5.0, 1.0), Point(5.0, 1.0), Point(7.0, -8.0)],
    black,
    4.0,
  )
}

fn paint_neck(pen: Pen, posture: Posture) {
  shoulder = hip + Point(22.0, 4.0).turned_by(Point.toward(posture.tilt))
  bend = hip + Point(56.0, 14.0).turned_by(Point.toward(posture.tilt))
  pen.begin_path()
  pen.move_to(shoulder.x, shoulder.y)
  pen.quadratic_curve_to(bend.x, bend.y, posture.head.x, posture.head.y)
  stroke_traced(pen, black, 47.0)
}

fn paint_body(pen: Pen, wing_lift: F64) {
  fill_path(pen, tail, black)
  fill_path(pen, body, black)
  placed(pen, Point(24.0, 14.0), -wing_lift, () => {
    fill_path(pen, wing, sheen)
    pen.stroke_style = black
    pen.line_width = 2
    pen.stroke(Path2D(quills))
  })
}

fn paint_head(pen: Pen, posture: Posture, clock: F64) {
  placed(pen, Point {}, -posture.gape, () => fill_path(pen, lower_beak, "#30323f"))
  fill_circle(pen, Point {}, 25.0, black)
  fill_path(pen, upper_beak, horn)
  fill_circle(pen, Point(8.0, 4.0), 14.0, black)
  if posture.is_content { return fill_path(pen, smiling_eye, "#fdf6e9") }

  is_blinking = (clock * 1.5).sin() > 0.995
  eye = Point(6.0, 7.0)
  fill_oval(pen, eye, 7.5, if is_blinking { 1.0 } else { 7.5 }, "#fdf6e9")
  if not is_blinking { fill_circle(pen, eye + Point(2.2, 0.0), 4.2, "#0c0d14") }
}
