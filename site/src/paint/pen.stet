// Small helpers for the canvas. Everything is painted in the world's coordinates, where y is up.
import browser
import math { tau }

import ../rules/geometry { Point }

pub type Pen = CanvasRenderingContext2D

pub const ink = "#2b2320"
pub const red_ink = "#b3401f"

fn trace_line(pen: Pen, points: [Point]) {
  pen.begin_path()
  for point in points { pen.line_to(point.x, point.y) }
}

pub fn trace_shape(pen: Pen, corners: [Point]) {
  trace_line(pen, corners)
  pen.close_path()
}

pub fn fill_shape(pen: Pen, corners: [Point], color: Str) {
  trace_shape(pen, corners)
  pen.fill_style = color
  pen.fill()
}

pub fn fill_path(pen: Pen, path: Str, color: Str) {
  pen.fill_style = color
  pen.fill(Path2D(path))
}

pub fn stroke_traced(pen: Pen, color: Str, width: F64) {
  pen.stroke_style = color
  pen.line_width = width
  pen.stroke()
}

pub fn stroke_line(pen: Pen, points: [Point], color: Str, width: F64) {
  trace_line(pen, points)
  stroke_traced(pen, color, width)
}

pub fn fill_oval(pen: Pen, center: Point, across: F64, up: F64, color: Str) {
  pen.begin_path()
  pen.ellipse(center.x, center.y, across, up, 0, 0, tau)
  pen.fill_style = color
  pen.fill()
}

pub fn fill_circle(pen: Pen, center: Point, radius: F64, color: Str) {
  fill_oval(pen, center, radius, radius, color)
}

// Whatever `paint` does to the pen's clip, transform or opacity ends with it.
pub fn apart(pen: Pen, paint: fn()) {
  pen.save()
  paint()
  pen.restore()
}

// Paints with the origin moved to `place`, and turned by `angle`.
pub fn placed(pen: Pen, place: Point, angle: F64, paint: fn()) {
  apart(pen, () => {
    pen.translate(place.x, place.y)
    pen.rotate(angle)
    paint()
  })
}

pub fn faded(pen: Pen, opacity: F64, paint: fn()) {
  if opacity <= 0.0 { return }
  apart(pen, () => {
    pen.global_alpha = opacity
    paint()
  })
}

// The words get a pale edge, so that they can be read on stone, water or sky.
pub fn write(pen: Pen, text: Str, center: Point, size: F64 = 19.0, color: Str = ink) {
  placed(pen, center, 0.0, () => {
    pen.scale(1, -1)
    pen.font = "600 {size}px Helvetica, Arial, sans-serif"
    pen.text_align = :center
    pen.text_baseline = :middle
    pen.stroke_style = "#fdf6e9cc"
    pen.line_width = 4
    pen.stroke_text(text, 0, 1)
    pen.fill_style = color
    pen.fill_text(text, 0, 1)
  })
}
