// The dry country behind the jug, in the light of each hour.
import browser
import random

import ../rules/geometry { Point, mix }
import ../rules/puzzle { Hour }
import ../scene/camera { Frame }
import ./pen { Pen, fill_circle, fill_oval, fill_shape, stroke_line }

const horizon = 236.0

// The colors high in the sky and low in it.
table sky_colors(hour: Hour) -> (Str, Str) {
  :dawn      => ("#b9c8e8", "#ffe0c7")
  :morning   => ("#9fd0ee", "#f2f3dc")
  :noon      => ("#86c5ee", "#e6f5f7")
  :afternoon => ("#a9d0d8", "#ffe9b0")
  :sunset    => ("#c9a3cb", "#ffbd85")
}

// The colors of the far hills, the near hills and the trees.
table hill_colors(hour: Hour) -> (Str, Str, Str) {
  :dawn      => ("#d9c3d0", "#c3b3b9", "#8f909c")
  :morning   => ("#c3d8d6", "#b7c5a0", "#7c9572")
  :noon      => ("#bcd6de", "#bcc596", "#788f62")
  :afternoon => ("#dcd0ac", "#c8b981", "#8d8b55")
  :sunset    => ("#dc9f9a", "#bf8a86", "#855f6c")
}

// The colors of the ground far away and close by.
table ground_colors(hour: Hour) -> (Str, Str) {
  :dawn      => ("#f3ddc6", "#e0bd9c")
  :morning   => ("#f3e5c3", "#e2c595")
  :noon      => ("#f7ebc8", "#e8cd98")
  :afternoon => ("#f5dfae", "#e2b87e")
  :sunset    => ("#f3c9a0", "#d9a27e")
}

// How far across the sky the sun is, and how far up it.
table sun_place(hour: Hour) -> (F64, F64) {
  :dawn      => (0.09, 0.2)
  :morning   => (0.42, 0.56)
  :noon      => (0.62, 0.7)
  :afternoon => (0.78, 0.52)
  :sunset    => (0.9, 0.2)
}

pub fn paint(pen: Pen, view: Frame, hour: Hour, clock: F64) {
  wash(pen, view, view.top, horizon, sky_colors(hour))
  paint_sun(pen, view, hour)
  paint_clouds(pen, view, clock)
  paint_hills(pen, view, hour)
  wash(pen, view, horizon + 1.0, view.bottom, ground_colors(hour))
  paint_ripples_in_sand(pen, view)
}

fn wash(pen: Pen, view: Frame, top: F64, bottom: F64, colors: (Str, Str)) {
  gradient = pen.create_linear_gradient(0, top, 0, bottom)
  gradient.add_color_stop(0, colors.0)
  gradient.add_color_stop(0.9, colors.1)
  pen.fill_style = gradient
  pen.fill_rect(view.left, bottom, view.right - view.left, top - bottom)
}

fn paint_sun(pen: Pen, view: Frame, hour: Hour) {
  (across, up) = sun_place(hour)
  center = Point(mix(view.left, view.right, across), mix(horizon + 20.0, view.top, up))
  for radius in [96.0, 72.0, 52.0] { fill_circle(pen, center, radius, "#fff6d630") }
  fill_circle(pen, center, 34.0, "#fffbe6")
}

fn paint_clouds(pen: Pen, view: Frame, clock: F64) {
  for (start, up, size) in [(0.14, 0.66, 1.0), (0.55, 0.42, 0.7), (0.8, 0.62, 1.2)] {
    across = start + clock * size * 0.002
    x = mix(view.left - 120.0, view.right + 120.0, across - across.floor())
    y = mix(horizon, view.top, up)
    pen.begin_path()
    pen.round_rect(x - 80.0 * size, y, 160.0 * size, 16.0 * size, 99)
    pen.round_rect(x - 44.0 * size, y + 10.0 * size, 76.0 * size, 20.0 * size, 99)
    pen.fill_style = "#ffffff66"
    pen.fill()
  }
}

fn far_ridge(x: F64) -> F64 {
  horizon + 58.0 + 22.0 * (x / 170.0 - 1.0).sin() + 9.0 * (x / 63.0).sin()
}

fn near_ridge(x: F64) -> F64 {
  horizon + 22.0 + 13.0 * (x / 140.0 + 2.6).sin() + 4.0 * (x / 51.0).sin()
}

fn paint_hills(pen: Pen, view: Frame, hour: Hour) {
  (far, near, trees) = hill_colors(hour)
  paint_ridge(pen, view, far, far_ridge)
  for x in [-590.0, -566.0, -330.0, -226.0, -206.0, 214.0, 668.0, 690.0, 716.0, 930.0, 1104.0] {
    height = 25.0 + 7.0 * x.sin()
    fill_oval(pen, Point(x, near_ridge(x) + height * 0.6), 7.0, height, trees)
  }

  paint_ridge(pen, view, near, near_ridge)
}

fn paint_ridge(pen: Pen, view: Frame, color: Str, height_at: fn(F64) -> F64) {
  ridge = List
    .filled_by(81, i => mix(view.left, view.right, F64(i) / 80.0))
    .map(x => Point(x, height_at(x)))
  fill_shape(pen, ridge + [Point(view.right, horizon), Point(view.left, horizon)], color)
}

// There is no gravel, since it could be taken for stones to pick.
fn paint_ripples_in_sand(pen: Pen, view: Frame) {
  var rng = random.new(5)
  for _ in 0..44 {
    nearness = rng.float()
    x = mix(view.left, view.right, rng.float())
    start = Point(x, mix(horizon - 10.0, view.bottom, nearness))
    length = mix(14.0, 70.0, nearness * rng.float())
    stroke_line(pen, [start, start + Point(length, 0.0)], "#8a5a2a14", mix(1.5, 4.0, nearness))
  }
}
