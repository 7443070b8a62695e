// The explanation: the jug's slices slide out one by one, and then settle into a plain cylinder.
import browser

import ../rules/drop { Drop }
import ../rules/geometry { Point, mix }
import ../rules/jug { Jug, mirrored }
import ../rules/slices { JugSlice, cylinder_level, cylinder_radius, slices_of }
import ../scene/attempt { ease }
import ./glass
import ./pen {
  Pen, faded, fill_shape, ink, placed, red_ink, stroke_line, stroke_traced, trace_shape, write,
}

const pale_ink = "#5d4f45"
const stone_color = "#a3917f"
const water_color = "#55b5e2"
const missing_color = "#f7c3ae"
const air_color = "#f6f8f2"
const caption = "The same jug, straightened"

data Label { text: Text, place: Point, size: F64 = 19.0, color: Text = ink }

spec fn is_among(text: Str, place: Point, labels: [Label]) -> Bool {
  any label in labels { label.text == text and identical(label.place, place) }
}

// `seconds` counts from when the first slice begins to move.
pub fn paint(pen: Pen, tried: Drop, distance: F64, seconds: F64) {
  // Nothing is written but the labels below, each in its place.
  claim before write(_, text, place) {
    is_among(text, place, stone_labels(tried))
      or is_among(text, place, slice_labels(tried.jug, distance))
      or is_among(text, place, labels_of(tried))
      or text == caption
  }

  if seconds <= 0.0 { return }
  labels = ease(seconds, 2.2, 0.5)
  faded(pen, labels, () => paint_ribbons(pen, tried.jug, distance))
  faded(pen, ease(seconds, 0.0, 0.25), () => {
    for i, slice in slices_of(tried.jug) {
      stroke_line(pen, glass.across(tried.jug, tried.jug.level_of(slice.to)), "#3f748244", 1.0)
      place = Point(distance * ease(seconds, 0.07 * F64(i), 0.65), 0.0)
      placed(pen, place, 0.0, () => paint_slice(pen, tried, slice, ease(seconds, 1.3, 1.1)))
    }
  })

  faded(pen, labels, () => {
    write_all(pen, stone_labels(tried))
    placed(pen, Point(distance, 0.0), 0.0, () => {
      paint_spilled(pen, tried)
      paint_marks(pen, tried)
      write_all(pen, labels_of(tried))
      write(pen, caption, Point(0.0, -28.0), size: 16.0, color: pale_ink)
    })
  })
}

fn write_all(pen: Pen, labels: [Label]) {
  claim write.calls.size == labels.size

  for label in labels {
    write(pen, label.text, label.place, size: label.size, color: label.color)
  }
}

// Each stone that went in has its own volume written on it.
fn stone_labels(tried: Drop) -> List<Label> {
  claim result.sum(label => label.text.to_int() else 0) == tried.total
  claim result.size == tried.stones.size
  claim every i, stone in tried.stones {
    result[i].text.to_int() == stone.volume
      and identical(result[i].place, tried.film.resting()[i].center)
  }

  poses = tried.film.resting()
  List.filled_by(poses.size, i => Label {
    text: "{tried.stones[i].volume}",
    place: poses[i].center,
  })
}

// Each slice of the cylinder has what it holds written beside it.
fn slice_labels(vessel: Jug, distance: F64) -> List<Label> {
  claim result.map(label => label.text) == slices_of(vessel).map(slice => "{slice.to - slice.from}")
  claim result.sum(label => label.text.to_int() else 0) == vessel.capacity

  slices_of(vessel).map(slice => Label {
    text: "{slice.volume()}",
    place: Point(
      distance - cylinder_radius(vessel) - 19.0,
      cylinder_level(vessel, F64(slice.from + slice.to) / 2.0),
    ),
    size: 15.0,
    color: pale_ink,
  })
}

// The stone is packed solid at the bottom, and the water lies on top of it.
fn paint_slice(pen: Pen, tried: Drop, slice: JugSlice, share: F64) {
  layers = [
    (tried.marks.brim, air_color),
    (tried.marks.beak, missing_color),
    (tried.lift() + tried.outcome.kept, water_color),
    (tried.lift(), stone_color),
  ]

  for (top, color) in layers {
    if top <= slice.from { continue }
    part = JugSlice { ..slice, to: min(top, slice.to) }
    fill_shape(pen, mirrored(part.wall(tried.jug, share)), color)
  }

  trace_shape(pen, mirrored(slice.wall(tried.jug, share)))
  stroke_traced(pen, "#2f5d6a66", 1.0)
}

// A ribbon joins each slice of the jug to the same slice of the cylinder, and says what it holds.
fn paint_ribbons(pen: Pen, vessel: Jug, distance: F64) {
  side = distance - cylinder_radius(vessel)
  for i, slice in slices_of(vessel) {
    (low, high) = (cylinder_level(vessel, F64(slice.from)), cylinder_level(vessel, F64(slice.to)))
    wall = slice.wall(vessel, 0.0).map(corner => corner + Point(7.0, 0.0))
    upper = ribbon_edge(vessel.level_of(slice.to), Point(side, high))
    lower = ribbon_edge(vessel.level_of(slice.from), Point(side, low))
    color = if i % 2 == 0 { "#ffffff99" } else { "#ffffff38" }
    fill_shape(pen, wall + upper + lower.reversed(), color)
  }

  write_all(pen, slice_labels(vessel, distance))
}

// It runs level until it's clear of the widest jug, and then bends toward its end.
fn ribbon_edge(height: F64, end: Point) -> List<Point> {
  List
    .filled_by(13, i => F64(i) / 12.0)
    .map(share => Point(mix(150.0, end.x, share), mix(height, end.y, ease(share, 0.0, 0.8))))
}

fn paint_marks(pen: Pen, tried: Drop) {
  (side, brim) = (cylinder_radius(tried.jug), tried.jug.height)
  beak = cylinder_level(tried.jug, F64(tried.marks.beak))
  glass.paint_wall(pen, [Point(side + 3.0, 0.0), Point(side + 3.0, brim)])
  glass.paint_beak_line(pen, [Point(-side, beak), Point(side + 104.0, beak)])
  stroke_line(pen, [Point(side + 10.0, brim), Point(side + 104.0, brim)], "#3f7482", 2.0)
}

// Spilled water is stacked above the brim, where a taller cylinder would have held it.
fn paint_spilled(pen: Pen, tried: Drop) {
  corner = Point(cylinder_radius(tried.jug), tried.jug.height)
  depth = cylinder_level(tried.jug, F64(tried.outcome.spilled))
  fill_shape(pen, mirrored([corner, corner + Point(0.0, depth)]), "#2f93c9")
}

// These are placed from the middle of the cylinder's floor.
fn labels_of(tried: Drop) -> List<Label> {
  unit = cylinder_level(tried.jug, 1.0)
  beside = cylinder_radius(tried.jug) + 58.0
  stone_top = F64(tried.lift()) * unit
  water_top = stone_top + F64(tried.outcome.kept) * unit
  var labels: List<Label> = [
    Label { text: "brim {tried.marks.brim}", place: Point(beside, tried.jug.height + 14.0) },
    Label {
      text: "beak {tried.marks.beak}",
      place: Point(beside, F64(tried.marks.beak) * unit - 15.0),
      color: red_ink,
    },
    Label { text: "{tried.lift()} stone", place: Point(0.0, max(11.0, stone_top / 2.0)) },
    Label { text: "{tried.outcome.kept} water", place: Point(0.0, mix(stone_top, water_top, 0.5)) },
  ]

  if tried.outcome.verdict is :short(units) {
    // A thin band has its label above it.
    depth = F64(units) * unit
    rise = if depth > 22.0 { depth / 2.0 } else { depth + 14.0 }
    labels.push(Label {
      text: "{units} short",
      place: Point(0.0, water_top + rise),
      color: red_ink,
    })
  }

  if tried.outcome.spilled > 0 {
    units = tried.outcome.spilled
    place = Point(0.0, water_top + F64(units) * unit + 14.0)
    labels.push(Label { text: "{units} spilled", place, color: red_ink })
  }

  labels
}
