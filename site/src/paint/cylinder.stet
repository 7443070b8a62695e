// The explanation: the jug's slices slide out one by one, and then settle into a plain cylinder.
import browser

import ../rules/drink { Drink }
import ../rules/drop { Drop }
import ../rules/geometry { Point, Pose, mix }
import ../rules/jug { Jug, mirrored }
import ../rules/slices { JugSlice, cylinder_level, cylinder_radius, slices_of }
import ../rules/stone { Stone }
import ../scene/attempt { ease }
import ../scene/layout { Layout, bounds_of }
import ./glass
import ./pen {
  Pen, faded, fill_shape, ink, placed, red_ink, stroke_line, stroke_traced, trace_shape, write,
}

const pale_ink = "#5d4f45"
const stone_color = "#a3917f"
const water_color = "#55b5e2"
const spilled_color = "#2f93c9"
const missing_color = "#f7c3ae"
const air_color = "#f6f8f2"

data Label { text: Text, place: Point, size: F64 = 19.0, color: Text = ink }

spec fn is_among(text: Str, place: Point, labels: [Label]) -> Bool {
  any label in labels { label.text == text and identical(label.place, place) }
}

// `seconds` counts from when the first slice begins to move. `lettering` enlarges the writing.
// `drunk` is what the crow has had so far.
pub fn paint(pen: Pen, tried: Drop, drunk: Drink, layout: Layout, lettering: F64, seconds: F64) {
  // Nothing is written but the labels below, each in its place.
  claim before write(_, text, place) {
    is_among(text, place, stone_labels(tried, layout.places))
      or is_among(text, place, slice_labels(tried.jug, layout.cylinder_distance, lettering))
      or is_among(text, place, labels_of(tried, drunk, lettering))
      or is_among(text, place, captions(tried, layout))
  }

  if seconds <= 0.0 { return }
  distance = layout.cylinder_distance
  labels = ease(seconds, 2.2, 0.5)
  faded(pen, labels, () => paint_ribbons(pen, tried.jug, distance, lettering))
  faded(pen, ease(seconds, 0.0, 0.25), () => {
    for i, slice in slices_of(tried.jug) {
      stroke_line(pen, glass.across(tried.jug, tried.jug.level_of(slice.to)), "#3f748244", 1.0)
      place = Point(distance * ease(seconds, 0.07 * F64(i), 0.65), 0.0)
      placed(pen, place, 0.0, () => paint_slice(pen, tried, drunk, slice, ease(seconds, 1.3, 1.1)))
    }
  })

  faded(pen, labels, () => {
    write_all(pen, stone_labels(tried, layout.places), lettering)
    write_all(pen, captions(tried, layout), lettering)
    placed(pen, Point(distance, 0.0), 0.0, () => {
      paint_excess(pen, tried)
      paint_marks(pen, tried, lettering)
      write_all(pen, labels_of(tried, drunk, lettering), lettering)
    })
  })
}

fn write_all(pen: Pen, labels: [Label], lettering: F64) {
  claim write.calls.size == labels.size

  for label in labels {
    write(pen, label.text, label.place, size: label.size * lettering, color: label.color)
  }
}

// Each stone that was picked has its own volume written on it, in the jug or where it lies `aside`.
fn stone_labels(tried: Drop, aside: [Pose]) -> List<Label> {
  claim result.sum(label => label.text.to_int() else 0) == tried.total
  claim result.size == tried.stones.size + tried.left_out.size
  claim every i, stone in tried.stones { is_label_of(result[i], stone, tried.film.resting()[i]) }
  claim every i, stone in tried.left_out {
    is_label_of(result[tried.stones.size + i], stone, aside[i])
  }

  volume_labels(tried.stones, tried.film.resting()) + volume_labels(tried.left_out, aside)
}

spec fn is_label_of(label: Label, stone: Stone, pose: Pose) -> Bool {
  label.text.to_int() == stone.volume and identical(label.place, pose.center)
}

fn volume_labels(stones: [Stone], poses: [Pose]) -> List<Label> {
  List.filled_by(stones.size, i => Label { text: "{stones[i].volume}", place: poses[i].center })
}

fn captions(tried: Drop, layout: Layout) -> List<Label> {
  var labels: List<Label> = [
    caption("The same jug, straightened", Point(layout.cylinder_distance, -28.0)),
  ]
  if tried.left_out.is_empty() { return labels }
  heap = bounds_of(tried.left_out, layout.places)
  labels.push(caption("Didn’t fit", Point(mix(heap.left, heap.right, 0.5), heap.top + 4.0)))
  labels
}

fn caption(text: Str, place: Point) -> Label { Label { text, place, size: 16.0, color: pale_ink } }

// Each slice of the cylinder has what it holds written beside it.
fn slice_labels(vessel: Jug, distance: F64, lettering: F64) -> List<Label> {
  claim result.map(label => label.text) == slices_of(vessel).map(slice => "{slice.to - slice.from}")
  claim result.sum(label => label.text.to_int() else 0) == vessel.capacity

  slices_of(vessel).map(slice => Label {
    text: "{slice.volume()}",
    place: Point(
      distance - cylinder_radius(vessel) - 9.0 - 10.0 * lettering,
      cylinder_level(vessel, F64(slice.from + slice.to) / 2.0),
    ),
    size: 15.0,
    color: pale_ink,
  })
}

// The stone that lifts the water is packed solid at the bottom, and the water lies on top of it.
// Any stone that sat too high, or that the drink has left dry, comes above that.
fn paint_slice(pen: Pen, tried: Drop, drunk: Drink, slice: JugSlice, share: F64) {
  layers = [
    (tried.marks.brim, air_color),
    (tried.marks.beak, missing_color),
    (tried.marks.beak - missing_from(tried), air_color),
    (tried.marks.water + tried.volume() - drunk.water, stone_color),
    (drunk.surface_in(tried), water_color),
    (drunk.lift_in(tried), stone_color),
  ]

  for (top, color) in layers {
    if top <= slice.from { continue }
    part = JugSlice { ..slice, to: min(top, slice.to) }
    fill_shape(pen, mirrored(part.wall(tried.jug, share)), color)
  }

  trace_shape(pen, mirrored(slice.wall(tried.jug, share)))
  stroke_traced(pen, "#2f5d6a66", 1.0)
}

// A ribbon joins each slice of the jug to the same slice of the cylinder, and says what it holds.
fn paint_ribbons(pen: Pen, vessel: Jug, distance: F64, lettering: F64) {
  side = distance - cylinder_radius(vessel)
  for i, slice in slices_of(vessel) {
    (low, high) = (cylinder_level(vessel, F64(slice.from)), cylinder_level(vessel, F64(slice.to)))
    wall = slice.wall(vessel, 0.0).map(corner => corner + Point(7.0, 0.0))
    upper = ribbon_edge(vessel.level_of(slice.to), Point(side, high))
    lower = ribbon_edge(vessel.level_of(slice.from), Point(side, low))
    color = if i % 2 == 0 { "#ffffff99" } else { "#ffffff38" }
    fill_shape(pen, wall + upper + lower.reversed(), color)
  }

  write_all(pen, slice_labels(vessel, distance, lettering), lettering)
}

// It runs level until it's clear of the widest jug, and then bends toward its end.
fn ribbon_edge(height: F64, end: Point) -> List<Point> {
  List
    .filled_by(13, i => F64(i) / 12.0)
    .map(share => Point(mix(150.0, end.x, share), mix(height, end.y, ease(share, 0.0, 0.8))))
}

fn paint_marks(pen: Pen, tried: Drop, lettering: F64) {
  (side, brim) = (cylinder_radius(tried.jug), tried.jug.height)
  beak = cylinder_level(tried.jug, F64(tried.marks.beak))
  end = side + 12.0 + 92.0 * lettering
  glass.paint_wall(pen, [Point(side + 3.0, 0.0), Point(side + 3.0, brim)])
  glass.paint_beak_line(pen, [Point(-side, beak), Point(end, beak)])
  stroke_line(pen, [Point(side + 10.0, brim), Point(end, brim)], "#3f7482", 2.0)
}

// Spilled water and then stone are stacked above the brim, where a taller cylinder would have held
// them.
fn paint_excess(pen: Pen, tried: Drop) {
  (side, brim) = (cylinder_radius(tried.jug), tried.marks.brim)
  water_top = brim + tried.outcome.spilled
  layers = [
    (brim, water_top, spilled_color),
    (water_top, tried.marks.water + tried.volume(), stone_color),
  ]
  for (from, to, color) in layers {
    if to <= from { continue }
    wall = [from, to].map(volume => Point(side, cylinder_level(tried.jug, F64(volume))))
    fill_shape(pen, mirrored(wall), color)
  }
}

// How high the picture goes, with a label on top. A full jug that spills much can outgrow the crow.
pub fn peak(tried: Drop) -> F64 {
  cylinder_level(tried.jug, F64(tried.marks.water + tried.volume())) + 40.0
}

// These are placed from the middle of the cylinder's floor.
fn labels_of(tried: Drop, drunk: Drink, lettering: F64) -> List<Label> {
  unit = cylinder_level(tried.jug, 1.0)
  beside = cylinder_radius(tried.jug) + 12.0 + 46.0 * lettering
  (line, gap) = (22.0 * lettering, 14.0 * lettering)
  (stone, water) = (drunk.lift_in(tried), tried.outcome.kept - drunk.water)
  stone_top = F64(stone) * unit
  water_top = stone_top + F64(water) * unit
  var labels: List<Label> = [
    Label { text: "brim {tried.marks.brim}", place: Point(beside, tried.jug.height + gap) },
    Label {
      text: "beak {tried.marks.beak}",
      place: Point(beside, F64(tried.marks.beak) * unit - 1.0 - gap),
      color: red_ink,
    },
    Label { text: "{stone} stone", place: Point(0.0, max(line / 2.0, stone_top / 2.0)) },
    Label { text: "{water} water", place: Point(0.0, mix(stone_top, water_top, 0.5)) },
  ]

  // A band that is too thin for its label has it above all the bands.
  bands = bands_of(tried, drunk)
  var free = F64(bands.map(band => band.from + band.units).max() else 0) * unit + gap
  for band in bands {
    is_thin = F64(band.units) * unit <= line
    height = if is_thin { free } else { (F64(band.from) + F64(band.units) / 2.0) * unit }
    labels.push(Label {
      text: "{band.units} {band.name}",
      place: Point(0.0, height),
      color: band.color,
    })

    if is_thin { free += line }
  }

  labels
}

data Band { name: Text, from: Int, units: Int, color: Text }

// What the cylinder shows above the water that's kept, from the bottom up.
fn bands_of(tried: Drop, drunk: Drink) -> List<Band> {
  (water_top, spilled) = (drunk.surface_in(tried), tried.outcome.spilled)
  dry_top = water_top + spilled + drunk.uncovered
  missing = missing_from(tried)
  bands = [
    Band { name: "spilled", from: water_top, units: spilled, color: red_ink },
    Band { name: "left dry", from: water_top + spilled, units: drunk.uncovered, color: ink },
    Band { name: "too high", from: dry_top, units: tried.too_high(), color: ink },
    Band { name: "drunk", from: dry_top + tried.too_high(), units: drunk.water, color: ink },
    Band { name: "short", from: tried.marks.beak - missing, units: missing, color: red_ink },
  ]

  bands.filter(band => band.units > 0)
}

fn missing_from(tried: Drop) -> Int {
  if tried.outcome.verdict is :short(units) { units } else { 0 }
}
