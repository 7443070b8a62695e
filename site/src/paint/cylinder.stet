// The explanation: the jug's slices slide out one by one, and then settle into a plain cylinder.
import browser

import ../rules/drink { Drink }
import ../rules/drop { Drop }
import ../rules/geometry { Point, Pose, mix }
import ../rules/jug { Jug, mirrored }
import ../rules/slices { JugSlice, cylinder_level, cylinder_radius, slices_of }
import ../rules/stone { Stone }
import ../scene/attempt { ease }
import ../scene/layout { Layout, bounds_of }
import ./glass
import ./layers { Layer, layers_of }
import ./pen {
  Pen, faded, fill_shape, ink, placed, red_ink, stroke_line, stroke_traced, trace_shape, write,
}

const pale_ink = "#5d4f45"

data Label { text: Text, place: Point, size: F64 = 19.0, color: Text = ink }

spec fn is_among(text: Str, place: Point, labels: [Label]) -> Bool {
  any label in labels { label.text == text and identical(label.place, place) }
}

// `seconds` counts from when the first slice begins to move. `lettering` enlarges the writing.
// `drunk` is what the crow has had so far.
pub fn paint(pen: Pen, tried: Drop, drunk: Drink, layout: Layout, lettering: F64, seconds: F64) {
  // Nothing is written but the labels below, each in its place.
  claim before write(_, text, place) {
    is_among(text, place, stone_labels(tried, layout.places))
      or is_among(text, place, slice_labels(tried.jug, layout.cylinder_distance, lettering))
      or is_among(text, place, labels_of(tried, drunk, lettering))
      or is_among(text, place, captions(tried, layout))
  }

  if seconds <= 0.0 { return }
  (distance, stack) = (layout.cylinder_distance, layers_of(tried, drunk))
  (straightness, labels) = (ease(seconds, 1.3, 1.1), ease(seconds, 2.2, 0.5))
  faded(pen, labels, () => paint_ribbons(pen, tried.jug, distance, lettering))
  faded(pen, ease(seconds, 0.0, 0.25), () => {
    for i, slice in slices_of(tried.jug) {
      stroke_line(pen, glass.across(tried.jug, tried.jug.level_of(slice.to)), "#3f748244", 1.0)
      place = Point(distance * ease(seconds, 0.07 * F64(i), 0.65), 0.0)
      placed(pen, place, 0.0, () => paint_slice(pen, tried.jug, stack, slice, straightness))
    }
  })

  faded(pen, labels, () => {
    write_all(pen, stone_labels(tried, layout.places), lettering)
    write_all(pen, captions(tried, layout), lettering)
    placed(pen, Point(distance, 0.0), 0.0, () => {
      paint_excess(pen, tried.jug, stack)
      paint_marks(pen, tried, lettering)
      write_all(pen, labels_of(tried, drunk, lettering), lettering)
    })
  })
}

fn write_all(pen: Pen, labels: [Label], lettering: F64) {
  claim write.calls.size == labels.size

  for label in labels {
    write(pen, label.text, label.place, size: label.size * lettering, color: label.color)
  }
}

// Each stone that was picked has its own volume written on it, in the jug or where it lies `aside`.
fn stone_labels(tried: Drop, aside: [Pose]) -> List<Label> {
  claim result.sum(label => label.text.to_int() else 0) == tried.total
  claim result.size == tried.stones.size + tried.left_out.size
  claim every i, stone in tried.stones { is_label_of(result[i], stone, tried.film.resting()[i]) }
  claim every i, stone in tried.left_out {
    is_label_of(result[tried.stones.size + i], stone, aside[i])
  }

  volume_labels(tried.stones, tried.film.resting()) + volume_labels(tried.left_out, aside)
}

spec fn is_label_of(label: Label, stone: Stone, pose: Pose) -> Bool {
  label.text.to_int() == stone.volume and identical(label.place, pose.center)
}

fn volume_labels(stones: [Stone], poses: [Pose]) -> List<Label> {
  List.filled_by(stones.size, i => Label { text: "{stones[i].volume}", place: poses[i].center })
}

fn captions(tried: Drop, layout: Layout) -> List<Label> {
  var labels: List<Label> = [
    caption("The same jug, straightened", Point(layout.cylinder_distance, -28.0)),
  ]
  if tried.left_out.is_empty() { return labels }
  heap = bounds_of(tried.left_out, layout.places)
  labels.push(caption("Didn’t fit", Point(mix(heap.left, heap.right, 0.5), heap.top + 4.0)))
  labels
}

fn caption(text: Str, place: Point) -> Label { Label { text, place, size: 16.0, color: pale_ink } }

// Each slice of the cylinder has what it holds written beside it.
fn slice_labels(vessel: Jug, distance: F64, lettering: F64) -> List<Label> {
  claim result.map(label => label.text) == slices_of(vessel).map(slice => "{slice.to - slice.from}")
  claim result.sum(label => label.text.to_int() else 0) == vessel.capacity

  slices_of(vessel).map(slice => Label {
    text: "{slice.volume()}",
    place: Point(
      distance - cylinder_radius(vessel) - 9.0 - 10.0 * lettering,
      cylinder_level(vessel, F64(slice.from + slice.to) / 2.0),
    ),
    size: 15.0,
    color: pale_ink,
  })
}

// Each coat of paint runs from the slice's bottom up to the top of its layer, and the lower layers
// are painted later, to cover all but its own part. So no seam shows between them, but the order
// matters, and layers of one color share the coat of the highest.
fn paint_slice(pen: Pen, vessel: Jug, stack: [Layer], slice: JugSlice, share: F64) {
  var last_color: Str = ""
  for layer in reverse stack {
    if layer.filling == :spilled or layer.filling.color == last_color { continue }
    last_color = layer.filling.color
    if layer.to <= slice.from { continue }
    part = JugSlice { ..slice, to: min(layer.to, slice.to) }
    fill_shape(pen, mirrored(part.wall(vessel, share)), layer.filling.color)
  }

  trace_shape(pen, mirrored(slice.wall(vessel, share)))
  stroke_traced(pen, "#2f5d6a66", 1.0)
}

// A ribbon joins each slice of the jug to the same slice of the cylinder, and says what it holds.
fn paint_ribbons(pen: Pen, vessel: Jug, distance: F64, lettering: F64) {
  side = distance - cylinder_radius(vessel)
  for i, slice in slices_of(vessel) {
    (low, high) = (cylinder_level(vessel, F64(slice.from)), cylinder_level(vessel, F64(slice.to)))
    wall = slice.wall(vessel, 0.0).map(corner => corner + Point(7.0, 0.0))
    upper = ribbon_edge(vessel.level_of(slice.to), Point(side, high))
    lower = ribbon_edge(vessel.level_of(slice.from), Point(side, low))
    color = if i % 2 == 0 { "#ffffff99" } else { "#ffffff38" }
    fill_shape(pen, wall + upper + lower.reversed(), color)
  }

  write_all(pen, slice_labels(vessel, distance, lettering), lettering)
}

// It runs level until it's clear of the widest jug, and then bends toward its end.
fn ribbon_edge(height: F64, end: Point) -> List<Point> {
  List
    .filled_by(13, i => F64(i) / 12.0)
    .map(share => Point(mix(150.0, end.x, share), mix(height, end.y, ease(share, 0.0, 0.8))))
}

fn paint_marks(pen: Pen, tried: Drop, lettering: F64) {
  (side, brim) = (cylinder_radius(tried.jug), tried.jug.height)
  beak = cylinder_level(tried.jug, F64(tried.marks.beak))
  end = side + 12.0 + 92.0 * lettering
  glass.paint_wall(pen, [Point(side + 3.0, 0.0), Point(side + 3.0, brim)])
  glass.paint_beak_line(pen, [Point(-side, beak), Point(end, beak)])
  stroke_line(pen, [Point(side + 10.0, brim), Point(end, brim)], "#3f7482", 2.0)
}

// No slice holds what's above the brim, so that's painted where a taller cylinder would have held
// it. All of the spilled water is there.
fn paint_excess(pen: Pen, vessel: Jug, stack: [Layer]) {
  side = cylinder_radius(vessel)
  for layer in stack {
    from = max(layer.from, vessel.capacity)
    if layer.to <= from { continue }
    wall = [from, layer.to].map(volume => Point(side, cylinder_level(vessel, F64(volume))))
    fill_shape(pen, mirrored(wall), layer.filling.color)
  }
}

// How high the picture goes, with a label on top. A full jug that spills much can outgrow the crow.
pub fn peak(tried: Drop) -> F64 {
  cylinder_level(tried.jug, F64(tried.marks.water + tried.volume())) + 40.0
}

// These are placed from the middle of the cylinder's floor.
fn labels_of(tried: Drop, drunk: Drink, lettering: F64) -> List<Label> {
  unit = cylinder_level(tried.jug, 1.0)
  beside = cylinder_radius(tried.jug) + 12.0 + 46.0 * lettering
  (line, gap) = (22.0 * lettering, 14.0 * lettering)
  var labels: List<Label> = [
    Label { text: "brim {tried.marks.brim}", place: Point(beside, tried.jug.height + gap) },
    Label {
      text: "beak {tried.marks.beak}",
      place: Point(beside, F64(tried.marks.beak) * unit - 1.0 - gap),
      color: red_ink,
    },
  ]

  // The stone and the water always have their figures on them. Any other layer has one unless it's
  // empty, and if it's too thin for that, the figure goes above all the rest.
  figured = layers_of(tried, drunk).filter(layer => {
    layer.filling is :stone | :water or (layer.filling != :air and layer.volume() > 0)
  })

  var free = F64(figured.map(layer => layer.to).max() else 0) * unit + gap
  for layer in figured {
    var height = (F64(layer.from) + F64(layer.volume()) / 2.0) * unit
    if layer.filling is :stone | :water {
      height = max(height, line / 2.0)
    } else if F64(layer.volume()) * unit <= line {
      height = free
      free += line
    }

    labels.push(Label {
      text: "{layer.volume()} {layer.filling.word}",
      place: Point(0.0, height),
      color: layer.filling.writing,
    })
  }

  labels
}
