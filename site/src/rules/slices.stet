// Cuts a jug into slices that each hold a whole number of units. Stacked in a plain cylinder, the
// same slices have heights that are in proportion to what they hold.
import ./geometry { Point, mix, unit_area }
import ./jug { Jug }

const slice_count = 10

// The part of a jug that fills after `from` units have gone in, and before `to` have.
pub data JugSlice { from: Int, to: Int } where from < to

pub fn JugSlice.volume(self) -> Int { @to - @from }

// The slices are about equally thick, so that it's plain how unequally they hold.
pub fn slices_of(jug: Jug) -> List<JugSlice> {
  claim result.sum(slice => slice.volume()) == jug.capacity
  claim result.size > 0 and result[0].from == 0 and result[result.size - 1].to == jug.capacity
  claim every i in 1..result.size { result[i].from == result[i - 1].to }

  heights = List.filled_by(slice_count, i => jug.height * F64(i) / F64(slice_count))
  cut(jug.capacity, heights.map(height => jug.volume_below(height).round().to_int_clamped()))
}

// Whatever cuts are asked for, the slices make up the whole jug, with no gap and no overlap.
fn cut(capacity: Int, cuts: [Int]) -> List<JugSlice> {
  require capacity > 0

  claim result.size > 0 and result[0].from == 0 and result[result.size - 1].to == capacity
  claim every i in 1..result.size { result[i].from == result[i - 1].to }
  claim result.sum(slice => slice.volume()) == capacity

  var slices = List<JugSlice>(), from = 0
  for to in cuts {
    if from < to < capacity {
      slices.push(JugSlice { from, to })
      from = to
    }
  }

  slices.push(JugSlice { from, to: capacity })
  slices
}

// The cylinder is as tall as the jug, and holds as much.
pub fn cylinder_radius(jug: Jug) -> F64 { F64(jug.capacity) * unit_area / jug.height / 2.0 }

pub fn cylinder_level(jug: Jug, volume: F64) -> F64 { jug.height * volume / F64(jug.capacity) }

// The right-hand wall of a slice, as `share` takes it from the jug's shape at 0 to the cylinder's
// at 1. Each thin layer narrows by as much as it thickens, so the slice's area never changes.
pub fn JugSlice.wall(self, jug: Jug, share: F64) -> List<Point> {
  jug.wall(jug.level_of(@from), jug.level_of(@to)).map(corner => {
    thickening = mix(1.0, corner.x / cylinder_radius(jug), share)
    height = mix(corner.y, cylinder_level(jug, jug.volume_below(corner.y)), share)
    Point(corner.x / thickening, height)
  })
}
