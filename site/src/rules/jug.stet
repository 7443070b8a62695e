// FROZEN, since it gives a link's jugs their sizes and levels (sieve.stet).
//
// The inside of a jug, and how its heights and volumes correspond.
import ./geometry { Point, height_holding, mix, unit_area }

pub const row_height = 4.0

// A jug is the same on both sides. Its wall has a corner every `row_height`, from the floor up.
pub type Jug {
  pub readonly capacity: Int,
  pub readonly height: F64,
  radii: List<F64>,
  areas_below: List<F64>,
}

// The jug is widened a hair, so that it holds a whole number of units.
pub fn Jug.new(radii: [F64]) -> Jug {
  require radii.size >= 2

  volume = running_areas(radii)[radii.size - 1] / unit_area
  widened = radii.map(radius => radius * volume.ceil() / volume)
  Jug {
    capacity: volume.ceil().to_int_clamped(),
    height: F64(radii.size - 1) * row_height,
    areas_below: running_areas(widened),
    radii: widened,
  }
}

fn running_areas(radii: [F64]) -> List<F64> {
  var areas: List<F64> = [0.0]
  for i in 1..radii.size {
    areas.push(areas[i - 1] + (radii[i - 1] + radii[i]) * row_height)
  }

  areas
}

fn Jug.row_at(self, height: F64) -> Int {
  (height / row_height).floor().to_int_clamped(0, @radii.size - 2)
}

// The distance from the middle to the wall. Above the brim, it stays that of the mouth.
pub fn Jug.radius_at(self, height: F64) -> F64 {
  row = @row_at(height)
  mix(@radii[row], @radii[row + 1], (height / row_height - F64(row)).clamp(0.0, 1.0))
}

pub fn Jug.mouth_radius(self) -> F64 { @radius_at(@height) }

pub fn Jug.volume_below(self, height: F64) -> F64 {
  level = height.clamp(0.0, @height)
  row = @row_at(level)
  in_row = (@radii[row] + @radius_at(level)) * (level - F64(row) * row_height)
  (@areas_below[row] + in_row) / unit_area
}

// How high this much would fill the jug.
pub fn Jug.level_of(self, volume: Int) -> F64 {
  height_holding(F64(volume), @height, height => @volume_below(height))
}

// The right-hand wall between two heights, from the bottom up.
pub fn Jug.wall(self, from: F64, to: F64) -> List<Point> {
  corners = List.filled_by(@radii.size, i => F64(i) * row_height).filter(y => from < y < to)
  ([from] + corners + [to]).map(y => Point(@radius_at(y), y))
}

pub fn Jug.outline(self) -> List<Point> { mirrored(@wall(0.0, @height)) }

// The polygon between a right-hand wall and its reflection.
pub fn mirrored(wall: [Point]) -> List<Point> {
  wall + wall.reversed().map(corner => Point(-corner.x, corner.y))
}
