import random

type SmallVolume = Int where 1 <= it <= 40

fn stone_of(volume: Size, seed: Int) -> Stone {
  var rng = random.new(seed)
  Stone(volume, edit rng)
}

test "an outline encloses its stone's volume, however it lies" (
  volume: SmallVolume,
  seed: u16,
  x: i8,
  y: i8,
  turn: u8,
) {
  pose = Pose { center: Point(F64(x), F64(y)), angle: F64(turn) }
  expect area(stone_of(volume, seed).outline_at(pose)).is_near(F64(volume) * 256.0, 1e-6)
}

test "a stone is convex, which collisions rely on" (volume: SmallVolume, seed: u16) {
  outline = stone_of(volume, seed).outline
  for i, corner in outline {
    (next, after) = (outline[(i + 1) % outline.size], outline[(i + 2) % outline.size])
    expect (next - corner).cross(after - next) > 0.0
  }
}

test "the farthest point is on the outline that is drawn" (seed: u16, turn: u8, direction: u8) {
  stone = stone_of(12, seed)
  pose = Pose { center: Point(5.0, 70.0), angle: F64(turn) }
  along = Point.toward(F64(direction))
  reach = stone.farthest(pose, F64(direction)).dot(along)
  expect stone.outline_at(pose).all(corner => corner.dot(along) <= reach + 1e-6)
  expect stone.outline_at(pose).any(corner => corner.dot(along) >= reach - 0.3)
}

test "a stone displaces only its part below the surface" (seed: u16) {
  stone = stone_of(10, seed)
  expect stone.volume_below(Pose {}, -50.0) == 0.0
  expect stone.volume_below(Pose {}, 0.0).is_near(5.0, 0.5)
  expect stone.volume_below(Pose {}, 50.0) == 10.0
}

test "what a stone displaces grows with the height, just as its outline does" (
  seed: u16,
  turn: u8,
) {
  stone = stone_of(21, seed)
  pose = Pose { center: Point(5.0, 70.0), angle: F64(turn) }
  outline = stone.outline_at(pose)
  for height in List.filled_by(61, i => 10.0 + 2.0 * F64(i)) {
    expect stone.volume_below(pose, height).is_near(area(part_below(outline, height)) / 256.0, 1e-6)
  }
}
