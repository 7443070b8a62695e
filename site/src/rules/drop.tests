import random

import ./geometry { Point }
import ./glassblower { blow }

// A straight jug, 128 across and 320 high. It holds 160 units, and each raises the water by 2.
fn beaker() -> Jug { Jug(List.filled(81, 64.0)) }

fn handful(volumes: [Size]) -> List<Stone> {
  var rng = random.new(1), stones = List<Stone>()
  for volume in volumes { stones.push(Stone(volume, edit rng)) }
  stones
}

fn into_beaker(water: Int, volumes: [Size]) -> Drop {
  Drop(beaker(), Marks { water, beak: 150, brim: 160 }, handful(volumes))
}

test "sunk stones raise the water by their volume" {
  drop = into_beaker(100, [20, 12, 5])
  expect drop.water_at(-1.0).level.is_near(200.0, 0.001)
  expect drop.final_water().level.is_near(274.0, 0.001)
  expect drop.is_all_submerged() and drop.outcome.verdict == :short(13)
}

test "what doesn't fit under the brim is spilled" {
  drop = into_beaker(130, [20, 12, 5])
  expect drop.final_water() == Water { level: 320.0, spilled: 7.0 }
  expect drop.outcome == Outcome { kept: 123, spilled: 7, verdict: :spilled(7) }
}

test "a heap can stand out of too little water" {
  drop = into_beaker(10, [20, 20, 20, 20])
  expect not drop.is_all_submerged()
  expect drop.final_water().level < 2.0 * (10.0 + 80.0)
}

test "stones are left out once the jug is full of them" {
  drop = into_beaker(100, List.filled(12, 20))
  expect 5 <= drop.stones.size <= 7 and drop.left_out == 12 - drop.stones.size
  expect drop.film.resting().all(pose => pose.center.y <= 320.0)
}

fn encloses(corners: [Point], point: Point) -> Bool {
  for i, corner in corners {
    if (corners[(i + 1) % corners.size] - corner).cross(point - corner) < 0.0 { return false }
  }

  true
}

// Counts the squares of a fine grid that are in the jug, under the surface and in no stone.
fn counted_water(drop: Drop, seconds: F64) -> F64 {
  (poses, level) = (drop.film.poses_at(seconds), drop.water_at(seconds).level)
  outlines = List.filled_by(poses.size, i => drop.stones[i].outline_at(poses[i]))
  var squares = 0
  for row in 0..150 {
    for column in -80..80 {
      point = Point(2.0 * F64(column) + F64(row % 5) * 0.4, level * (F64(row) + 0.5) / 150.0)
      if point.x.abs() > drop.jug.radius_at(point.y) { continue }
      if not outlines.any(outline => encloses(outline, point)) { squares += 1 }
    }
  }

  F64(squares) * 2.0 * (level / 150.0) / 256.0
}

test "all through the film, the water that shows and the water that's spilled add up" {
  var rng = random.new(3)
  jug = blow(:gourd, edit rng)
  marks = Marks { water: jug.capacity - 70, beak: jug.capacity - 10, brim: jug.capacity }
  drop = Drop(jug, marks, handful([21, 18, 15, 14, 11, 9, 4]))
  seconds = 0.23 * F64(each(0..16))
  expect (counted_water(drop, seconds) + drop.water_at(seconds).spilled).is_near(
    F64(marks.water),
    0.6,
  )
}
