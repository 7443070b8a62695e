import ./geometry { Point, Pose }
import ./glassblower { Style }
import ./samples { blown, dropped, handful }

// A straight jug, 128 across and 320 high. It holds 160 units, and each raises the water by 2.
fn beaker() -> Jug { Jug(List.filled(81, 64.0)) }

fn into_beaker(water: Int, volumes: [Size]) -> Drop {
  Drop(beaker(), Marks { water, beak: 150, brim: 160 }, handful(volumes))
}

test "sunk stones raise the water by their volume" {
  drop = into_beaker(100, [20, 12, 5])
  expect drop.water_at(-1.0).level.is_near(200.0, 0.001)
  expect drop.final_water().level.is_near(274.0, 0.001)
  expect drop.is_all_submerged() and drop.outcome.verdict == :short(13)
}

test "what doesn't fit under the brim is spilled" {
  drop = into_beaker(130, [20, 12, 5])
  expect drop.final_water() == Water { level: 320.0, spilled: 7.0 }
  expect drop.outcome == Outcome { kept: 123, spilled: 7, verdict: :over(7) }
}

test "a heap can stand out of too little water" {
  drop = into_beaker(10, [20, 20, 20, 20])
  expect not drop.is_all_submerged()
  expect drop.final_water().level < 2.0 * (10.0 + 80.0)
}

test "a stone with only its top out of the water isn't submerged" {
  // Lying on its side, this stone is about 72 high, which is where 16 of water then stands.
  expect into_beaker(17, [20]).is_all_submerged()
  expect not into_beaker(15, [20]).is_all_submerged()
}

test "stones are left out once the jug is full of them" {
  drop = into_beaker(100, List.filled(12, 20))
  expect 5 <= drop.stones.size <= 7 and drop.left_out.size == 12 - drop.stones.size
  expect drop.film.resting().all(pose => pose.center.y <= 320.0)
}

// Whole, these stones would make 76 + 116 = 192, which is past the beak at 191. But 5 of them lie
// between the beak and the brim, and 2 stick out of the jug.
test "stone that rests between the beak and the brim doesn't help" {
  drop = dropped(20270109, :afternoon, [1, 3, 4, 6, 9, 10, 11])
  expect drop.volume() == 116 and drop.heap == Heap { below_beak: 109, below_brim: 114 }
  expect drop.outcome.verdict == :jammed and drop.lift() == 109
  expect drop.final_water().level < drop.jug.level_of(191)
  expect counted_room(drop, drop.film.resting(), drop.jug.height).is_near(201.0 - 114.0, 0.8)
}

fn encloses(corners: [Point], point: Point) -> Bool {
  for i, corner in corners {
    if (corners[(i + 1) % corners.size] - corner).cross(point - corner) < 0.0 { return false }
  }

  true
}

// Counts the squares of a fine grid that are in the jug, below a height and in no stone.
fn counted_room(drop: Drop, poses: [Pose], height: F64) -> F64 {
  outlines = List.filled_by(poses.size, i => drop.stones[i].outline_at(poses[i]))
  var squares = 0
  for row in 0..150 {
    for column in -80..80 {
      point = Point(2.0 * F64(column) + F64(row % 5) * 0.4, height * (F64(row) + 0.5) / 150.0)
      if point.x.abs() > drop.jug.radius_at(point.y) { continue }
      if not outlines.any(outline => encloses(outline, point)) { squares += 1 }
    }
  }

  F64(squares) * 2.0 * (height / 150.0) / 256.0
}

fn counted_water(drop: Drop, seconds: F64) -> F64 {
  counted_room(drop, drop.film.poses_at(seconds), drop.water_at(seconds).level)
}

test "all through the film, the water that shows and the water that's spilled add up" {
  jug = blown(:gourd, 3)
  marks = Marks { water: jug.capacity - 70, beak: jug.capacity - 10, brim: jug.capacity }
  drop = Drop(jug, marks, handful([21, 18, 15, 14, 11, 9, 4]))
  seconds = 0.23 * F64(each(0..16))
  expect (counted_water(drop, seconds) + drop.water_at(seconds).spilled).is_near(
    F64(marks.water),
    0.6,
  )
}

// The stones are 21, 20, 19 and so on. Twelve make a heap that stands above the beak of any jug.
fn heaped(style: Style, seed: Int, count: Int, room: Int) -> Drop {
  jug = blown(style, seed)
  stones = handful(List.filled_by(count, i => 21 - i))
  brim = jug.capacity
  Drop(jug, Marks { water: brim - room, beak: brim - 22, brim }, stones)
}

// The heap is rounded by up to half a unit, and the grid is good to about a quarter.
test "a tall heap is measured as a grid would count it, at the beak and at the brim" {
  drop = heaped(Style.all[each(0..Style.all.size)], 1, 12, 130)
  (marks, poses) = (drop.marks, drop.film.resting())
  expect drop.heap.below_beak < drop.heap.below_brim
  expect counted_room(drop, poses, drop.jug.level_of(marks.beak))
    .is_near(F64(marks.beak - drop.heap.below_beak), 0.8)

  // The brim's measure is of the jug at its fullest, since a heap can rebound.
  fullest = drop.film.frames.last_where(it => {
    units_below(drop.stones, it, drop.jug.height) == drop.heap.below_brim
  }) else panic("the heap is measured in some frame")

  expect counted_room(drop, fullest, drop.jug.height)
    .is_near(F64(marks.brim - drop.heap.below_brim), 0.8)
}

type StoneCount = Int where 0 <= it <= 16
type Room = Int where 60 <= it <= 160

// The verdict is in whole units, so it may differ from the picture by half of one.
test "the verdict never contradicts the water that shows" (
  style: Style,
  seed: u16,
  count: StoneCount,
  room: Room,
) {
  set_time_limit(120s)
  drop = heaped(style, seed, count, room)
  water = drop.final_water()
  past_beak = drop.jug.volume_below(water.level) - F64(drop.marks.beak)
  expect water.spilled.is_near(F64(drop.outcome.spilled), 0.501)
  missing = drop.marks.beak - drop.marks.water - drop.heap.below_beak
  if drop.outcome.verdict is :short(units) { expect past_beak < 0.501 - F64(units) }
  if drop.outcome.verdict == :jammed { expect past_beak < -0.499 }
  if drop.outcome.verdict != :just_enough and drop.outcome.spilled == 0 and missing > 0 {
    expect past_beak < 0.501 - F64(missing)
  } else {
    expect room_below(
      drop.jug,
      drop.stones,
      drop.film.resting(),
      drop.jug.level_of(drop.marks.beak),
    ) < F64(drop.marks.water) + 0.501
  }
}

// In each of these, the last stones knock the heap about after the water has reached the brim.
test "a puddle doesn't drain back into the jug when the stones rebound" {
  drop = dropped(20270392, :afternoon, [2, 3, 4, 5, 6, 7, 8, 9])
  expect units_below(drop.stones, drop.film.resting(), drop.jug.height) < drop.heap.below_brim - 1
  spills = List.filled_by(300, frame => drop.water_at(F64(frame) / 60.0).spilled)
  for frame in 1..spills.size { expect spills[frame] > spills[frame - 1] - 1e-9 }
  expect drop.outcome.spilled == 17
}

test "a drop that has spilled doesn't win when the stones rebound" {
  drop = dropped(20270188, :noon, [1, 2, 3, 4, 7, 8, 10, 11, 12])
  expect List.filled_by(300, frame => drop.water_at(F64(frame) / 60.0)).any(it => it.spilled > 0.9)
  expect drop.outcome.spilled == 1 and drop.outcome.verdict is :over(_)
}
