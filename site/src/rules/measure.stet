// FROZEN, since the sieve judges its trial falls by it (sieve.stet).
//
// How much of a heap of stones lies below a height, and how high the water stands among them.
import ./geometry { Pose, height_holding }
import ./jug { Jug }
import ./stone { Side, Stone }
import ./tumble { Film }
import ./water { Heap, Marks }

pub fn measure_heap(jug: Jug, marks: Marks, stones: [Stone], film: Film) -> Heap {
  proved require film.frames.size > 0 and every poses in film.frames { poses.size <= stones.size }

  in_jug = film.frames.map(poses => units_below(stones, poses, jug.height))
  below_brim = in_jug.max() else panic("a film has at least one frame")
  below_beak = units_below(stones, film.resting(), jug.level_of(marks.beak))
  Heap { below_beak: min(below_beak, below_brim), below_brim }
}

// Only the stones that cross the height have to be measured, which is done to the nearest unit.
pub fn units_below(stones: [Stone], poses: [Pose], height: F64) -> Int {
  proved require poses.size <= stones.size

  // A stone that is all below counts in full, and one that is all above counts for nothing.
  spec sunk = volume_on(:below, stones, poses, height)
  claim sunk <= result <= sunk + volume_on(:across, stones, poses, height)
  claim 0 <= result <= stones.sum(stone => stone.volume)
  claim if are_below(stones, poses, height) { result == stones.sum(stone => stone.volume) }

  var whole = 0, crossing = 0, parts = 0.0
  for i, pose in poses {
    match stones[i].side_of(pose, height) {
      :below => whole += stones[i].volume
      :across => {
        crossing += stones[i].volume
        parts += stones[i].volume_below(pose, height)
      }
      :above => {}
    }
  }

  whole + parts.round().to_int_clamped(0, crossing)
}

spec fn volume_on(side: Side, stones: [Stone], poses: [Pose], height: F64) -> Int {
  require poses.size <= stones.size

  last = poses.size - 1
  if last < 0 { return 0 }
  volume = if stones[last].side_of(poses[last], height) == side { stones[last].volume } else { 0 }
  volume_on(side, stones, poses[..last], height) + volume
}

pub spec fn are_below(stones: [Stone], poses: [Pose], height: F64) -> Bool {
  poses.size == stones.size
    and every i, stone in stones { stone.side_of(poses[i], height) == :below }
}

pub fn room_below(jug: Jug, stones: [Stone], poses: [Pose], height: F64) -> F64 {
  var taken = 0.0
  for i, pose in poses { taken += stones[i].volume_below(pose, height) }
  jug.volume_below(height) - taken
}

// How high this much water stands among the stones.
pub fn level_around(jug: Jug, stones: [Stone], poses: [Pose], water: F64) -> F64 {
  height_holding(water, jug.height, height => room_below(jug, stones, poses, height))
}
