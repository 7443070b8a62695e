// One try: some stones go into a jug, and the water is judged by where they come to rest.
import ./geometry { Pose, height_holding }
import ./jug { Jug }
import ./stone { Stone }
import ./tumble { Film }
import ./water { Heap, Marks, Outcome }

pub type Drop {
  pub readonly jug: Jug,
  pub readonly marks: Marks,
  pub readonly stones: List<Stone>,  // Those that went in, in the order that they fell.
  pub readonly left_out: Int,  // How many more were offered, and found the jug full of stones.
  pub readonly film: Film,
  pub readonly heap: Heap,
  pub readonly outcome: Outcome,
}
  claim @outcome == @marks.outcome(@heap)
  claim @outcome.kept + @outcome.spilled == @marks.water

pub fn Drop.new(jug: Jug, marks: Marks, offered: [Stone]) -> Drop {
  claim result.marks == marks and identical(result.jug, jug)
  claim result.left_out >= 0 and result.stones.size + result.left_out == offered.size
  claim identical(result.stones[..], offered[..result.stones.size])

  var count = offered.size
  var film = tumble.film(jug, marks.water, offered)
  while count > 0 and overflow(jug, film) > 0 {
    // Fewer stones may not jam where more did, so only half of the overflow is given up at a time.
    count = max(0, count - (overflow(jug, film) + 1) / 2)
    film = tumble.film(jug, marks.water, offered[..count])
  }

  stones = offered[..count]
  heap = measure_heap(jug, marks, stones, film.resting())
  Drop {
    jug,
    marks,
    stones,
    left_out: offered.size - count,
    film,
    heap,
    outcome: marks.outcome(heap),
  }
}

// How many stones end up more out of the jug than in it.
fn overflow(jug: Jug, film: Film) -> Size {
  film.resting().count(pose => pose.center.y > jug.height)
}

// A heap that breaks the surface is measured to the nearest unit.
fn measure_heap(jug: Jug, marks: Marks, stones: [Stone], poses: [Pose]) -> Heap {
  below_brim = stone_below(stones, poses, jug.height).round().to_int_clamped(0)
  below_beak = stone_below(stones, poses, jug.level_of(marks.beak)).round()
  Heap { below_beak: below_beak.to_int_clamped(0, below_brim), below_brim }
}

fn stone_below(stones: [Stone], poses: [Pose], height: F64) -> F64 {
  var volume = 0.0
  for i, pose in poses { volume += stones[i].volume_below(pose, height) }
  volume
}

// Where the water is at one moment of the film.
pub data Water { level: F64, spilled: F64 }

pub fn Drop.water_at(self, seconds: F64) -> Water {
  poses = @film.poses_at(seconds)
  water = F64(@marks.water)
  Water {
    level: height_holding(water, @jug.height, height => @room_below(poses, height)),
    spilled: max(0.0, water - @room_below(poses, @jug.height)),
  }
}

fn Drop.room_below(self, poses: [Pose], height: F64) -> F64 {
  @jug.volume_below(height) - stone_below(@stones, poses, height)
}

pub fn Drop.final_water(self) -> Water { @water_at(@film.seconds()) }

pub fn Drop.is_all_submerged(self) -> Bool {
  level = @final_water().level
  for i, pose in @film.resting() {
    if @stones[i].outline_at(pose).any(corner => corner.y > level) { return false }
  }

  true
}

pub fn Drop.volume(self) -> Int { @stones.sum(stone => stone.volume) }

// The volume of stone that the verdict went by.
pub fn Drop.lift(self) -> Int {
  claim match @outcome.verdict {
    :short(units) => @marks.water + result + units == @marks.beak
    :just_enough => @marks.beak <= @marks.water + result <= @marks.brim
    :spilled(units) => @outcome.kept == 0 or @marks.water + result - units == @marks.brim
  }

  if @outcome.verdict is :spilled(_) { @heap.below_brim } else { @heap.below_beak }
}
