// One try: some stones go into a jug, and are judged by their total and by where they go.
import ./admission { Turn, admit, headroom, stones_left_out, stones_let_in }
import ./geometry { mix }
import ./jug { Jug }
import ./measure { are_below, level_around, measure_heap, room_below, units_below }
import ./stone { Stone }
import ./tumble { Film }
import ./water { Heap, Marks, Outcome }

pub type Drop {
  pub readonly jug: Jug,
  pub readonly marks: Marks,
  pub readonly turns: List<Turn>,      // What became of each stone that was offered.
  pub readonly stones: List<Stone>,    // Those that went in, in the order that they fell.
  pub readonly left_out: List<Stone>,  // The others, which didn't fit.
  pub readonly total: Int,             // The volume of all that were offered.
  pub readonly film: Film,
  pub readonly heap: Heap,
  pub readonly outcome: Outcome,
  spills: List<F64>,  // How much has spilled by each frame of the film.
  under_water: Int,   // How much stone the water covers in the end.
}
  // These two only save sorting the turns again for each frame that's painted.
  claim identical(@stones, stones_let_in(@turns)) and identical(@left_out, stones_left_out(@turns))

  claim @total == @stones.sum(stone => stone.volume) + @left_out.sum(stone => stone.volume)
  claim @heap.below_brim <= @stones.sum(stone => stone.volume) <= @total
  claim @outcome == @marks.outcome(@heap, @total)
  claim @outcome.kept + @outcome.spilled == @marks.water
  claim @film.resting().size == @stones.size
  claim every poses in @film.frames { poses.size <= @stones.size }

  // Once a stone has reached the jug, no part of it is ever higher than the crow's head.
  claim every poses in @film.frames {
    every i, pose in poses {
      not (pose.center.y + @stones[i].radius > @jug.height + headroom)
    }
  }

  // The heap is measured at the brim when the jug is fullest, and at the beak when the film ends.
  claim every poses in @film.frames { units_below(@stones, poses, @jug.height) <= @heap.below_brim }
  claim any poses in @film.frames { units_below(@stones, poses, @jug.height) == @heap.below_brim }
  claim @heap.below_beak
    == min(@heap.below_brim, units_below(@stones, @film.resting(), @jug.level_of(@marks.beak)))

  // Spilled water stays spilled: the water that's kept had room in the jug all through the film.
  claim every poses in @film.frames {
    @outcome.kept == 0 or @outcome.kept + units_below(@stones, poses, @jug.height) <= @marks.brim
  }

pub fn Drop.new(jug: Jug, marks: Marks, offered: [Stone]) -> Drop {
  claim result.marks == marks and identical(result.jug, jug)
  claim result.total == offered.sum(stone => stone.volume)
  claim result.stones.size + result.left_out.size == offered.size

  // admission.stet has the claims about which stones go in, and these two carry them over.
  claim identical(result.turns, admit(jug, marks.water, offered).turns)
  claim identical(result.film, admit(jug, marks.water, offered).film)

  // Stones that all lie below the beak are judged by their total alone.
  spec is_low = every height in [jug.level_of(marks.beak), jug.height] {
    are_below(result.stones, result.film.resting(), height)
  }

  claim if is_low {
    result.heap.below_beak == result.stones.sum(stone => stone.volume) == result.heap.below_brim
  }

  admitted = admit(jug, marks.water, offered)
  (turns, film) = (admitted.turns, admitted.film)
  (stones, left_out) = (stones_let_in(turns), stones_left_out(turns))
  proof admission.each_stone_is_in_or_out(turns, offered)
  total = offered.sum(stone => stone.volume)
  heap = measure_heap(jug, marks, stones, film)
  spills = measure_spills(jug, marks, stones, film)
  level = level_around(jug, stones, film.resting(), F64(marks.water) - spills[spills.size - 1])
  Drop {
    jug,
    marks,
    turns,
    stones,
    left_out,
    total,
    film,
    heap,
    outcome: marks.outcome(heap, total),
    spills,
    under_water: units_below(stones, film.resting(), level),
  }
}

// Stones that rebound make room again, but the water that they pushed out doesn't come back.
fn measure_spills(jug: Jug, marks: Marks, stones: [Stone], film: Film) -> List<F64> {
  var spills = List<F64>(), spilled = 0.0
  for poses in film.frames {
    spilled = max(spilled, F64(marks.water) - room_below(jug, stones, poses, jug.height))
    spills.push(spilled)
  }

  spills
}

// Where the water is at one moment of the film.
pub data Water { level: F64, spilled: F64 }

pub fn Drop.water_at(self, seconds: F64) -> Water {
  (frame, next, share) = @film.frames_around(seconds)
  spilled = mix(@spills[frame], @spills[next], share)
  level = level_around(@jug, @stones, @film.poses_at(seconds), F64(@marks.water) - spilled)
  Water { level, spilled }
}

pub fn Drop.final_water(self) -> Water { @water_at(@film.seconds()) }

pub fn Drop.is_all_submerged(self) -> Bool {
  claim result == every i, pose in @film.resting() {
    every corner in @stones[i].outline_at(pose) { corner.y <= @final_water().level }
  }

  level = @final_water().level
  for i, pose in @film.resting() {
    if not @stones[i].outline_at(pose).all(corner => corner.y <= level) { return false }
  }

  true
}

pub fn Drop.volume(self) -> Int { @stones.sum(stone => stone.volume) }

// The volume of stone that explains where the water is. Water that spilled or stayed low goes by
// the mark that it missed, and water between the two marks by where it stands.
pub fn Drop.lift(self) -> Int {
  claim 0 <= result <= @volume()
  claim if @outcome.spilled > 0 {
    @outcome.kept == 0 or @marks.water + result - @outcome.spilled == @marks.brim
  } else if @marks.water + @heap.below_beak >= @marks.beak {
    @marks.beak <= @marks.water + result <= @marks.brim
  } else {
    result == @heap.below_beak
  }

  if @outcome.spilled > 0 {
    @heap.below_brim
  } else if @marks.is_reached_by(@heap) {
    @under_water.clamp(@heap.below_beak, @heap.below_brim)
  } else {
    @heap.below_beak
  }
}

// The volume of stone that went in, and sat too high to lift any water.
pub fn Drop.too_high(self) -> Int {
  // No part of the pick goes unexplained.
  claim result >= 0 and @lift() + result + @left_out.sum(stone => stone.volume) == @total

  @volume() - @lift()
}

// However the stones come to lie, a crow never drinks from too little of them, and water never
// spills from a jug that has room for them all.
pub proof fn no_heap_counts_for_more_than_its_stones(tried: Drop) {
  spec total = tried.marks.water + tried.stones.sum(stone => stone.volume)
  claim if tried.outcome.verdict == :just_enough { total >= tried.marks.beak }
  claim if tried.outcome.spilled > 0 { total - tried.outcome.spilled >= tried.marks.brim }
}
