// One try: some stones go into a jug, and are judged by their total and by where they go.
import ./geometry { Point, Pose, mix }
import ./jug { Jug }
import ./measure { are_below, level_around, measure_heap, room_below, units_below }
import ./stone { Stone }
import ./tumble { Film, Toss }
import ./water { Heap, Marks, Outcome }

// How far above the brim the middle of the standing crow's head is.
pub const headroom = 125.0

pub type Drop {
  pub readonly jug: Jug,
  pub readonly marks: Marks,
  pub readonly stones: List<Stone>,    // Those that went in, in the order that they fell.
  pub readonly admitted: List<Int>,    // Where each of them was among those that were offered.
  pub readonly tosses: List<Toss>,     // How each of them was let go.
  pub readonly left_out: List<Stone>,  // The others that were offered, which didn't fit.
  pub readonly refused: List<Int>,     // Where each of those was.
  pub readonly total: Int,             // The volume of all that were offered.
  pub readonly film: Film,
  pub readonly heap: Heap,
  pub readonly outcome: Outcome,
  spills: List<F64>,  // How much has spilled by each frame of the film.
  under_water: Int,   // How much stone the water covers in the end.
}
  claim @total == @stones.sum(stone => stone.volume) + @left_out.sum(stone => stone.volume)
  claim @heap.below_brim <= @stones.sum(stone => stone.volume) <= @total
  claim @outcome == @marks.outcome(@heap, @total)
  claim @outcome.kept + @outcome.spilled == @marks.water
  claim @film.resting().size == @stones.size
  claim every poses in @film.frames { poses.size <= @stones.size }

  // Once a stone has reached the jug, no part of it is ever higher than the crow's head.
  claim every poses in @film.frames {
    every i, pose in poses {
      not (pose.center.y + @stones[i].radius > @jug.height + headroom)
    }
  }

  // The heap is measured at the brim when the jug is fullest, and at the beak when the film ends.
  claim every poses in @film.frames { units_below(@stones, poses, @jug.height) <= @heap.below_brim }
  claim any poses in @film.frames { units_below(@stones, poses, @jug.height) == @heap.below_brim }
  claim @heap.below_beak
    == min(@heap.below_brim, units_below(@stones, @film.resting(), @jug.level_of(@marks.beak)))

  // Spilled water stays spilled: the water that's kept had room in the jug all through the film.
  claim every poses in @film.frames {
    @outcome.kept == 0 or @outcome.kept + units_below(@stones, poses, @jug.height) <= @marks.brim
  }

pub fn Drop.new(jug: Jug, marks: Marks, offered: [Stone]) -> Drop {
  claim result.marks == marks and identical(result.jug, jug)
  claim result.total == offered.sum(stone => stone.volume)
  claim result.stones.size + result.left_out.size == offered.size
  claim is_selection(result.stones, result.admitted, offered)
  claim is_selection(result.left_out, result.refused, offered)
  claim every index in result.refused { not result.admitted.has(index) }

  // Of all the trials, the film that's kept is the one of just those stones.
  claim identical(result.film, tumble.film(jug, marks.water, result.stones, result.tosses))

  // Stones that all lie below the beak are judged by their total alone.
  spec is_low = every height in [jug.level_of(marks.beak), jug.height] {
    are_below(result.stones, result.film.resting(), height)
  }

  claim if is_low {
    result.heap.below_beak == result.stones.sum(stone => stone.volume) == result.heap.below_brim
  }

  // Stones are held back only from a pick that overflows, and none is left lying on top of the jug.
  claim if result.left_out.size > 0 {
    overflow(jug, offered, film_of(jug, marks.water, offered)) > 0
  }

  claim every pose in result.film.resting() { not (pose.center.y > jug.height) }

  // A stone is left out only if it doesn't fit on those that went in before it.
  claim every index in 0..offered.size {
    result.admitted.has(index)
      or if has_no_room(
        jug,
        marks.water,
        ahead_of(index, result.stones, result.admitted),
        ahead_of(index, result.tosses, result.admitted),
        offered[index],
      ) returns is_full {
        is_full
      }
  }

  Admission { stones, admitted, tosses, film, left_out, refused } = admit(jug, marks.water, offered)
  total = offered.sum(stone => stone.volume)
  heap = measure_heap(jug, marks, stones, film)
  spills = measure_spills(jug, marks, stones, film)
  level = level_around(jug, stones, film.resting(), F64(marks.water) - spills[spills.size - 1])
  Drop {
    jug,
    marks,
    stones,
    admitted,
    tosses,
    left_out,
    refused,
    total,
    film,
    heap,
    outcome: marks.outcome(heap, total),
    spills,
    under_water: units_below(stones, film.resting(), level),
  }
}

// Each of the stones is the one that was offered at its index, and they're in the same order.
spec fn is_selection(stones: [Stone], indexes: [Int], offered: [Stone]) -> Bool {
  indexes.size == stones.size
    and (every turn, index in indexes {
      0 <= index < offered.size and identical(stones[turn], offered[index])
    })
    and every turn in 1..indexes.size { indexes[turn - 1] < indexes[turn] }
}

// The part of a selection that was offered before this index.
spec fn ahead_of<T>(index: Int, items: [T], indexes: [Int]) -> [T] {
  items[..min(items.size, indexes.count(other => other < index))]
}

// The stone overflows when it follows the others in, and again when it's aimed at any gap that they
// leave in the mouth.
spec fn has_no_room(jug: Jug, water: Int, inside: [Stone], tosses: [Toss], stone: Stone) -> Bool {
  heap = tumble.film(jug, water, inside, tosses).resting()
  fall_with(jug, water, inside, tosses, stone, :when_clear) is none
    and if gap_for(stone, jug, inside, heap) is some(x) {
      fall_with(jug, water, inside, tosses, stone, :aimed(x)) is none
    }
}

// The stones that go in, with their indexes, tosses and fall, and those that don't, with their
// indexes.
data Admission {
  stones: List<Stone>,
  admitted: List<Int>,
  tosses: List<Toss>,
  film: Film,
  left_out: List<Stone>,
  refused: List<Int>,
}

// A smaller stone may fit where a larger one didn't, so each that is left over gets its own trials.
fn admit(jug: Jug, water: Int, offered: [Stone]) -> Admission {
  (count, first_film) = first_that_fit(jug, water, offered)
  var stones: List<Stone> = offered[..count], film = first_film
  var admitted = List.filled_by(count, index => Int(index))
  var tosses = List.filled(count, Toss.when_clear)
  var left_out = List<Stone>(), refused = List<Int>()
  for index in count..offered.size {
    invariant admitted.size == stones.size and admitted.all(other => other < index)
    invariant tosses.size == stones.size
      and identical(film, tumble.film(jug, water, stones, tosses))
    invariant stones.size + left_out.size == index and stones.size >= count
    invariant stones.sum(stone => stone.volume) + left_out.sum(stone => stone.volume)
      == offered[..index].sum(stone => stone.volume)
    invariant every earlier in 0..index {
      admitted.has(earlier)
        or if has_no_room(
          jug,
          water,
          ahead_of(earlier, stones, admitted),
          ahead_of(earlier, tosses, admitted),
          offered[earlier],
        ) returns is_full {
          is_full
        }
    }

    prove admitted.count(other => other < index) == admitted.size
    prove identical(ahead_of(index, stones, admitted), stones[..])
    prove identical(ahead_of(index, tosses, admitted), tosses[..])
    some((toss, trial)) = way_in(jug, water, stones, tosses, film, offered[index]) else {
      left_out.push(offered[index])
      refused.push(index)
      continue
    }

    spec was_stones = stones
    spec was_tosses = tosses
    spec was_admitted = admitted
    stones.push(offered[index])
    tosses.push(toss)
    admitted.push(index)
    prove every earlier in 0..index {
      identical(ahead_of(earlier, stones, admitted), ahead_of(earlier, was_stones, was_admitted))
        and identical(
          ahead_of(earlier, tosses, admitted),
          ahead_of(earlier, was_tosses, was_admitted),
        )
    }

    film = trial
  }

  Admission { stones, admitted, tosses, film, left_out, refused }
}

// How one more stone can go in after those of this film, and the fall of them all. One that simply
// follows them can land on the wrong side of the heap, or wedge it before it has sunk.
fn way_in(
  jug: Jug,
  water: Int,
  inside: [Stone],
  tosses: [Toss],
  film: Film,
  stone: Stone,
) -> (Toss, Film)? {
  if fall_with(jug, water, inside, tosses, stone, :when_clear) is some(trial) {
    return (:when_clear, trial)
  }

  aimed = Toss.aimed(try gap_for(stone, jug, inside, film.resting()))
  (aimed, try fall_with(jug, water, inside, tosses, stone, aimed))
}

// The fall of one more stone after these, or none if it overflows.
fn fall_with(
  jug: Jug,
  water: Int,
  inside: [Stone],
  tosses: [Toss],
  stone: Stone,
  toss: Toss,
) -> Film? {
  stones = inside + [stone]
  film = tumble.film(jug, water, stones, tosses + [toss])
  if overflow(jug, stones, film) > 0 { none } else { film }
}

// Where in the mouth the circle around this stone can be lowered farthest, if that takes its middle
// below the brim.
fn gap_for(stone: Stone, jug: Jug, inside: [Stone], poses: [Pose]) -> F64? {
  var corners = List<Point>()
  for i, pose in poses { corners.extend(inside[i].outline_at(pose)) }

  var gap: F64? = none, lowest = jug.height
  for tenths in -10..=10 {
    x = (jug.mouth_radius() - stone.radius) * F64(tenths) / 10.0
    var landing = 0.0
    for corner in corners {
      squared_rise = stone.radius.powi(2) - (corner.x - x).powi(2)
      if squared_rise > 0.0 { landing = max(landing, corner.y + squared_rise.sqrt()) }
    }

    if landing < lowest {
      gap = x
      lowest = landing
    }
  }

  gap
}

// The fall of stones that each follow the last as soon as they can.
fn film_of(jug: Jug, water: Int, stones: [Stone]) -> Film {
  tumble.film(jug, water, stones, List.filled(stones.size, Toss.when_clear))
}

// How many of the first stones fit in the jug together, and their fall.
fn first_that_fit(jug: Jug, water: Int, offered: [Stone]) -> (Int, Film) {
  claim result.0 == offered.size or overflow(jug, offered, film_of(jug, water, offered)) > 0

  var count = offered.size
  var film = film_of(jug, water, offered)
  while count > 0 and overflow(jug, offered[..count], film) > 0 {
    // Fewer stones may not jam where more did, so only half of the overflow is given up at a time.
    count = max(0, count - (overflow(jug, offered[..count], film) + 1) / 2)
    film = film_of(jug, water, offered[..count])
  }

  (count, film)
}

// How many stones end up more out of the jug than in it. A heap that backs up past the crow's head
// on the way has one stone too many, even if it sinks later.
fn overflow(jug: Jug, stones: [Stone], film: Film) -> Size {
  outside = film.resting().count(pose => pose.center.y > jug.height)
  if outside > 0 or film.frames.all(poses => are_below_head(jug, stones, poses)) {
    outside
  } else {
    1
  }
}

fn are_below_head(jug: Jug, stones: [Stone], poses: [Pose]) -> Bool {
  for i, pose in poses {
    if pose.center.y + stones[i].radius > jug.height + headroom { return false }
  }

  true
}

// Stones that rebound make room again, but the water that they pushed out doesn't come back.
fn measure_spills(jug: Jug, marks: Marks, stones: [Stone], film: Film) -> List<F64> {
  var spills = List<F64>(), spilled = 0.0
  for poses in film.frames {
    spilled = max(spilled, F64(marks.water) - room_below(jug, stones, poses, jug.height))
    spills.push(spilled)
  }

  spills
}

// Where the water is at one moment of the film.
pub data Water { level: F64, spilled: F64 }

pub fn Drop.water_at(self, seconds: F64) -> Water {
  (frame, next, share) = @film.frames_around(seconds)
  spilled = mix(@spills[frame], @spills[next], share)
  level = level_around(@jug, @stones, @film.poses_at(seconds), F64(@marks.water) - spilled)
  Water { level, spilled }
}

pub fn Drop.final_water(self) -> Water { @water_at(@film.seconds()) }

pub fn Drop.is_all_submerged(self) -> Bool {
  claim result == every i, pose in @film.resting() {
    every corner in @stones[i].outline_at(pose) { corner.y <= @final_water().level }
  }

  level = @final_water().level
  for i, pose in @film.resting() {
    if not @stones[i].outline_at(pose).all(corner => corner.y <= level) { return false }
  }

  true
}

pub fn Drop.volume(self) -> Int { @stones.sum(stone => stone.volume) }

// The volume of stone that explains where the water is. Water that spilled or stayed low goes by
// the mark that it missed, and water between the two marks by where it stands.
pub fn Drop.lift(self) -> Int {
  claim 0 <= result <= @volume()
  claim if @outcome.spilled > 0 {
    @outcome.kept == 0 or @marks.water + result - @outcome.spilled == @marks.brim
  } else if @marks.water + @heap.below_beak >= @marks.beak {
    @marks.beak <= @marks.water + result <= @marks.brim
  } else {
    result == @heap.below_beak
  }

  if @outcome.spilled > 0 {
    @heap.below_brim
  } else if @marks.is_reached_by(@heap) {
    @under_water.clamp(@heap.below_beak, @heap.below_brim)
  } else {
    @heap.below_beak
  }
}

// The volume of stone that went in, and sat too high to lift any water.
pub fn Drop.too_high(self) -> Int {
  // No part of the pick goes unexplained.
  claim result >= 0 and @lift() + result + @left_out.sum(stone => stone.volume) == @total

  @volume() - @lift()
}

// However the stones come to lie, a crow never drinks from too little of them, and water never
// spills from a jug that has room for them all.
pub proof fn no_heap_counts_for_more_than_its_stones(tried: Drop) {
  spec total = tried.marks.water + tried.stones.sum(stone => stone.volume)
  claim if tried.outcome.verdict == :just_enough { total >= tried.marks.beak }
  claim if tried.outcome.spilled > 0 { total - tried.outcome.spilled >= tried.marks.brim }
}
