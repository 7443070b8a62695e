// Decides by trial falls which stones go into a jug, and how each is let go.
import ./geometry { Point, Pose }
import ./jug { Jug }
import ./stone { Stone }
import ./tumble { Film, Toss }

// How far above the brim the middle of the standing crow's head is.
pub const headroom = 125.0

// `toss` is how the stone is let go, or none if it doesn't fit and stays on the ground.
pub data Turn { stone: Stone, toss: Toss? }

pub fn Turn.goes_in(self) -> Bool { @toss is not none }

pub fn stones_let_in(turns: [Turn]) -> List<Stone> {
  turns.filter(turn => turn.goes_in()).map(turn => turn.stone)
}

pub fn stones_left_out(turns: [Turn]) -> List<Stone> {
  turns.filter(turn => not turn.goes_in()).map(turn => turn.stone)
}

pub proof fn each_stone_is_in_or_out(turns: [Turn], offered: [Stone]) {
  require turns.size == offered.size
    and every i, turn in turns { identical(turn.stone, offered[i]) }

  claim stones_let_in(turns).size + stones_left_out(turns).size == offered.size
  claim stones_let_in(turns).sum(stone => stone.volume)
      + stones_left_out(turns).sum(stone => stone.volume)
    == offered.sum(stone => stone.volume)
  claim stones_left_out(turns).sum(stone => stone.volume) >= 0

  last = turns.size - 1
  if last >= 0 { each_stone_is_in_or_out(turns[..last], offered[..last]) }
}

// The turns that have been taken at a jug with this much water.
pub type Admission { jug: Jug, water: Int, pub readonly turns: List<Turn>, pub readonly film: Film }
  // Of all the trials, the film that's kept is the one of just the stones that went in.
  claim identical(@film, tumble.film(@jug, @water, stones_let_in(@turns), tosses_of(@turns)))
  claim @film.resting().size == stones_let_in(@turns).size
  claim @film.frames.size > 0
  claim every poses in @film.frames { poses.size <= stones_let_in(@turns).size }

  // None of them is left lying on top of the jug, or ever rises past the crow's head.
  claim every pose in @film.resting() { not (pose.center.y > @jug.height) }
  claim every poses in @film.frames { are_below_head(@jug, stones_let_in(@turns), poses) }

// A smaller stone may fit where a larger one didn't, so each that is left over gets its own trials.
pub fn admit(jug: Jug, water: Int, offered: [Stone]) -> Admission {
  claim identical(result.jug, jug) and result.water == water

  // Each stone has one turn, in the order that they were offered.
  claim result.turns.size == offered.size
  claim every i, turn in result.turns { identical(turn.stone, offered[i]) }

  // Stones are held back only from a pick that overflows.
  claim if result.turns.any(turn => not turn.goes_in()) {
    not fits(jug, offered, film_of(jug, water, one_after_another(offered)))
  }

  // A stone is left out only if it doesn't fit on those that went in before it. `has_no_room` makes
  // trial falls, and it isn't proved that a fall always ends without a panic. So `returns` limits
  // the claim to the calls that give an answer, and that answer has to be true.
  claim every i, turn in result.turns {
    turn.goes_in()
      or if has_no_room(jug, water, result.turns[..i], turn.stone) returns is_full { is_full }
  }

  var so_far = first_that_fit(jug, water, offered)
  for next in so_far.turns.size..offered.size { so_far.offer(offered[next]) }

  so_far
}

// The stone overflows when it follows the others in, and again when it's aimed at any gap that they
// leave in the mouth.
spec fn has_no_room(jug: Jug, water: Int, earlier: [Turn], stone: Stone) -> Bool {
  heap = tumble.film(jug, water, stones_let_in(earlier), tosses_of(earlier)).resting()
  fall_with(jug, water, earlier, Turn { stone, toss: :when_clear }) is none
    and if gap_for(stone, jug, stones_let_in(earlier), heap) is some(x) {
      fall_with(jug, water, earlier, Turn { stone, toss: :aimed(x) }) is none
    }
}

// The turns of the first stones that fit in the jug together.
fn first_that_fit(jug: Jug, water: Int, offered: [Stone]) -> Admission {
  claim identical(result.jug, jug) and result.water == water
  claim result.turns.size <= offered.size
  claim identical(result.turns, one_after_another(offered[..result.turns.size]))
  claim result.turns.size == offered.size
    or not fits(jug, offered, film_of(jug, water, one_after_another(offered)))

  var count = offered.size
  loop {
    turns = one_after_another(offered[..count])
    film = film_of(jug, water, turns)
    if fits(jug, stones_let_in(turns), film) { return Admission { jug, water, turns, film } }

    // Fewer stones may not jam where more did, so only half of those outside are given up at a
    // time. A heap that rose too high and then sank has none outside, and gives up one.
    count -= max(1, count_outside(jug, film).ceil_div(2))
  }
}

fn one_after_another(stones: [Stone]) -> List<Turn> {
  stones.map(stone => Turn { stone, toss: :when_clear })
}

// Gives one more stone its turn.
fn Admission.offer(edit self, stone: Stone) {
  spec earlier = old @turns
  claim identical(@jug, old @jug) and @water == old @water
  claim @turns.size == earlier.size + 1 and identical(@turns[..earlier.size], earlier[..])
  claim identical(@turns[earlier.size].stone, stone)
  claim @turns[earlier.size].goes_in()
    or if has_no_room(@jug, @water, earlier, stone) returns is_full { is_full }

  match @way_in(stone) {
    some((toss, film)) => {
      @turns.push(Turn { stone, toss })
      @film = film
    }
    none => @turns.push(Turn { stone, toss: none })
  }
}

// How one more stone can go in, and the fall of them all. One that simply follows the others can
// land on the wrong side of the heap, or wedge it before it has sunk.
fn Admission.way_in(self, stone: Stone) -> (Toss, Film)? {
  if fall_with(@jug, @water, @turns, Turn { stone, toss: :when_clear }) is some(film) {
    return (:when_clear, film)
  }

  toss = Toss.aimed(try gap_for(stone, @jug, stones_let_in(@turns), @film.resting()))
  (toss, try fall_with(@jug, @water, @turns, Turn { stone, toss }))
}

// The fall of one more stone after these, or none if it overflows.
fn fall_with(jug: Jug, water: Int, earlier: [Turn], next: Turn) -> Film? {
  turns = earlier + [next]
  film = film_of(jug, water, turns)
  if fits(jug, stones_let_in(turns), film) { film } else { none }
}

fn film_of(jug: Jug, water: Int, turns: [Turn]) -> Film {
  tumble.film(jug, water, stones_let_in(turns), tosses_of(turns))
}

fn tosses_of(turns: [Turn]) -> List<Toss> { turns.filter_map(turn => turn.toss) }

// Where in the mouth the circle around this stone can be lowered farthest, if that takes its middle
// below the brim.
fn gap_for(stone: Stone, jug: Jug, inside: [Stone], poses: [Pose]) -> F64? {
  var corners = List<Point>()
  for i, pose in poses { corners.extend(inside[i].outline_at(pose)) }

  var gap: F64? = none, lowest = jug.height
  for tenths in -10..=10 {
    x = (jug.mouth_radius() - stone.radius) * F64(tenths) / 10.0
    var landing = 0.0
    for corner in corners {
      squared_rise = stone.radius.powi(2) - (corner.x - x).powi(2)
      if squared_rise > 0.0 { landing = max(landing, corner.y + squared_rise.sqrt()) }
    }

    if landing < lowest {
      gap = x
      lowest = landing
    }
  }

  gap
}

// Stones overflow if any ends up outside, or if their heap backs up past the crow's head on the
// way, even if it sinks later.
fn fits(jug: Jug, stones: [Stone], film: Film) -> Bool {
  count_outside(jug, film) == 0 and film.frames.all(poses => are_below_head(jug, stones, poses))
}

// How many stones end up more out of the jug than in it.
fn count_outside(jug: Jug, film: Film) -> Size {
  film.resting().count(pose => pose.center.y > jug.height)
}

fn are_below_head(jug: Jug, stones: [Stone], poses: [Pose]) -> Bool {
  for i, pose in poses {
    if pose.center.y + stones[i].radius > jug.height + headroom { return false }
  }

  true
}
