// FROZEN. The trial falls that decide which puzzle a link gives. None of them is shown.
//
// People have sent links and saved scores for them, so a link has to give the same jugs for ever.
// All the code that has a say in that is marked FROZEN. It may be tidied, but it may never answer
// differently, even in the last bit of a float, and ../links.tests has checksums to catch that.
//
//   Drawing a puzzle    puzzle.stet, route.stet, glassblower.stet, jug.stet and stone.stet
//   Its trial falls     this file, tumble.stet and body.stet
//   Judging them        measure.stet, and `Marks.outcome` in water.stet
//   Under all of those  geometry.stet
//
// The rest may change, including the fall that's shown, which is admission.stet's and drop.stet's.
// So the sieve calls neither, and has its own copies of what it needs from them. A new fall may
// give a puzzle another answer, but must leave it one, or its link would get another jug.
import ./jug { Jug }
import ./measure { level_around, measure_heap, units_below }
import ./stone { Stone }
import ./tumble { Film, Toss }
import ./water { Marks }

pub type Sieve = for_day | for_flight

// The stones that a puzzle was built around have to win, and a day's whole pile has to be too much.
pub fn Sieve.passes(self, jug: Jug, marks: Marks, pile: [Stone], intended: [Stone]) -> Bool {
  sinks_and_wins(jug, marks, intended) and (self == :for_flight or would_overfill(jug, marks, pile))
}

// Whether these stones all go in, win, and lie under water. The last part is a deliberate copy of
// `Drop.is_all_submerged`, and mustn't follow it if that changes.
fn sinks_and_wins(jug: Jug, marks: Marks, stones: [Stone]) -> Bool {
  film = trial(jug, marks, stones)
  heap = measure_heap(jug, marks, stones, film)
  if marks.outcome(heap, stones.sum(stone => stone.volume)).verdict != :just_enough { return false }

  level = level_around(jug, stones, film.resting(), F64(marks.water))
  for i, pose in film.resting() {
    if not stones[i].outline_at(pose).all(corner => corner.y <= level) { return false }
  }

  true
}

// Whether the first stones that fit leave too little room for the water, once they're at rest. It
// deliberately keeps the way that `first_that_fit` in admission.stet once found them, which took no
// notice of the crow's head. Don't merge the two.
pub fn would_overfill(jug: Jug, marks: Marks, pile: [Stone]) -> Bool {
  var count = pile.size
  loop {
    poses = trial(jug, marks, pile[..count]).resting()
    outside = poses.count(pose => pose.center.y > jug.height)
    if outside == 0 {
      return marks.water + units_below(pile, poses, jug.height) > marks.brim
    }

    count -= (outside + 1) / 2
  }
}

fn trial(jug: Jug, marks: Marks, stones: [Stone]) -> Film {
  tumble.film(jug, marks.water, stones, List.filled(stones.size, Toss.on_the_beat))
}
