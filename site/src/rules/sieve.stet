// The trial falls that decide which puzzle a link gives. People have sent those links and saved
// scores for them, so nothing here may ever answer differently. None of these falls is shown.
import ./jug { Jug }
import ./measure { level_around, measure_heap, units_below }
import ./stone { Stone }
import ./tumble { Film, Toss }
import ./water { Marks }

// Whether these stones all go in, win, and lie under water.
pub fn sinks_and_wins(jug: Jug, marks: Marks, stones: [Stone]) -> Bool {
  film = trial(jug, marks, stones)
  heap = measure_heap(jug, marks, stones, film)
  if marks.outcome(heap, stones.sum(stone => stone.volume)).verdict != :just_enough { return false }

  level = level_around(jug, stones, film.resting(), F64(marks.water))
  for i, pose in film.resting() {
    if not stones[i].outline_at(pose).all(corner => corner.y <= level) { return false }
  }

  true
}

// Whether the first stones that fit leave too little room for the water, once they're at rest.
pub fn would_overfill(jug: Jug, marks: Marks, pile: [Stone]) -> Bool {
  var count = pile.size
  loop {
    poses = trial(jug, marks, pile[..count]).resting()
    outside = poses.count(pose => pose.center.y > jug.height)
    if outside == 0 {
      return marks.water + units_below(pile, poses, jug.height) > marks.brim
    }

    count -= (outside + 1) / 2
  }
}

fn trial(jug: Jug, marks: Marks, stones: [Stone]) -> Film {
  tumble.film(jug, marks.water, stones, List.filled(stones.size, Toss.on_the_beat))
}
