// What has to hold for anything that a player might pick from a real pile.
import random

import ./drop { Drop }
import ./geometry { area, part_below }
import ./puzzle { Choice, Hour, Puzzle }
import ./tumble

// Random stones from the pile, which reach the beak with at least this much to spare.
fn pick_over(posed: Puzzle, excess: Int, seed: Int) -> Choice {
  var rng = random.stream(seed, excess), positions = List.filled_by(posed.pile.size, i => Int(i))
  rng.shuffle(edit positions)
  var choice = Choice(), total = posed.marks.water
  for position in positions {
    if total >= posed.marks.beak + excess { break }
    choice.add(position)
    total += posed.pile[position].volume
  }

  choice
}

fn stone_under_water(tried: Drop) -> F64 {
  level = tried.final_water().level
  var covered = 0.0
  for i, pose in tried.film.resting() {
    covered += area(part_below(tried.stones[i].outline_at(pose), level))
  }

  covered / 256.0
}

// The sum is in whole units, so it may differ from the picture by half of one.
test "all stone that is under water counts, and a win counts no other" (seed: u16, hour: Hour) {
  set_time_limit(120s)
  posed = Puzzle(seed, hour)
  for excess in [-20, -8, 0, 4, 8, 20] {
    tried = posed.drop(pick_over(posed, excess, seed))
    expect F64(tried.lift()) > stone_under_water(tried) - 0.501
    if tried.outcome.verdict == :just_enough {
      expect F64(tried.lift()) < stone_under_water(tried) + 0.501
    }
  }
}

test "spilled water stays out of the jug, and is what the verdict says" (seed: u16, hour: Hour) {
  set_time_limit(120s)
  posed = Puzzle(seed, hour)
  for excess in [hour.slack, 40] {
    tried = posed.drop(pick_over(posed, excess, seed))
    var puddle = 0.0, seconds = 0.0
    while seconds < tried.film.seconds() + 0.1 {
      spilled = tried.water_at(seconds).spilled
      expect spilled > puddle - 1e-9
      puddle = spilled
      seconds += 0.04
    }

    expect puddle.is_near(F64(tried.outcome.spilled), 0.501)
  }
}

test "a stone is left out only if it doesn't fit on those before it" (seed: u16, hour: Hour) {
  set_time_limit(120s)
  posed = Puzzle(seed, hour)
  choice = pick_over(posed, 60, seed)
  tried = posed.drop(choice)
  var inside = 0
  for position, stone in posed.pile {
    if not choice.has(position) { continue }
    if tried.stones.get(inside) == stone {
      inside += 1
    } else {
      fall = tumble.film(posed.jug, posed.marks.water, tried.stones[..inside] + [stone])
      expect fall.resting().any(pose => pose.center.y > posed.jug.height)
    }
  }

  expect inside == tried.stones.size
}
