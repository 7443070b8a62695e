import ../rules/admission { headroom }
import ../rules/drop { Drop }
import ../rules/puzzle { Hour, Puzzle }
import ../rules/samples { any_puzzle, choice_of, dropped, enough, pick_over }
import ../rules/water { Verdict }

// How far the tip of the beak is above its mark.
fn beak_height(shown: Attempt, seconds: F64) -> F64 {
  (jug, stance) = (shown.drop.jug, during(shown, seconds))
  tip = perch(jug) + stance.head + Point.toward(stance.gaze) * beak_reach
  tip.y - jug.level_of(shown.drop.marks.beak)
}

// The same at each tenth of a second once the crow has had time to take in the verdict.
fn beak_heights(posed: Puzzle, numbers: [Int]) -> List<F64> {
  shown = Attempt(posed, choice_of(numbers))
  List.filled_by(60, tenth => beak_height(shown, shown.settled_at() + 0.4 + F64(tenth) / 10.0))
}

test "the crow drinks after a win, strains after a shortfall, and stands back from a spill" {
  posed = Puzzle(1, :dawn)
  (drinking, straining) = (beak_heights(posed, enough), beak_heights(posed, [1]))
  expect drinking.any(height => height.abs() < 0.01) and drinking.any(height => height > 100.0)
  expect drinking.all(height => height > -0.01)
  expect straining.all(height => height.abs() < 0.01)
  expect beak_heights(posed, enough + [8]).all(height => height > 100.0)
}

test "the crow doesn't drink after too much stone, though the water is within reach" {
  heights = beak_heights(Puzzle(20270111, :noon), [1, 2, 4, 5, 6, 9, 10])
  expect heights.all(height => height > 100.0)
}

test "the crow strains after a jam" {
  heights = beak_heights(Puzzle(20270109, :afternoon), [1, 3, 4, 6, 7, 8])
  expect heights.all(height => height.abs() < 0.01)
}

test "the water sinks only while the beak is in it" {
  shown = Attempt(Puzzle(1, :dawn), choice_of(enough))
  var sinking = 0
  for frame in 0..500 {
    seconds = shown.settled_at() + F64(frame) / 100.0
    if shown.water_at(seconds).level == shown.water_at(seconds + 0.01).level { continue }
    expect beak_height(shown, seconds).abs() < 1.0
    sinking += 1
  }

  expect sinking > 100
}

test "the crow dips its beak after any win, and is then content for good" {
  numbers: List<Int> = each(enough, [2, 3, 4, 6, 9, 10, 11, 13])
  shown = Attempt(Puzzle(1, :dawn), choice_of(numbers))
  dip = shown.settled_at() + 0.5
  expect beak_height(shown, dip).abs() < 0.01 and not during(shown, dip).is_content
  for seconds in [shown.finished_at(), shown.settled_at() + 4.0, shown.settled_at() + 14.0, 1e6] {
    expect during(shown, seconds).is_content and beak_height(shown, seconds) > 100.0
  }
}

test "at an answer that's shown, the crow goes on dipping its beak" {
  shown = Attempt.of_answer(Puzzle(1, :dawn))
  moments = List.filled_by(40, tenth => 60.0 + F64(tenth) / 10.0)
  heights = moments.map(seconds => beak_height(shown, seconds))
  expect heights.any(height => height.abs() < 0.01) and heights.any(height => height > 100.0)
  expect not moments.any(seconds => during(shown, seconds).is_content)
}

// The crow stands back to watch the fall, and its eye is about level with the middle of its head.
fn expect_below_head(tried: Drop) {
  head = perch(tried.jug).y + watching.head.y
  for poses in tried.film.frames {
    for i, pose in poses {
      expect tried.stones[i].outline_at(pose).all(corner => corner.y < head)
    }
  }
}

test "no pebble flies over the crow's head when the heap backs up to the mouth" {
  (seed, hour, numbers, verdict) = each(
    (20271024, Hour.dawn, [2, 4, 5, 6, 7, 8, 9, 10, 11][..], Verdict.over(23)),
    (20270113, Hour.noon, [1, 2, 3, 7, 9, 10, 11, 12, 13][..], Verdict.just_enough),
  )

  tried = dropped(seed, hour, numbers)
  expect_below_head(tried)
  expect tried.outcome.verdict == verdict
}

test "no pebble flies over the crow's head in any drop, up to the whole pile" (
  seed: u16,
  hour: Hour,
  is_flight: Bool,
) {
  set_time_limit(240s)
  posed = any_puzzle(seed, hour, is_flight)
  for excess in [0, 30, 205] {
    expect_below_head(posed.drop(pick_over(posed, excess, seed)))
  }
}

test "the height that the rules keep stones under is no higher than the crow's head" {
  jug = Puzzle(1, :dawn).jug
  expect jug.height + headroom <= perch(jug).y + watching.head.y
}
