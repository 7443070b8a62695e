import ../rules/puzzle { Puzzle }

// How far the tip of the beak is above its mark, at each tenth of a second once the crow has had
// time to take in the verdict.
fn beak_heights(posed: Puzzle, positions: [Int]) -> List<F64> {
  shown = Attempt(posed, Set.of(positions))
  List.filled_by(60, tenth => {
    stance = during(shown, shown.settled_at() + 0.4 + F64(tenth) / 10.0)
    tip = perch(posed.jug) + stance.head + Point.toward(stance.gaze) * beak_reach
    tip.y - posed.jug.level_of(posed.marks.beak)
  })
}

test "the crow drinks after a win, strains after a shortfall, and stands back from a spill" {
  posed = Puzzle(1, :dawn)
  enough: List<Int> = [1, 2, 3, 4, 8, 9, 10, 11, 12]
  (drinking, straining) = (beak_heights(posed, enough), beak_heights(posed, [0]))
  expect drinking.any(height => height.abs() < 0.01) and drinking.any(height => height > 100.0)
  expect drinking.all(height => height > -0.01)
  expect straining.all(height => height.abs() < 0.01)
  expect beak_heights(posed, enough + [7]).all(height => height > 100.0)
}

test "the crow doesn't drink after too much stone, though the water is within reach" {
  heights = beak_heights(Puzzle(20270111, :noon), [0, 1, 3, 4, 5, 8, 9])
  expect heights.all(height => height > 100.0)
}

test "the crow strains after a jam" {
  heights = beak_heights(Puzzle(20270109, :afternoon), [0, 2, 3, 5, 6, 7])
  expect heights.all(height => height.abs() < 0.01)
}
