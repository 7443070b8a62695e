import ./samples { choice_of, dropped }
import ./sieve { would_overfill }

test "the answer wins and lies under water, and the whole pile is too much" (
  seed: Int,
  hour: Hour,
) {
  set_time_limit(120s)
  puzzle = Puzzle(seed, hour)
  drop = puzzle.drop(puzzle.answer)
  total = puzzle.marks.water + drop.volume()
  expect drop.stones.size == puzzle.answer.size
  expect puzzle.marks.beak <= total <= puzzle.jug.capacity
  for i, pose in drop.film.resting() {
    expect drop.stones[i].outline_at(pose)
      .all(corner => corner.y < puzzle.jug.level_of(total) + 0.001)
  }

  expect would_overfill(puzzle.jug, puzzle.marks, puzzle.pile)
  expect Drop(puzzle.jug, puzzle.marks, puzzle.pile).outcome.verdict is :over(_)
}

// The sieve's fall isn't the one that's shown, so it can't promise a spill.
test "a whole pile nearly always spills, and one that chokes the jug first is still a miss" {
  set_time_limit(120s)
  puzzles = List.filled_by(200, i => Puzzle(20270101 + i / 5, Hour.all[i % 5]))
  expect puzzles.count(it => Drop(it.jug, it.marks, it.pile).outcome.spilled == 0) <= 2

  puzzle = Puzzle(120000001, :afternoon)
  choked = Drop(puzzle.jug, puzzle.marks, puzzle.pile).outcome
  expect choked.spilled == 0 and choked.verdict is :over(_)
}

test "the whole pile spills even from jugs that large stones soon choke" {
  (seed, hour) = each((112, Hour.dawn), (68, Hour.noon), (12, Hour.sunset), (35, Hour.sunset))
  puzzle = Puzzle(seed, hour)
  expect Drop(puzzle.jug, puzzle.marks, puzzle.pile).outcome.spilled > 0
}

test "a seed always gives the same puzzle, and the next gives another" {
  expect Puzzle(7, :noon) == Puzzle(7, :noon)
  expect jug_for(7, :noon) == (Puzzle(7, :noon).style, Puzzle(7, :noon).jug)
  expect Puzzle(7, :noon).jug != Puzzle(8, :noon).jug
}

test "the order of picking makes no difference" {
  puzzle = Puzzle(7, :dawn)
  expect puzzle.drop(choice_of([6, 1, 4])) == puzzle.drop(choice_of([1, 4, 6]))
}

// This pick is 51 too much. Its seven largest stones would win, and the eighth doesn't fit on them.
test "a small stone still goes in after a larger one has been left out" {
  drop = dropped(20270113, :afternoon, [1, 2, 3, 5, 6, 7, 8, 10, 11, 12, 13, 14])
  expect drop.outcome.spilled > 0 and drop.outcome.verdict == :over(51)
  expect drop.stones.size == 8 and drop.left_out.size == 4
}

test "a pick that doesn't win gives way to one that does, if the pile has any" {
  Puzzle { jug, marks, pile, answer, .. } = Puzzle(7, :noon)
  expect winning_choice(jug, marks, pile, answer) == answer
  expect winning_choice(jug, marks, pile, choice_of([1])) is some(other)
    and is_clean_win(drop_of(jug, marks, pile, other))
  expect winning_choice(jug, marks, pile[..3], choice_of([1])) is none
}
