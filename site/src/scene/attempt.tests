import ../rules/puzzle { Hour }
import ../rules/samples { any_puzzle, choice_of, pick_over, position_of }
import ./layout { Layout }

test "each stone travels from its own place in the pile to its rest, without a jump" {
  posed = Puzzle(1, :dawn)
  places = Layout(posed.pile, each(false, true)).places
  attempt = Attempt(posed, choice_of([13, 1, 8]))
  expect attempt.positions == [1, 8, 13].map(position_of)
  expect_smooth(attempt, places)
}

fn expect_smooth(attempt: Attempt, places: [Pose]) {
  var last = attempt.positions.map(position => places[position])
  for frame in 0..2000 {
    for turn, pose in attempt.poses_at(F64(frame) / 200.0, places) {
      expect (pose.center - last[turn].center).length() < 20.0
      last[turn] = pose
    }
  }

  expect last == attempt.drop.film.resting()
}

test "a stone that has to wait for the mouth to clear travels without a jump" {
  posed = Puzzle(20270119, :sunset)
  places = Layout(posed.pile, false).places
  attempt = Attempt(posed, choice_of([2, 3, 4, 6, 7, 8, 10, 13]))
  expect attempt.drop.film.releases[7].seconds - attempt.drop.film.releases[6].seconds > 0.5
  expect_smooth(attempt, places)
}

test "a stone that's aimed at a gap in the mouth travels without a jump" {
  posed = Puzzle(20270147, :noon)
  attempt = Attempt(posed, choice_of([1, 2, 3, 4, 5, 6, 7, 8, 9]))
  expect attempt.drop.left_out.is_empty() and attempt.drop.turns[8].toss is some(:aimed(_))
  expect_smooth(attempt, Layout(posed.pile, each(false, true)).places)
}

test "a stone that didn't fit slides aside from its own place, and never leaves the frame" {
  posed = Puzzle(20270108, :sunset)
  attempt = Attempt(posed, choice_of([1, 2, 4, 5, 6, 7, 8, 9, 10]))
  layout = Layout(posed.pile, each(false, true))
  explanation = layout.explaining(attempt.drop.left_out)
  var last: List<Pose> = [9, 10].map(number => layout.places[position_of(number)])
  for frame in 0..2000 {
    seconds = F64(frame) / 200.0
    shown = layout.frame.toward(explanation.frame, attempt.room_made(seconds))
    for i, pose in attempt.poses_left_behind(seconds, layout.places, explanation.places) {
      expect (pose.center - last[i].center).length() < 20.0
      expect shown.left < pose.center.x < shown.right and shown.bottom < pose.center.y
      last[i] = pose
    }
  }

  for i, pose in last {
    expect (pose.center - explanation.places[i].center).length() < 0.001
  }
}

// The level at each twentieth of a second from the verdict, for five seconds.
fn levels_of(shown: Attempt) -> List<F64> {
  List.filled_by(101, step => shown.water_at(shown.settled_at() + F64(step) / 20.0).level)
}

test "a win's water sinks to the line in four seconds, and no other water moves" (
  seed: u16,
  hour: Hour,
  is_flight: Bool,
) {
  set_time_limit(120s)
  posed = any_puzzle(seed, hour, is_flight)
  line = posed.jug.level_of(posed.marks.beak)
  for choice in [posed.answer] + [-20, 0, 4, 30].map(excess => pick_over(posed, excess, seed)) {
    shown = Attempt(posed, choice)
    (levels, stood) = (levels_of(shown), shown.drop.final_water().level)
    if shown.drop.outcome.verdict != :just_enough or stood < line {
      expect levels.all(level => level.is_near(stood, 0.001))
      continue
    }

    expect levels[0].is_near(stood, 0.001)
    for step in 1..levels.size { expect line - 0.001 < levels[step] <= levels[step - 1] }
    expect levels[80..].all(level => level.is_near(line, 0.001))
    expect shown.water_at(shown.finished_at()).level.is_near(line, 0.001)
  }
}

test "an answer that's shown keeps its water" {
  posed = Puzzle(1, :dawn)
  expect levels_of(Attempt.of_answer(posed))
    .all(level => level.is_near(posed.jug.level_of(202), 0.001))
}

test "a win that leaves the water a hair below the line neither lowers nor lifts it" {
  shown = Attempt(Puzzle(20270283, :sunset), choice_of([2, 3, 4, 6, 7, 8, 10]))
  stood = shown.drop.final_water().level
  expect shown.drink == Drink { water: 0 } and stood < shown.drop.jug.level_of(184) - 5.0
  expect levels_of(shown).all(level => level.is_near(stood, 0.001))
}
