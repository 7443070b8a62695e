import ./layout { Layout }

test "each stone travels from its own place in the pile to its rest, without a jump" {
  posed = Puzzle(1, :dawn)
  places = Layout(posed.pile, each(false, true)).places
  attempt = Attempt(posed, Set.of([12, 0, 7]))
  var last: List<Pose> = [places[0], places[7], places[12]]
  for frame in 0..1200 {
    for turn, pose in attempt.poses_at(F64(frame) / 200.0, places) {
      expect (pose.center - last[turn].center).length() < 20.0
      last[turn] = pose
    }
  }

  expect last == attempt.drop.film.resting()
}

test "a stone that didn't fit slides aside from its own place, and never leaves the frame" {
  posed = Puzzle(20270108, :sunset)
  attempt = Attempt(posed, Set.of([0, 1, 3, 4, 5, 6, 7, 8, 9]))
  layout = Layout(posed.pile, each(false, true))
  explanation = layout.explaining(attempt.drop.left_out)
  var last: List<Pose> = [layout.places[8], layout.places[9]]
  for frame in 0..2000 {
    seconds = F64(frame) / 200.0
    shown = layout.frame.toward(explanation.frame, attempt.room_made(seconds))
    for i, pose in attempt.poses_left_behind(seconds, layout.places, explanation.places) {
      expect (pose.center - last[i].center).length() < 20.0
      expect shown.left < pose.center.x < shown.right and shown.bottom < pose.center.y
      last[i] = pose
    }
  }

  for i, pose in last {
    expect (pose.center - explanation.places[i].center).length() < 0.001
  }
}
