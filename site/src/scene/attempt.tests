import ./layout { Layout }

test "each stone travels from its own place in the pile to its rest, without a jump" {
  posed = Puzzle(1, :dawn)
  places = Layout(posed.pile, each(false, true)).places
  attempt = Attempt(posed, Set.of([12, 0, 7]))
  var last: List<Pose> = [places[0], places[7], places[12]]
  for frame in 0..1200 {
    for turn, pose in attempt.poses_at(F64(frame) / 200.0, places) {
      expect (pose.center - last[turn].center).length() < 20.0
      last[turn] = pose
    }
  }

  expect last == attempt.drop.film.resting()
}
