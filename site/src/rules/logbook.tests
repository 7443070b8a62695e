import ./samples { logged }

test "the best is the longest flight, ended or not" {
  expect Logbook().best() == 0
  expect logged([(1, "wwe"), (2, "w")]).best() == 2
  expect logged([(1, "wwe"), (2, "www")]).best() == 3
}

test "a new best is longer than every other flight, and at least 1" {
  expect not Logbook().is_new_best(2) and not logged([(2, "sss")]).is_new_best(2)
  expect logged([(2, "wsso")]).is_new_best(2)
  tied = logged([(2, "wsso"), (3, "wse")])
  expect not tied.is_new_best(2) and not tied.is_new_best(3)
  expect logged([(2, "wsso"), (3, "ww")]).is_new_best(3)
}

test "only the flight last played is gone back to, and only until it ends" {
  expect Logbook().unfinished() is none
  expect logged([(1, "w"), (2, "s"), (1, "w")]).unfinished() == 1
  expect logged([(1, "w"), (2, "sss")]).unfinished() is none

  // Neither a jam nor a move in an ended flight counts as playing it.
  expect logged([(2, "e"), (1, "w"), (2, "w"), (3, "j")]).unfinished() == 1
}

expect logged([(7, "w"), (8, "e"), (10, "s")]).unplayed_from(7) == 9

test "a logbook comes back from its saved text, whatever its flights' numbers" {
  book = logged([(Int.min_value(), "sw"), (0, "wsso"), (Int.max_value(), "wwe")])
  expect json.decode<Logbook>(json.encode(book)) == book
}
