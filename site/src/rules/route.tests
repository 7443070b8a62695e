expect [1, 2, 10, 11, 20, 500].map(number => slack_of(number)) == [16, 15, 7, 6, 6, 6]

expect [1, 2, 5, 6, 500].map(number => hour_of(number))
  == [:dawn, :morning, :sunset, :dawn, :sunset]

test "each ten jugs have every shape once, and none comes twice running" (seed: Int, tens: u32) {
  for first in [1, 10 * Int(tens) + 1] {
    styles = List.filled_by(100, i => style_of(seed, first + i))
    for ten in styles.chunks(10) { expect Style.all.all(style => ten.has(style)) }
    for i in 1..100 { expect styles[i] != styles[i - 1] }
  }
}

test "each need is at least 20 from the one before" (seed: Int, skipped: u32) {
  for number in Int(skipped) + 1..Int(skipped) + 40 {
    expect (need_of(seed, number) - need_of(seed, number + 1)).abs() >= 20
  }
}

test "any two odd jugs leave a need for the jug between them" {
  free = all_needs().filter(is_free_need)
  for before in free {
    for after in free { expect needs_between(before, after).size > 0 }
  }
}

test "a fifth of the jugs or more need less than 60, and as many need more than 90" {
  needs = List.filled_by(400, i => need_of(i / 20 + 1, i % 20 + 1))
  expect needs.count(need => need < 60) >= 80 and needs.count(need => need > 90) >= 80
}

// Needs that just swung from low to high and back would be as easy to guess as a day's.
test "a low need is followed by a middling one as well as by a high one" {
  needs = List.filled_by(2000, i => need_of(1, i + 1))
  after_low = List.filled_by(1999, i => i).filter(i => needs[i] < 60).map(i => needs[i + 1])
  expect after_low.count(need => need <= 90) > after_low.size / 4
  expect after_low.count(need => need > 90) > after_low.size / 4
}
