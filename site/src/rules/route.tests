expect [1, 2, 10, 11, 20, 500].map(number => slack_of(number)) == [16, 15, 7, 6, 6, 6]

expect [1, 2, 5, 6, 500].map(number => hour_of(number))
  == [:dawn, :morning, :sunset, :dawn, :sunset]

test "each ten jugs have every shape once, and none comes twice running" (seed: Int, tens: u32) {
  for first in [1, 10 * Int(tens) + 1] {
    styles = List.filled_by(100, i => style_of(seed, first + i))
    for ten in styles.chunks(10) { expect Style.all.all(style => ten.has(style)) }
    for i in 1..100 { expect styles[i] != styles[i - 1] }
  }
}

test "each need is at least 20 from the one before" (seed: Int, skipped: u32) {
  for number in Int(skipped) + 1..Int(skipped) + 40 {
    expect (need_of(seed, number) - need_of(seed, number + 1)).abs() >= 20
  }
}

test "any two odd jugs leave a need for the jug between them" {
  free = all_needs().filter(is_free_need)
  for before in free {
    for after in free { expect needs_between(before, after).size > 0 }
  }
}

test "a fifth of the jugs or more need less than 60, and as many need more than 90" {
  needs = List.filled_by(400, i => need_of(i / 20 + 1, i % 20 + 1))
  expect needs.count(need => need < 60) >= 80 and needs.count(need => need > 90) >= 80
}

// Needs that just swung from low to high and back would be as easy to guess as a day's.
test "a low need is followed by a middling one as well as by a high one" {
  needs = List.filled_by(2000, i => need_of(1, i + 1))
  after_low = List.filled_by(1999, i => i).filter(i => needs[i] < 60).map(i => needs[i + 1])
  expect after_low.count(need => need <= 90) > after_low.size / 4
  expect after_low.count(need => need > 90) > after_low.size / 4
}

fn need_in(posed: Puzzle) -> Int { posed.marks.beak - posed.marks.water }

fn expect_rules_kept(seed: Int, number: JugNumber) {
  posed = puzzle_at(seed, number)
  volumes = posed.pile.map(stone => Int(stone.volume))
  expect posed.marks.brim - posed.marks.beak == if number > 10 { 6 } else { 17 - number }
  expect 40 <= need_in(posed) <= 110
  expect (need_in(posed) - need_in(puzzle_at(seed, number + 1))).abs() >= 20
  expect 12 <= volumes.size <= 16 and 160 <= volumes.sum() <= 205
  expect volumes.count(volume => volume <= 8) >= 4
  expect jug_at(seed, number) == (posed.style, posed.jug)

  drop = posed.drop(posed.answer)
  expect drop.outcome.verdict == :just_enough and drop.stones.size == posed.answer.size
  level = posed.jug.level_of(posed.marks.water + drop.total)
  for i, pose in drop.film.resting() {
    expect drop.stones[i].outline_at(pose).all(corner => corner.y < level + 0.001)
  }
}

test "any jug keeps the rules, and its answer wins and lies under water" (seed: Int, skipped: u8) {
  set_time_limit(120s)
  expect_rules_kept(seed, Int(skipped) + 1)
}

test "far jugs, and those of flights with odd numbers, keep the rules and have an answer" {
  seed = each(1, 0, -1, Int.min_value(), Int.max_value())
  expect_rules_kept(seed, each(1, 2, 10, 11, 500, 1_000_000_000))
}

test "in 400 jugs, the room shrinks, and no count of the largest pebbles is often right" {
  set_time_limit(240s)
  puzzles = List.filled_by(400, i => puzzle_at(i / 20 + 1, i % 20 + 1))
  for jugs in puzzles.chunks(20) {
    expect [1, 10, 11, 20].map(number => jugs[number - 1].marks).map(it => it.brim - it.beak)
      == [16, 7, 6, 6]
  }

  for count in 1..=16 {
    expect puzzles.count(posed => {
      posed.marks.is_just_enough(posed.pile[..min(count, posed.pile.size)].sum(it => it.volume))
    }) <= 100
  }
}

test "the piles of jugs that need little are like those of jugs that need much" {
  var counts = [0.0, 0.0], sizes = [0.0, 0.0], totals = [0.0, 0.0]
  for number in 1..=4000 {
    (side, volumes) = (if need_of(1, number) < 75 { 0 } else { 1 }, volumes_of(1, number))
    counts[side] += 1.0
    sizes[side] += F64(volumes.size)
    totals[side] += F64(volumes.sum())
  }

  expect (sizes[0] / counts[0]).is_near(sizes[1] / counts[1], 0.15)
  expect (totals[0] / counts[0]).is_near(totals[1] / counts[1], 1.5)
}

test "every pile can make a total in the narrowest range, whatever the need" (seed: Int) {
  var totals = Set.of([0])
  for volume in volumes_of(seed, 1) {
    for total in copy totals { totals.add(total + volume) }
  }

  for need in 40..=110 {
    expect List.filled_by(7, i => need + i).any(total => totals.has(total))
  }
}
