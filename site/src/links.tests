// A link has only a number in it, and scores are saved under that number. So it has to give the
// same jugs for ever. These figures were recorded from the game as it was first published. If a
// change moves them, it has changed the jugs behind every link that was sent and every saved score.
import crc { crc32 }
import test_tabs { BrowserTab, css }

import ./playing { message, open_game, open_jug, pick, press }
import ./rules/geometry { Point }
import ./rules/glassblower { Style }
import ./rules/puzzle { Hour, Puzzle, jug_for }
import ./rules/route { puzzle_at }
import ./rules/samples { answer_of, choice_of }
import ./rules/slices { slices_of }
import ./rules/water { Marks }

// The slices give the jug's shape.
data KnownJug {
  seed: Int,
  hour: Hour,
  marks: Marks,
  pile: List<Int>,
  answer: List<Int>,
  slices: List<Int>,
}

fn known_jug(style: Style) -> KnownJug {
  match style {
    :pot => KnownJug {
      seed: 20270109,
      hour: :dawn,
      marks: Marks { water: 95, beak: 172, brim: 194 },
      pile: [21, 21, 19, 17, 16, 16, 15, 7],
      answer: [1, 3, 4, 5, 7],
      slices: [21, 28, 31, 27, 20, 16, 13, 12, 13, 13],
    }
    :decanter => KnownJug {
      seed: 1,
      hour: :dawn,
      marks: Marks { water: 70, beak: 191, brim: 213 },
      pile: [21, 20, 20, 19, 19, 19, 18, 15, 14, 12, 12, 11, 5],
      answer: [2, 3, 4, 5, 9, 10, 11, 12, 13],
      slices: [33, 34, 29, 25, 19, 16, 14, 14, 14, 15],
    }
    :trumpet => KnownJug {
      seed: 1,
      hour: :morning,
      marks: Marks { water: 97, beak: 188, brim: 206 },
      pile: [21, 18, 17, 17, 17, 14, 13, 12, 8, 8, 5],
      answer: [1, 2, 3, 4, 6, 9, 11],
      slices: [26, 30, 26, 20, 16, 13, 15, 16, 20, 24],
    }
    :amphora => KnownJug {
      seed: 20270109,
      hour: :morning,
      marks: Marks { water: 93, beak: 188, brim: 206 },
      pile: [21, 20, 20, 19, 18, 18, 14, 10],
      answer: [1, 2, 3, 4, 7, 8],
      slices: [14, 15, 19, 24, 27, 27, 29, 22, 15, 14],
    }
    :hourglass => KnownJug {
      seed: 1,
      hour: :noon,
      marks: Marks { water: 107, beak: 196, brim: 210 },
      pile: [21, 21, 20, 18, 17, 17, 16, 15, 12, 12, 6],
      answer: [1, 3, 4, 7, 8, 11],
      slices: [29, 27, 23, 16, 14, 18, 25, 25, 19, 14],
    }
    :thistle => KnownJug {
      seed: 20270105,
      hour: :noon,
      marks: Marks { water: 81, beak: 186, brim: 200 },
      pile: [21, 21, 21, 19, 16, 16, 14, 12, 11, 9, 7, 7],
      answer: [1, 4, 5, 6, 7, 8, 11, 12],
      slices: [23, 18, 15, 23, 31, 26, 17, 13, 15, 19],
    }
    :gourd => KnownJug {
      seed: 1,
      hour: :afternoon,
      marks: Marks { water: 88, beak: 203, brim: 213 },
      pile: [21, 21, 20, 19, 19, 17, 17, 14, 13, 11, 10, 10, 6],
      answer: [1, 4, 5, 6, 8, 9, 10, 13],
      slices: [24, 32, 30, 19, 14, 17, 24, 23, 16, 14],
    }
    :lantern => KnownJug {
      seed: 20270109,
      hour: :afternoon,
      marks: Marks { water: 76, beak: 191, brim: 201 },
      pile: [21, 21, 21, 20, 20, 20, 17, 16, 12, 12, 10],
      answer: [1, 2, 4, 5, 8, 9, 11],
      slices: [17, 14, 17, 26, 37, 30, 19, 13, 14, 14],
    }
    :beads => KnownJug {
      seed: 1,
      hour: :sunset,
      marks: Marks { water: 105, beak: 189, brim: 197 },
      pile: [19, 18, 17, 15, 15, 14, 14, 9, 7],
      answer: [1, 2, 4, 5, 6, 9],
      slices: [25, 23, 15, 23, 21, 15, 21, 23, 17, 14],
    }
    :toadstool => KnownJug {
      seed: 20270109,
      hour: :sunset,
      marks: Marks { water: 91, beak: 179, brim: 187 },
      pile: [20, 20, 18, 17, 17, 16, 16, 15, 13, 12, 6, 6],
      answer: [1, 2, 8, 9, 10, 11, 12],
      slices: [20, 16, 14, 13, 15, 28, 30, 23, 15, 13],
    }
  }
}

test "a jug of each style keeps its figures" {
  style = Style.all[each(0..Style.all.size)]
  known = known_jug(style)
  puzzle = Puzzle(known.seed, known.hour)
  expect puzzle.style == style and puzzle.marks == known.marks
  expect puzzle.pile.map(stone => Int(stone.volume)) == known.pile
  expect answer_of(puzzle) == known.answer
  expect slices_of(puzzle.jug).map(slice => slice.volume()) == known.slices
  expect jug_for(known.seed, known.hour) == (style, puzzle.jug)
}

fn spelled(points: [Point]) -> Text {
  points.map(point => "{point.x.to_fixed(1)},{point.y.to_fixed(1)}").join(" ")
}

// This also covers where each answer comes to rest. The sieve goes by trial falls, so any change to
// how stones move changes some links' jugs, even if it spares these.
fn checksum_of(puzzles: [Puzzle]) -> u32 {
  var sum: u32 = 0
  for puzzle in puzzles {
    marks = puzzle.marks
    var text = "{puzzle.style.title} {marks.water} {marks.beak} {marks.brim} "
    text.add(spelled(puzzle.jug.outline()))
    for position, stone in puzzle.pile {
      text.add(" {stone.rock.name} {puzzle.answer.has(position)} {spelled(stone.outline)}")
    }

    text.add(spelled(puzzle.drop(puzzle.answer).film.resting().map(pose => pose.center)))
    sum = crc32(sum, text)
  }

  sum
}

fn checksum(seeds: [Int]) -> u32 {
  checksum_of(seeds.flat_map(seed => Hour.all.map(hour => Puzzle(seed, hour))))
}

test "a month of days keeps its jugs, to the outline of each stone" {
  set_time_limit(120s)
  expect checksum(List.filled_by(31, day => 20270101 + day)) == 2839543843
}

test "the numbers that Five new jugs draws keep their jugs, and so do odd ones in a link" {
  set_time_limit(120s)
  seeds = [0, 1, 12, 35, 68, 112, 999_999, -1, Int.min_value(), Int.max_value()]
  expect checksum(seeds) == 1447146891
}

test "a flight keeps its jugs, to the outline of each stone" {
  set_time_limit(120s)
  seeds = [1, 2, 0, -1, 999_999, Int.max_value()]
  numbers = List.filled_by(12, i => i + 1) + [21, 500]
  expect checksum_of(seeds.flat_map(seed => numbers.map(number => puzzle_at(seed, number))))
    == 721229868
}

test "a jug that's prone to jam keeps its figures, and its answer wins under water" {
  puzzle = Puzzle(20270722, :afternoon)
  expect puzzle.marks == Marks { water: 74, beak: 181, brim: 191 }
  expect puzzle.pile.map(stone => Int(stone.volume))
    == [21, 18, 18, 18, 18, 16, 15, 15, 14, 12, 11, 10, 10, 9]
  shown = puzzle.drop(puzzle.answer)
  expect shown.outcome.verdict == :just_enough
  expect shown.left_out.is_empty() and shown.is_all_submerged()
}

// This was the only one among 100,000 puzzles. It was built around 1, 2, 4, 8, 9, 10, 11 and 12.
test "a jug whose first answer lies differently when it's shown keeps its figures" {
  puzzle = Puzzle(20278509, :noon)
  expect puzzle.marks == Marks { water: 75, beak: 192, brim: 206 }
  expect puzzle.pile.map(stone => Int(stone.volume))
    == [21, 20, 20, 19, 19, 19, 17, 15, 14, 13, 11, 11, 6]
  expect not puzzle.drop(choice_of([1, 2, 4, 8, 9, 10, 11, 12])).is_all_submerged()
  expect answer_of(puzzle) == [5, 6, 7, 8, 9, 10, 11, 12]
  shown = puzzle.drop(puzzle.answer)
  expect shown.outcome.verdict == :just_enough
  expect shown.left_out.is_empty() and shown.is_all_submerged()
}

// The tests above run as native code, and the page makes its own jugs in JavaScript.
test "the page gives the same jug of each style, and its answer wins there" with test_tabs {
  set_time_limit(120s)
  style = Style.all[each(0..Style.all.size)]
  known = known_jug(style)
  tab = open_jug(known.seed, known.hour)
  expect tab.has_text(css("header p"), style.title)
  expect tab.count(css(".pile button")) == known.pile.size

  pick(tab, known.answer)
  tab.click(css("#main"))
  marks = known.marks
  stone = known.answer.sum(number => known.pile[number - 1])

  // The tip of the lantern's heap stands above the beak, and isn't water.
  drink = marks.water + stone - marks.beak - (if style == :lantern { 1 } else { 0 })
  expect message(tab) == [
    "Just enough!",
    "{marks.water} of water and {stone} of stone make {marks.water + stone}. "
      + "The beak is at {marks.beak}, and the brim at {marks.brim}. "
      + "The crow drank {drink}.",
  ]
}

// All that the page shows, but for its address.
fn shown(tab: BrowserTab) -> List<Text> { tab.screen().lines()[1..].map(line => "{line}") }

test "a copied link gives the same jugs to a friend for whom it's another day" with test_tabs {
  tab = open_game("/")
  mine = shown(tab)
  tab.click(css(".tally"))
  press(tab, "Copy score")
  (_, address) = (tab.copied() else "").cut_last('/')

  // It's 09:00 on 1 March in London, and still February in Honolulu.
  friend = test_tabs.open_blank_tab(browser: "friend")
  friend.set_time_zone("Pacific/Honolulu")
  friend.visit("/")
  expect friend.is_visible("Pick some pebbles") and shown(friend) != mine
  friend.visit("/{address else ""}")
  expect shown(friend) == mine
}
