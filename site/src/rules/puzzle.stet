// FROZEN wherever it draws a jug or a pile, which takes in the constants and `Hour` (sieve.stet).
// Only how a pick is dropped, and which answer is kept, may change.
//
// Builds each puzzle around a selection of stones that is known to succeed.
import random { Rng }

import ./drop { Drop }
import ./glassblower { Style }
import ./jug { Jug }
import ./sieve { Sieve }
import ./stone { Stone }
import ./water { Marks }

pub const least_stone = 4
pub const largest_stone = 21
const least_spare_volume = 30

// The pile has to fit on the ground beside the jug.
pub const most_stones = 16
pub const most_pile_volume = 205

// A day has five jugs. `slack` is the room between the beak and the brim, which shrinks as it goes.
pub table Hour | title: Str  | slack: Int | styles: List<Style> {
  dawn         | "Dawn"      | 22         | [:pot, :decanter]
  morning      | "Morning"   | 18         | [:trumpet, :amphora]
  noon         | "Noon"      | 14         | [:hourglass, :thistle]
  afternoon    | "Afternoon" | 10         | [:gourd, :lantern]
  sunset       | "Sunset"    | 8          | [:beads, :toadstool]
}

claim every earlier: Hour {
  every later: Hour {
    if Int(earlier) < Int(later) { earlier.slack > later.slack > 0 }
  }
}

// Positions in a puzzle's pile.
pub type Choice = Set<Int>

pub type Puzzle {
  pub readonly style: Style,
  pub readonly jug: Jug,
  pub readonly marks: Marks,
  pub readonly pile: List<Stone>,  // The largest comes first, and that's the order they fall in.
  pub readonly answer: Choice,
}
  claim @marks.brim == @jug.capacity
  claim is_clean_win(drop_of(@jug, @marks, @pile, @answer))
  claim every i in 1..@pile.size { @pile[i - 1].volume >= @pile[i].volume }
  claim every position in @answer { 0 <= position < @pile.size }

fn is_clean_win(drop: Drop) -> Bool {
  drop.outcome.verdict == :just_enough and drop.left_out.is_empty() and drop.is_all_submerged()
}

pub fn Puzzle.drop(self, choice: Choice) -> Drop {
  claim result.marks == @marks and identical(result.jug, @jug)

  // The stones that go in are the ones that were picked, apart from any that are left out.
  spec picked = falling_order(@pile, choice)
  claim result.total == picked.sum(position => @pile[position].volume)
  claim result.stones.size + result.left_out.size == picked.size
  claim result.turns.size == picked.size
  claim every i, turn in result.turns { identical(turn.stone, @pile[picked[i]]) }

  drop_of(@jug, @marks, @pile, choice)
}

// Nobody is ever given a jug that can't be won.
pub proof fn the_answer_succeeds(puzzle: Puzzle) {
  claim if puzzle.drop(puzzle.answer) returns tried {
    tried.outcome.verdict == :just_enough and tried.left_out.is_empty()
  }

  claim if puzzle.drop(puzzle.answer).is_all_submerged() returns is_submerged { is_submerged }
}

fn drop_of(jug: Jug, marks: Marks, pile: [Stone], choice: Choice) -> Drop {
  Drop(jug, marks, stones_in(pile, choice))
}

fn stones_in(pile: [Stone], choice: Choice) -> List<Stone> {
  falling_order(pile, choice).map(position => pile[position])
}

// The order in which stones were picked makes no difference.
pub fn falling_order(pile: [Stone], choice: Choice) -> List<Int> {
  claim every position in result { 0 <= position < pile.size and choice.has(position) }
  claim every position in 0..pile.size {
    if choice.has(position) { result.has(position) }
  }

  claim every turn in 1..result.size { result[turn - 1] < result[turn] }

  List.filled_by(pile.size, position => Int(position)).filter(position => choice.has(position))
}

// The answer comes first, and the water is then poured to suit it. A trial may leave one of its
// stones dry, or show that the whole pile chokes the jug before it spills. Either calls for more
// water, so the next answer is smaller.
pub fn Puzzle.new(seed: Int, hour: Hour) -> Puzzle {
  claim result.marks.brim - result.marks.beak == hour.slack

  // The scorecard shows the same jug as the one that's played.
  claim identical((result.style, result.jug), jug_for(seed, hour))

  var rng = random.stream(seed, Int(hour))
  (style, jug) = blow_for(hour, edit rng)
  for volume in reverse least_stone..=jug.capacity * rng.between(46, 62) / 100 by 4 {
    marks = Marks {
      water: jug.capacity - hour.slack / 2 - volume,
      beak: jug.capacity - hour.slack,
      brim: jug.capacity,
    }

    (pile, intended) = pile_around(volume, edit rng)
    if Puzzle.on_trial(:for_day, style, jug, marks, pile, intended) is some(posed) { return posed }
  }

  panic("one small stone always sinks in a jug that is nearly full")
}

// The only way to make a puzzle: it has to pass the sieve, and then have an answer that wins in the
// fall that's shown.
pub fn Puzzle.on_trial(
  sieve: Sieve,
  style: Style,
  jug: Jug,
  marks: Marks,
  pile: [Stone],
  intended: Choice,
) -> Puzzle? {
  proved require marks.brim == jug.capacity
  proved require every i in 1..pile.size { pile[i - 1].volume >= pile[i].volume }
  proved require every position in intended { 0 <= position < pile.size }

  if not sieve.passes(jug, marks, pile, stones_in(pile, intended)) { return none }
  Puzzle { style, jug, marks, pile, answer: try winning_choice(jug, marks, pile, intended) }
}

// A pick that passed the sieve can lie differently in the fall that's shown. Then each right total
// is tried in its place, beginning with those of the smallest stones, which pack best.
fn winning_choice(jug: Jug, marks: Marks, pile: [Stone], intended: Choice) -> Choice? {
  proved require every position in intended { 0 <= position < pile.size }
  claim if result is some(answer) {
    is_clean_win(drop_of(jug, marks, pile, answer))
      and every position in answer { 0 <= position < pile.size }
  }

  if is_clean_win(drop_of(jug, marks, pile, intended)) { return intended }

  var picks: List<Choice> = [Choice()]
  for position in reverse 0..pile.size {
    invariant every pick in picks {
      every at in pick { 0 <= at < pile.size }
    }

    for smaller in 0..picks.size {
      var pick = picks[smaller]
      pick.add(position)
      is_right = marks.is_just_enough(stones_in(pile, pick).sum(stone => stone.volume))
      if is_right and is_clean_win(drop_of(jug, marks, pile, pick)) { return pick }
      picks.push(pick)
    }
  }

  none
}

// The jug of `Puzzle(seed, hour)`, without the cost of its trial drops.
pub fn jug_for(seed: Int, hour: Hour) -> (Style, Jug) {
  var rng = random.stream(seed, Int(hour))
  blow_for(hour, edit rng)
}

fn blow_for(hour: Hour, edit rng: Rng) -> (Style, Jug) {
  style = hour.styles[rng.below(hour.styles.size)]
  (style, glassblower.blow(style, edit rng))
}

// A pile, and a choice from it that has just this volume. The number of spare stones varies, so
// that taking a fixed share of the pile doesn't work.
fn pile_around(volume: Int, edit rng: Rng) -> (List<Stone>, Choice) {
  claim every i in 1..result.0.size { result.0[i - 1].volume >= result.0[i].volume }
  claim every position in result.1 { 0 <= position < result.0.size }

  needed = split(volume, edit rng)
  wanted = max(least_spare_volume, volume * rng.between(35, 110) / 100)
  spare = split(min(wanted, most_pile_volume - volume), edit rng)
  var entries = needed.map(size => (size, true)) + spare.map(size => (size, false))
  entries.truncate(most_stones)
  entries.sort_by(entry => -entry.0)

  var pile = List<Stone>(), answer = Choice()
  for position, (size, is_needed) in entries {
    pile.push(Stone(size, edit rng))
    if is_needed { answer.add(position) }
  }

  (pile, answer)
}

// Breaks a volume into those of stones. Taking the larger of two draws keeps the stones few.
fn split(volume: Int, edit rng: Rng) -> List<Int> {
  claim if volume >= least_stone { result.sum() == volume }
  claim every size in result { least_stone <= size <= largest_stone }

  var sizes = List<Int>(), left = volume
  while left > largest_stone {
    most = min(largest_stone, left - least_stone)
    size = max(rng.between(least_stone, most), rng.between(least_stone, most))
    sizes.push(size)
    left -= size
  }

  if left >= least_stone { sizes.push(left) }
  sizes
}
