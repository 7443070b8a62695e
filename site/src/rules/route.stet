// FROZEN, since every draw here goes into a link's jugs (sieve.stet).
//
// The jugs of a flight. Each is worked out from its own number, and never from a walk through those
// before it, so a far jug costs no more than the first.
import random { Rng }

import ./glassblower { Style }
import ./jug { Jug }
import ./puzzle { Choice, Hour, Puzzle, largest_stone, least_stone, most_pile_volume, most_stones }
import ./stone { Stone }
import ./water { Marks }

const first_slack = 16
const least_slack = 6
const least_change_of_need = 20

const fewest_stones = 12
const least_pile_volume = 160
const largest_small_stone = 8

// In a smaller jug, it can take dozens of trials to get the largest need under water.
const least_capacity = 190
const most_trials = 1000

// The first jug of a flight is number 1.
pub type JugNumber = Int where it >= 1

// A jug's least right total.
type Need = Int where 40 <= it <= 110

// Each thing that's drawn has random numbers of its own, so it says nothing about the others.
type Purpose = styles | need | glass | volumes | trials

// A day uses its seed's first five streams, so flight N has nothing in common with jugs N.
fn rng_for(purpose: Purpose, seed: Int, number: JugNumber) -> Rng {
  random.stream(seed, 8 * number + Int(purpose))
}

pub fn hour_of(number: JugNumber) -> Hour { Hour.all[(number - 1) % Hour.all.size] }

// The room between the beak and the brim.
fn slack_of(number: JugNumber) -> Int { max(least_slack, first_slack + 1 - number) }

// Each ten jugs have the styles in an order of their own. If it would begin as the ten before it
// ended, its first two change places, which leaves its own end as it was.
fn style_of(seed: Int, number: JugNumber) -> Style {
  (count, place) = (Style.all.size, (number - 1) % Style.all.size)
  first = number - place
  var styles = shuffled_styles(seed, first)
  if first > count and styles[0] == shuffled_styles(seed, first - count)[count - 1] {
    styles.swap(0, 1)
  }

  styles[place]
}

fn shuffled_styles(seed: Int, first: JugNumber) -> List<Style> {
  var rng = rng_for(:styles, seed, first), styles: List<Style> = Style.all
  rng.shuffle(edit styles)
  styles
}

// An odd jug's need is drawn freely, and an even jug's from those that are far from both of its
// neighbors'.
fn need_of(seed: Int, number: JugNumber) -> Need {
  if number % 2 == 1 { return free_need(seed, number) }
  draw_need(seed, number, needs_between(free_need(seed, number - 1), free_need(seed, number + 1)))
}

fn free_need(seed: Int, number: JugNumber) -> Need {
  draw_need(seed, number, all_needs().filter(is_free_need))
}

// Neighbors of 59 and 91 would leave no need for the jug between them. Without these few, any two
// leave at least one.
fn is_free_need(need: Need) -> Bool { need is not 56..=59 | 91..=94 }

fn needs_between(before: Need, after: Need) -> List<Need> {
  all_needs().filter(need => are_far_apart(need, before) and are_far_apart(need, after))
}

fn are_far_apart(one: Need, other: Need) -> Bool { (one - other).abs() >= least_change_of_need }

fn all_needs() -> List<Need> { List.filled_by(71, i => Need(40 + i)) }

fn draw_need(seed: Int, number: JugNumber, needs: [Need]) -> Need {
  var rng = rng_for(:need, seed, number)
  needs[rng.below(needs.size)]
}

// The jug of `puzzle_at(seed, number)`, without the cost of its trial drops.
pub fn jug_at(seed: Int, number: JugNumber) -> (Style, Jug) {
  style = style_of(seed, number)
  var rng = rng_for(:glass, seed, number)
  loop {
    jug = glassblower.blow(style, edit rng)
    if jug.capacity >= least_capacity { return (style, jug) }
  }
}

// The volumes of the pile, largest first. No trial changes them, so they say nothing of the need.
fn volumes_of(seed: Int, number: JugNumber) -> List<Size> {
  claim 12 <= result.size <= 16 and 160 <= result.sum() <= 205
  claim result.count(volume => volume <= 8) >= 4
  claim every i in 1..result.size { result[i - 1] >= result[i] }

  var rng = rng_for(:volumes, seed, number)
  loop {
    // With one stone this small and three nearly so, the pile can make a total in any jug's range.
    var volumes: List<Size> = [rng.between(least_stone, least_slack + 1)]
    for _ in 0..3 { volumes.push(rng.between(least_stone, largest_small_stone)) }
    for _ in 4..rng.between(fewest_stones, most_stones) {
      volumes.push(
        max(rng.between(least_stone, largest_stone), rng.between(least_stone, largest_stone))
      )
    }

    volumes.sort_by(volume => -volume)
    if least_pile_volume <= volumes.sum() <= most_pile_volume { return volumes }
  }
}

// Unlike a day's, this pile comes first. Each trial shapes its stones afresh and picks some of
// them.
pub fn puzzle_at(seed: Int, number: JugNumber) -> Puzzle {
  claim result.marks.brim - result.marks.beak == max(6, 17 - number)
  claim 40 <= result.marks.beak - result.marks.water <= 110
  claim result.marks.beak - result.marks.water == need_of(seed, number)

  claim 12 <= result.pile.size <= 16
  claim 160 <= result.pile.sum(stone => stone.volume) <= 205
  claim result.pile.count(stone => stone.volume <= 8) >= 4
  claim result.pile.map(stone => stone.volume) == volumes_of(seed, number)

  // The log shows the same jug as the one that's played.
  claim identical((result.style, result.jug), jug_at(seed, number))

  (style, jug) = jug_at(seed, number)
  beak = jug.capacity - slack_of(number)
  marks = Marks { water: beak - need_of(seed, number), beak, brim: jug.capacity }
  volumes = volumes_of(seed, number)
  var rng = rng_for(:trials, seed, number)
  for _ in 0..most_trials {
    answer = right_total(volumes, marks, edit rng) else continue
    pile = stones_of(volumes, edit rng)
    if Puzzle.on_trial(:for_flight, style, jug, marks, pile, answer) is some(posed) { return posed }
  }

  panic("some right total always sinks")
}

fn stones_of(volumes: [Size], edit rng: Rng) -> List<Stone> {
  claim result.map(stone => stone.volume) == volumes

  var stones = List<Stone>()
  for volume in volumes { stones.push(Stone(volume, edit rng)) }
  stones
}

// Takes stones at random until there are enough, passing over any that would be too much.
fn right_total(volumes: [Size], marks: Marks, edit rng: Rng) -> Choice? {
  claim if result is some(choice) {
    every position in choice { 0 <= position < volumes.size }
  }

  var positions = List.filled_by(volumes.size, position => Int(position))
  rng.shuffle(edit positions)
  var choice = Choice(), filled = marks.water
  for position in positions {
    if filled + volumes[position] > marks.brim { continue }
    choice.add(position)
    filled += volumes[position]
    if filled >= marks.beak { return choice }
  }

  none
}

// Nobody gets past a jug by repeating the total that won the one before it.
pub proof fn no_total_is_right_twice_running(
  seed: Int,
  number: JugNumber,
  next: JugNumber,
  total: Int,
) {
  require next == number + 1

  claim if (puzzle_at(seed, number).marks, puzzle_at(seed, next).marks) returns both {
    ((both.0.beak - both.0.water) - (both.1.beak - both.1.water)).abs() >= 20
  }

  claim if (puzzle_at(seed, number).marks, puzzle_at(seed, next).marks) returns both {
    not (both.0.is_just_enough(total) and both.1.is_just_enough(total))
  }
}
