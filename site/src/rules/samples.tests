// The jugs, picks and flights that the tests share. ../playing.tests has the helpers for the page.
// Every test numbers its pebbles from 1, as their labels do, and turns them into positions here.
import random

import ./drop { Drop }
import ./flight { Flight }
import ./glassblower { Style, blow }
import ./jug { Jug }
import ./logbook { Logbook }
import ./puzzle { Choice, Hour, Puzzle, falling_order }
import ./route { puzzle_at }
import ./scorecard { Move }
import ./stone { Stone }

// Jugs and stones

// The first jug has 70 of water, its beak at 191 and its brim at 213. Its pebbles are
// 21, 20, 20, 19, 19, 19, 18, 15, 14, 12, 12, 11 and 5. These make 132.
pub const enough: List<Int> = [2, 3, 4, 5, 9, 10, 11, 12, 13]

pub fn first_puzzle() -> Puzzle { Puzzle(1, :dawn) }

// A day's jug or one of a flight's first twelve, for a test whose inputs are generated.
pub fn any_puzzle(seed: Int, hour: Hour, is_flight: Bool) -> Puzzle {
  if is_flight { any_flight_puzzle(seed) } else { Puzzle(seed, hour) }
}

pub fn any_flight_puzzle(seed: Int) -> Puzzle { puzzle_at(seed, seed % 12 + 1) }

pub fn blown(style: Style, seed: Int) -> Jug {
  var rng = random.new(seed)
  blow(style, edit rng)
}

pub fn handful(volumes: [Size], seed: Int = 1) -> List<Stone> {
  var rng = random.new(seed), stones = List<Stone>()
  for volume in volumes { stones.push(Stone(volume, edit rng)) }
  stones
}

// Picks

pub fn position_of(number: Int) -> Int { number - 1 }

pub fn choice_of(numbers: [Int]) -> Choice { Set.of(numbers.map(position_of)) }

pub fn first_pebbles(count: Int) -> List<Int> { List.filled_by(count, position => position + 1) }

pub fn answer_of(posed: Puzzle) -> List<Int> {
  falling_order(posed.pile, posed.answer).map(position => position + 1)
}

// The answer to one jug of a flight.
pub fn known_answer(seed: Int, number: Int) -> List<Int> { answer_of(puzzle_at(seed, number)) }

pub fn dropped(seed: Int, hour: Hour, numbers: [Int]) -> Drop {
  Puzzle(seed, hour).drop(choice_of(numbers))
}

// Random stones from the pile, which reach the beak with at least this much to spare.
pub fn pick_over(posed: Puzzle, excess: Int, seed: Int) -> Choice {
  var rng = random.stream(seed, excess), positions = List.filled_by(posed.pile.size, i => Int(i))
  rng.shuffle(edit positions)
  var choice = Choice(), total = posed.marks.water
  for position in positions {
    if total >= posed.marks.beak + excess { break }
    choice.add(position)
    total += posed.pile[position].volume
  }

  choice
}

// Flights

// Each letter is a move at the jug that has been reached: win, short, over, jam or end.
pub fn flown(letters: Str) -> Flight {
  var flight = Flight()
  for letter in letters.chars { _ = flight.record(flight.reached(), move_for(letter)) }
  flight
}

pub table move_for(letter: Char) -> Move {
  'w'  => :dropped(:just_enough)
  's'  => :dropped(:short(4))
  'o'  => :dropped(:over(6))
  'j'  => :dropped(:jammed)
  else => :gave_up
}

// Plays each flight in turn, with those letters for its moves.
pub fn logged(flights: [(Int, Str)]) -> Logbook {
  var book = Logbook()
  for (seed, letters) in flights {
    for letter in letters.chars {
      _ = book.record(seed, book.flight(seed).reached(), move_for(letter))
    }
  }

  book
}
