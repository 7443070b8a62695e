import random

import ./rules/jug { Jug }
import ./rules/water { Marks, Verdict }

test "the account owns up to stone that didn't count, and to stones that didn't fit" {
  // This jug holds 47 units. Two of these stones go in, and a quarter of one sticks out.
  var rng = random.new(1)
  stones = List.filled(3, Stone(20, edit rng))
  tried = Drop(Jug(List.filled(31, 50.0)), Marks { water: 20, beak: 40, brim: 47 }, stones)
  expect account(tried)
    == "20 of water and 60 of stone make 80. "
      + "The beak is at 40, and the brim at 47. "
      + "In the end, 8 of water spilled, 5 of stone sat above the brim and a pebble of 20 didn’t fit."
}

fn headline_for(verdict: Verdict, spilled: Int) -> Text {
  headline(Outcome { kept: 70 - spilled, spilled, verdict })
}

expect headline_for(:short(3), 0) == "So close! Short by 3."
expect headline_for(:over(1), 1) == "So close! You spilled 1."
expect headline_for(:over(2), 1) == "Too much stone. Over by 2."

fn habit_after(first_tries: [Verdict]) -> Text {
  var card = Scorecard()
  for i, verdict in first_tries {
    card.record(Hour.all[i], :dropped(verdict))
    card.record(Hour.all[i], :dropped(:over(1)))
  }

  for hour in Hour.all { card.record(hour, :dropped(:just_enough)) }
  habit(card)
}

expect habit_after([]).starts_with("No jug fooled you.")
expect habit_after([:short(1), :over(50), :short(2)]).contains("leaned short")
expect habit_after([:over(5)]).contains("leaned over")
expect habit_after([:over(5), :short(9)]).contains("as often as they went over")
expect history(Score { misses: [-4, 6] }) == "4 short → 6 over"
expect history(Score {}) == "Not tried yet"

// The first jug has 143 units of room, and a large pebble is about 16.
expect scene(Puzzle(1, :dawn)).ends_with("as big as 9 large pebbles.")

expect [6, 7, 10, 11].map(volume => "{size_word(volume)}").join(" ") == "tiny small small middling"

test "a shared score tells a spill from a shortfall, and gives away neither amount" {
  var card = Scorecard()
  for verdict in [Verdict.over(7), :short(9), :just_enough] {
    card.record(:dawn, :dropped(verdict))
  }

  expect boast(card) == "Just Enough Pebbles: 1 of 15 feathers\n🔺🔻💧 · 🏺 · 🏺 · 🏺 · 🏺"
}
