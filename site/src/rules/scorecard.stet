// How the player has done with each of a day's five jugs.
import json { Json }

import ./puzzle { Choice, Hour, Puzzle, falling_order }
import ./water { Verdict }

pub const most_feathers = 3

pub type Ending = open | won | given_up
Ending is Json

// A miss is negative if it fell short, and positive if it was over.
pub data Score { misses: List<Int> = [], ending: Ending = :open }
Score is Json

// What a win earns. Each miss costs a feather, down to the last one.
pub fn Score.prize(self) -> Int { max(1, most_feathers - @misses.size) }

pub fn Score.feathers(self) -> Int {
  claim 0 <= result <= 3
  claim (result > 0) == (@ending == :won)
  claim (result == 3) == (@ending == :won and @misses.is_empty())
  claim (result == 2) == (@ending == :won and @misses.size == 1)

  if @ending == :won { @prize() } else { 0 }
}

pub type Move = dropped(Verdict) | gave_up

pub fn Score.after(self, move: Move) -> Score {
  if @ending != :open { return self }
  match move {
    :dropped(:just_enough) => Score { ..self, ending: :won }
    :dropped(:jammed) => self
    :dropped(:short(units)) => Score { misses: @misses + [-units] }
    :dropped(:over(units)) => Score { misses: @misses + [units] }
    :gave_up => Score { ..self, ending: :given_up }
  }
}

// From the pebbles that a player picks to the score that's kept, wherever those pebbles end up.
pub proof fn a_pick_is_scored_by_its_total(was: Score, posed: Puzzle, choice: Choice) {
  require was.ending == :open

  spec marks = posed.marks
  spec filled = marks.water + falling_order(posed.pile, choice).sum(at => posed.pile[at].volume)

  // A right total is never a miss. Any other is, by just its distance from the nearest right one.
  claim if was.after(:dropped(posed.drop(choice).outcome.verdict)) returns now {
    if filled < marks.beak {
      now.ending == :open and now.misses == was.misses + [filled - marks.beak]
    } else if filled > marks.brim {
      now.ending == :open and now.misses == was.misses + [filled - marks.brim]
    } else {
      now.ending != :given_up and now.misses == was.misses
    }
  }
}

pub type Scorecard { pub readonly scores: List<Score> } where scores.size == 5
pub Scorecard is Json

pub fn Scorecard.new() -> Scorecard { Scorecard { scores: List.filled(5, Score {}) } }

pub fn Scorecard.at(self, hour: Hour) -> Score { @scores[Int(hour)] }

pub fn Scorecard.record(edit self, hour: Hour, move: Move) {
  // Playing a finished jug again changes nothing, and nor does playing another.
  claim every other: Hour {
    if other != hour or (old self).at(other).ending != :open { @at(other) == (old self).at(other) }
  }

  // Only a drop that is just enough wins a jug.
  claim if (old self).at(hour).ending == :open {
    (@at(hour).ending == :won) == (move == :dropped(:just_enough))
  }

  // Each miss is kept as its exact amount, after the earlier ones, and leaves the jug open.
  spec was = (old self).at(hour)
  claim if was.ending == :open {
    match move {
      :dropped(:short(units)) =>
        @at(hour).ending == :open and @at(hour).misses == was.misses + [-units]
      :dropped(:over(units)) =>
        @at(hour).ending == :open and @at(hour).misses == was.misses + [units]
      :dropped(:just_enough) => @at(hour).misses == was.misses
      :dropped(:jammed) => @at(hour) == was
      :gave_up => @at(hour).ending == :given_up and @at(hour).misses == was.misses
    }
  }

  @scores[Int(hour)] = @at(hour).after(move)
}

pub fn Scorecard.first_open(self) -> Hour? {
  claim (result is none) == every hour: Hour { @at(hour).ending != :open }
  claim if result is some(first) {
    @at(first).ending == :open
      and every hour: Hour { Int(hour) >= Int(first) or @at(hour).ending != :open }
  }

  Hour.all.first_where(hour => @at(hour).ending == :open)
}

pub fn Scorecard.feathers(self) -> Int { @scores.sum(score => score.feathers()) }
