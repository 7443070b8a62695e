// How the player has done in one flight. Only the tries at each jug are kept, and the feathers and
// the length are worked out from those, so they can't drift apart.
import json { Json }

import ./puzzle { Choice, Puzzle, falling_order }
import ./route { JugNumber }
import ./scorecard { Move, Score, most_feathers }

const streak_for_a_feather = 3

// `streak` counts the jugs in a row that were won without a miss, toward the next feather.
data Plumage { feathers: Int = most_feathers, streak: Int = 0 }
  where 0 <= feathers <= 3 and 0 <= streak <= 2

// This is none if the jug has more misses than there were feathers to pay for them.
fn Plumage.after(self, score: Score) -> Plumage? {
  misses = score.misses.size
  if misses > @feathers { return none }
  if misses > 0 { return Plumage { feathers: @feathers - misses, streak: 0 } }
  if score.ending != :won { return self }
  if @streak + 1 < streak_for_a_feather { return Plumage { ..self, streak: @streak + 1 } }
  Plumage { feathers: min(most_feathers, @feathers + 1), streak: 0 }
}

fn plumage_after(won: [Score], current: Score) -> Plumage? {
  claim result == plumage_of(won)?.after(current)

  var plumage: Plumage? = Plumage {}
  for i, score in won {
    invariant plumage == plumage_of(won[..i])

    plumage = plumage?.after(score)
  }

  plumage?.after(current)
}

spec fn plumage_of(won: [Score]) -> Plumage? {
  last = won.size - 1
  if last < 0 { Plumage {} } else { plumage_of(won[..last])?.after(won[last]) }
}

// `current` is the jug that the crow has reached, and hasn't won.
pub type Flight { pub readonly won: List<Score>, pub readonly current: Score }
  claim @won.all(score => score.ending == :won) and @current.ending != :won
  claim plumage_after(@won, @current) is not none

pub Flight is Json

pub fn Flight.new() -> Flight {
  claim result.feathers() == 3 and result.streak() == 0 and result.length() == 0
  claim result.is_open(1) and not result.is_under_way()

  Flight { won: [], current: Score {} }
}

pub fn Flight.length(self) -> Size { @won.size }
pub fn Flight.reached(self) -> JugNumber { @won.size + 1 }
pub fn Flight.scores(self) -> List<Score> { @won + [@current] }

fn Flight.plumage(self) -> Plumage {
  plumage_after(@won, @current) else panic("a flight has a feather for each of its misses")
}

pub fn Flight.feathers(self) -> Int {
  claim 0 <= result <= 3

  @plumage().feathers
}

spec fn Flight.streak(self) -> Int { @plumage().streak }

pub fn Flight.has_ended(self) -> Bool { @feathers() == 0 or @current.ending == :given_up }

// Whether it has been played, and hasn't ended.
pub fn Flight.is_under_way(self) -> Bool {
  (@won.size > 0 or @current.misses.size > 0) and not @has_ended()
}

// Whether a move at this jug would count.
pub fn Flight.is_open(self, number: JugNumber) -> Bool { number == @reached() and not @has_ended() }

// A move comes too late if its jug is finished, as it may have been in another tab.
pub type Effect = too_late | counted | feather_regained

pub fn Flight.record(edit self, number: JugNumber, move: Move) -> Effect {
  spec was = old self
  spec counts = number == was.length() + 1 and was.feathers() > 0 and was.current.ending == :open

  // An ended flight never changes, and no jug counts twice.
  claim (result == :too_late) == not counts
  claim if not counts { identical(self, was) }

  // No move takes back a win, or a miss that was made on the way to one.
  claim @won.size >= was.won.size and every i, score in was.won { @won[i] == score }

  // The page announces a feather just when one has come back.
  claim (result == :feather_regained) == (@feathers() > was.feathers())

  // What each move adds to the feathers, the length and the count toward a feather.
  claim if counts {
    match move {
      :dropped(:short(_)) | :dropped(:over(_)) => @feathers() == was.feathers() - 1
        and @streak() == 0
        and @length() == was.length()
        and @has_ended() == (was.feathers() == 1)
      :dropped(:jammed) => identical(self, was)
      :gave_up => @has_ended() and @feathers() == was.feathers() and @length() == was.length()
      :dropped(:just_enough) => @length() == was.length() + 1 and not @has_ended()
    }
  }

  claim if counts and move == :dropped(:just_enough) {
    if was.current.misses.size > 0 {
      @feathers() == was.feathers() and @streak() == 0
    } else if was.streak() < 2 {
      @feathers() == was.feathers() and @streak() == was.streak() + 1
    } else {
      @feathers() == min(3, was.feathers() + 1) and @streak() == 0
    }
  }

  // From its first move that counts until its end, there's a flight to lose.
  claim if counts and move != :dropped(:jammed) { @is_under_way() == not @has_ended() }

  // The jug's tries are kept as a day's are.
  claim if counts and move == :dropped(:just_enough) {
    @won == was.won + [was.current.after(move)] and @current == Score {}
  } else if counts {
    @won == was.won and @current == was.current.after(move)
  }

  if not @is_open(number) { return :too_late }
  (feathers_before, score) = (@feathers(), @current.after(move))
  if score.ending == :won {
    @won.push(score)
    @current = Score {}
  } else {
    @current = score
  }

  if @feathers() > feathers_before { :feather_regained } else { :counted }
}

// From the pebbles that a player picks to the flight that's kept, wherever those pebbles end up.
pub proof fn only_a_wrong_total_costs_a_feather(was: Flight, posed: Puzzle, choice: Choice) {
  require not was.has_ended()

  spec marks = posed.marks
  spec filled = marks.water + falling_order(posed.pile, choice).sum(at => posed.pile[at].volume)
  claim if after(was, :dropped(posed.drop(choice).outcome.verdict)) returns now {
    if marks.beak <= filled <= marks.brim {
      now.feathers() >= was.feathers() and not now.has_ended()
    } else {
      now.feathers() == was.feathers() - 1
        and now.length() == was.length()
        and now.current.misses
          == was.current.misses + [filled - filled.clamp(marks.beak, marks.brim)]
    }
  }
}

// The flight after a move at the jug that it has reached.
pub fn after(was: Flight, move: Move) -> Flight {
  var now = was
  _ = now.record(was.reached(), move)
  now
}
