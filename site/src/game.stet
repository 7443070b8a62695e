// The state of play.
import ./address
import ./day
import ./flights
import ./rules/flight { Effect }
import ./rules/logbook { Logbook }
import ./rules/puzzle { Choice, Hour, Puzzle }
import ./rules/route { JugNumber }
import ./rules/scorecard { Move, Score, Scorecard }
import ./scene/attempt { Attempt }

// The crow is left thirsty by a miss or a jam. It's grounded at a jug of a flight that has ended.
pub type Phase = choosing | falling | thirsty | won | grounded

// Which jug is on the screen. Whatever differs between a day and a flight goes by this alone.
pub type Place = in_day(seed: Int, hour: Hour) | in_flight(seed: Int, number: JugNumber)

// The place changes along with the rest of these, so a choice never outlives its pile.
pub var place = first_open()
pub var choice = Choice()
pub var attempt: Attempt? = none
pub var seconds = 0.0            // How long the attempt has been playing.
pub var is_answer = false        // Whether the attempt is the jug's answer, and not the player's.
pub var effect = Effect.counted  // What the attempt did to the flight.
pub var has_jammed = false       // Whether the last attempt jammed, which no score remembers.
var card_before = Scorecard()
var book_before = Logbook()

pub live hour: Hour = match @place {
  :in_day(_, of_day) => of_day
  :in_flight(_, number) => route.hour_of(number)
}

pub live puzzle = match @place {
  :in_day(seed, of_day) => Puzzle(seed, of_day)
  :in_flight(seed, number) => route.puzzle_at(seed, number)
}

// A move is scored as it's made, but the score isn't shown until the stones have settled.
pub live card = if @phase == :falling { @card_before } else { day.card }
pub live book = if @phase == :falling { @book_before } else { flights.book }

// The tries at the day's jug that's on the screen, or at the one that the flight has reached.
pub live score: Score = match @place {
  :in_day(_, of_day) => @card.at(of_day)
  :in_flight(seed, _) => @book.flight(seed).current
}

pub live feathers: Int = match @place {
  :in_day(_, _) => @card.feathers()
  :in_flight(seed, _) => @book.flight(seed).feathers()
}

pub live is_day_over = @place is :in_day(_, _) and @card.first_open() is none
pub live has_flight_ended = @place is :in_flight(seed, _) and @book.flight(seed).has_ended()

// Whether the flight has gone on from the jug that's on the screen, perhaps in another tab.
pub live is_behind = @place is :in_flight(seed, number) and @book.flight(seed).reached() != number

pub live phase: Phase = match @attempt {
  none if @place is :in_flight(seed, _) and flights.book.flight(seed).has_ended() => :grounded
  none => :choosing
  some(shown) if @seconds < shown.settled_at() => :falling
  some(shown) => if shown.drop.outcome.verdict == :just_enough { :won } else { :thirsty }
}

// Whether the player has a flight to lose. A drop that's still falling may be its first move, and
// counts as one either way, so that this gives away no verdict.
pub fn is_flight_at_stake() -> Bool {
  :in_flight(seed, _) = @place else return false
  shown = @book.flight(seed)
  shown.is_under_way() or (@phase == :falling and not shown.has_ended())
}

pub fn toggle(position: Int) {
  if @phase != :choosing { return }
  if @choice.has(position) { _ = @choice.swap_remove(position) } else { @choice.add(position) }
}

pub fn put_all_back() {
  if @phase == :choosing { @choice = Choice() }
}

pub fn drop_chosen() {
  if @phase != :choosing or @choice.is_empty() { return }
  shown = Attempt(@puzzle, @choice)
  move = Move.dropped(shown.drop.outcome.verdict)
  hold_scores()
  match @place {
    :in_day(_, of_day) => day.record(of_day, move)
    :in_flight(seed, number) => @effect = flights.record(seed, number, move)
  }

  play(shown)
}

pub fn give_up() {
  :in_day(_, of_day) = @place else return
  if @phase != :thirsty { return }
  hold_scores()
  day.record(of_day, :gave_up)
  play_answer()
}

pub fn end_flight() {
  :in_flight(seed, number) = @place else return
  ending = flights.record(seed, number, :gave_up)
  see_answer()
  @effect = ending
}

// No answer is shown to a jug that could still be won.
pub fn see_answer() {
  :in_flight(seed, number) = @place else return
  if flights.book.flight(seed).is_open(number) { return }
  hold_scores()
  @effect = :counted
  play_answer()
}

fn hold_scores() {
  @card_before = day.card
  @book_before = flights.book
}

fn play_answer() {
  @choice = @puzzle.answer
  play(Attempt.of_answer(@puzzle), of_answer: true)
}

fn play(take shown: Attempt, of_answer: Bool = false) {
  // The crow drinks after each of the player's own wins, scored or not, and after nothing else.
  proved require (shown.drink is not none)
    == (not of_answer and shown.drop.outcome.verdict == :just_enough)

  @is_answer = of_answer
  @has_jammed = shown.drop.outcome.verdict == :jammed
  @seconds = if is_motion_reduced() { shown.finished_at() } else { 0.0 }
  @attempt = shown
}

pub fn is_motion_reduced() -> Bool { Window.matches_media("(prefers-reduced-motion: reduce)") }

pub fn skip() {
  if @attempt is some(attempt) { @seconds = max(@seconds, attempt.settled_at()) }
}

// The choice is kept, so that the player can adjust it.
pub fn try_again() { @attempt = none }

// The first jug at this address that isn't finished, or else the last.
fn first_open() -> Place {
  match address.link {
    :flight(seed) => :in_flight(seed, flights.book.flight(seed).reached())
    :day(seed) => :in_day(seed, day.card.first_open() else :sunset)
  }
}

pub fn next_jug() {
  @place = first_open()
  @choice = Choice()
  @attempt = none
  @has_jammed = false
  @effect = :counted
}

task run_clock {
  run while @attempt is not none

  var last_frame = await Window.next_frame()
  loop {
    now = await Window.next_frame()
    if not is_motion_reduced() {
      // A hidden tab gets no frames, and goes on from where it was.
      @seconds += min(now - last_frame, 250.0) / 1000.0
    } else if @attempt is some(shown) {
      @seconds = max(@seconds, shown.finished_at())
    }

    last_frame = now
  }
}
