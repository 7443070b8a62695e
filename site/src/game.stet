// The state of play.
import ./day
import ./rules/puzzle { Choice, Hour, Puzzle }
import ./rules/scorecard { Move, Scorecard }
import ./scene/attempt { Attempt }

// The crow is left thirsty by a miss or a jam.
pub type Phase = choosing | falling | thirsty | won

// The seed changes along with the rest of these, so a choice never outlives its pile.
var seed = day.seed
pub var hour: Hour = day.card.first_open() else :sunset
pub var choice = Choice()
pub var attempt: Attempt? = none
pub var seconds = 0.0            // How long the attempt has been playing.
pub var last_move: Move? = none  // This is how a jam is remembered, since it isn't scored.
var card_before = Scorecard()

pub live puzzle = Puzzle(@seed, @hour)

// A move is scored as it's made, but the score isn't shown until the stones have settled.
pub live card = if @phase == :falling { @card_before } else { day.card }
pub live score = @card.at(@hour)

pub live phase: Phase = match @attempt {
  none => :choosing
  some(shown) if @seconds < shown.settled_at() => :falling
  some(shown) => if shown.drop.outcome.verdict == :just_enough { :won } else { :thirsty }
}

pub fn toggle(position: Int) {
  if @phase != :choosing { return }
  if @choice.has(position) { _ = @choice.swap_remove(position) } else { @choice.add(position) }
}

pub fn put_all_back() {
  if @phase == :choosing { @choice = Choice() }
}

pub fn drop_chosen() {
  if @phase != :choosing or @choice.is_empty() { return }
  shown = Attempt(@puzzle, @choice)
  play(:dropped(shown.drop.outcome.verdict), shown)
}

pub fn give_up() {
  if @phase != :thirsty { return }
  @choice = @puzzle.answer
  play(:gave_up, Attempt(@puzzle, @choice))
}

fn play(move: Move, take shown: Attempt) {
  @card_before = day.card
  day.record(@hour, move)
  @last_move = move
  @seconds = if is_motion_reduced() { shown.finished_at() } else { 0.0 }
  @attempt = shown
}

pub fn is_motion_reduced() -> Bool { Window.matches_media("(prefers-reduced-motion: reduce)") }

pub fn skip() {
  if @attempt is some(attempt) { @seconds = max(@seconds, attempt.settled_at()) }
}

// The choice is kept, so that the player can adjust it.
pub fn try_again() { @attempt = none }

// Goes to the first jug that isn't finished, or else to the last.
pub fn next_jug() {
  @seed = day.seed
  @hour = day.card.first_open() else :sunset
  @choice = Choice()
  @attempt = none
  @last_move = none
}

task follow_address {
  restart on day.seed

  next_jug()
}

task run_clock {
  run while @phase != :choosing

  var last_frame = await Window.next_frame()
  loop {
    now = await Window.next_frame()
    if not is_motion_reduced() {
      // A hidden tab gets no frames, and goes on from where it was.
      @seconds += min(now - last_frame, 250.0) / 1000.0
    } else if @attempt is some(shown) {
      @seconds = max(@seconds, shown.finished_at())
    }

    last_frame = now
  }
}
