// The state of play.
import ./rules/puzzle { Choice, Hour, Puzzle }
import ./scene/attempt { Attempt }

pub type Phase = choosing | falling | missed | won

pub var hour = Hour.dawn
pub var choice = Choice()
pub var attempt: Attempt? = none
pub var seconds = 0.0  // How long the attempt has been playing.

pub live puzzle = Puzzle(1, @hour)

pub live phase: Phase = match @attempt {
  none => :choosing
  some(shown) if @seconds < shown.settled_at() => :falling
  some(shown) => if shown.drop.outcome.verdict == :just_enough { :won } else { :missed }
}

pub fn toggle(position: Int) {
  if @phase != :choosing { return }
  if @choice.has(position) { _ = @choice.swap_remove(position) } else { @choice.add(position) }
}

pub fn put_all_back() {
  if @phase == :choosing { @choice = Choice() }
}

pub fn drop_chosen() {
  if @phase != :choosing or @choice.is_empty() { return }
  play(Attempt(@puzzle, @choice))
}

fn play(take shown: Attempt) {
  @seconds = if is_motion_reduced() { shown.finished_at() } else { 0.0 }
  @attempt = shown
}

pub fn is_motion_reduced() -> Bool { Window.matches_media("(prefers-reduced-motion: reduce)") }

pub fn skip() {
  if @attempt is some(attempt) { @seconds = max(@seconds, attempt.settled_at()) }
}

// The choice is kept, so that the player can adjust it.
pub fn try_again() { @attempt = none }

task run_clock {
  run while @phase != :choosing

  var last_frame = await Window.next_frame()
  while @phase == :falling or not is_motion_reduced() {
    now = await Window.next_frame()

    // A hidden tab gets no frames, and goes on from where it was.
    @seconds += min(now - last_frame, 250.0) / 1000.0
    last_frame = now
  }
}
