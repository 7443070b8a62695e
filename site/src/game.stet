// The state of play.
import ./rules/puzzle { Choice, Hour, Puzzle }

pub var hour = Hour.dawn
pub var choice = Choice()

pub live puzzle = Puzzle(1, @hour)

pub fn toggle(position: Int) {
  if @choice.has(position) { _ = @choice.swap_remove(position) } else { @choice.add(position) }
}

pub fn put_all_back() { @choice = Choice() }
