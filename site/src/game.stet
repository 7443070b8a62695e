// The state of play.
import ./rules/puzzle { Hour, Puzzle }

pub var hour = Hour.dawn
pub live puzzle = Puzzle(1, @hour)
