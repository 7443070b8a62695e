// All the flights that have been played in one browser, under their numbers.
import json { Json }

import ./flight { Effect, Flight }
import ./route { JugNumber }
import ./scorecard { Move }

pub type Logbook { flights: Map<Int, Flight>, last_played: Int? }
pub Logbook is Json

pub fn Logbook.new() -> Logbook { Logbook { flights: Map(), last_played: none } }

pub fn Logbook.flight(self, seed: Int) -> Flight { @flights.get(seed) else Flight() }

pub fn Logbook.record(edit self, seed: Int, number: JugNumber, move: Move) -> Effect {
  spec was = old self

  // A move belongs to one flight, and one that comes too late or jams changes nothing at all.
  claim every other: Int {
    other == seed or @flights.get(other) == was.flights.get(other)
  }

  claim (result == :too_late) == not was.flight(seed).is_open(number)
  claim if result == :too_late or move == :dropped(:jammed) {
    identical(self, was)
  } else {
    @flights.get(seed) == flight.after(was.flight(seed), move) and @last_played == seed
  }

  var played = @flight(seed)
  effect = played.record(number, move)
  if effect == :too_late or move == :dropped(:jammed) { return effect }
  @flights[seed] = played
  @last_played = seed
  effect
}

// The length of the longest flight, whether or not it has ended.
pub fn Logbook.best(self) -> Int {
  claim every _, played in @flights { played.length() <= result }
  claim result == 0 or any _, played in @flights { played.length() == result }

  @flights.values().map(played => played.length()).max() else 0
}

pub fn Logbook.is_new_best(self, seed: Int) -> Bool {
  claim result
    == (@flight(seed).length() >= 1 and every other, played in @flights {
      other == seed or played.length() < @flight(seed).length()
    })

  length = @flight(seed).length()
  length >= 1 and @flights.all((other, played) => other == seed or played.length() < length)
}

// The flight that was played last, unless it has ended.
pub fn Logbook.unfinished(self) -> Int? {
  claim match @last_played {
    some(seed) if not @flight(seed).has_ended() => result == seed
    else => result is none
  }

  seed = try @last_played
  if @flight(seed).has_ended() { none } else { seed }
}

// The first flight from this number on that hasn't been played.
pub fn Logbook.unplayed_from(self, first: Int) -> Int {
  claim not @flights.has(result)

  var seed = first
  while @flights.has(seed) { seed += 1 }
  seed
}
