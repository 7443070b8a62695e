// The logbook of flights, which the browser keeps, and the ways to go to a flight.
import router
import storage

import ./address
import ./rules/flight { Effect }
import ./rules/logbook { Logbook }
import ./rules/route { JugNumber }
import ./rules/scorecard { Move }

live saved = storage.slot("flights", Logbook())

pub live book: Logbook = @saved.value

// The move is judged against what's saved now, which may be ahead of what this tab has heard.
pub fn record(seed: Int, number: JugNumber, move: Move) -> Effect {
  @saved.change(it => it.record(seed, number, move))
}

// The flight on the screen isn't new, even if no move has been made in it yet.
pub fn visit_new_flight() {
  var next = @book.unplayed_from(Random.below(1_000_000))
  if address.link == :flight(next) { next = @book.unplayed_from(next + 1) }
  router.push("?flight={next}")
}

// `shown` is the logbook as the page shows it, so this gives away no drop that's still falling.
pub fn visit_long_flight(shown: Logbook) {
  match shown.unfinished() {
    some(last) => if address.link != :flight(last) { router.push("?flight={last}") }
    none => visit_new_flight()
  }
}
