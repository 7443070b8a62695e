import widgets/dialog
import widgets/toasts
import widgets/tooltips

import ./address
import ./bar { Bar }
import ./card { DayCard }
import ./day
import ./flights
import ./game
import ./header { Header }
import ./help { Help }
import ./log { FlightLog }
import ./rules/logbook { Logbook }
import ./rules/scorecard { Scorecard }
import ./scene/attempt { Attempt }
import ./sound
import ./stage { Stage }
import ./summary

// Whichever handler scores a drop, it has made a drop and scores that drop's own verdict.
claim before day.record(_, move) {
  move == :gave_up or any Attempt.new returned made { move == :dropped(made.drop.outcome.verdict) }
}

claim before flights.record(_, _, move) {
  move == :gave_up or any Attempt.new returned made { move == :dropped(made.drop.outcome.verdict) }
}

// A move can't be taken back, so none is made by a press that was meant for another button.
claim before day.record(_, _) { bar.is_ready returned true }
claim before flights.record(_, _, _) { bar.is_ready returned true }

// No flight is given up without asking.
claim before flights.record(_, _, move) { move != :gave_up or dialog.confirm returned true }

// Nor is one that's at stake left for a new one, unless "Long flight" has none to go back to.
claim before flights.visit_new_flight() {
  game.is_flight_at_stake returned false
    or dialog.confirm returned true
    or Logbook.unfinished returned none
}

// Whichever button or key starts a drop, the sound has been woken while the browser allows it.
claim before Attempt.new(_, _) { sound.wake called }

claim never uses Scorecard.record except [day.record]
claim never uses Logbook.record except [flights.record]

// Someone who comes back to a finished day or an ended flight is shown its score.
task follow_address {
  restart on address.link

  game.next_jug()
  if game.is_day_over or game.has_flight_ended { summary.open() } else { summary.close() }
}

view Page() {
  <main
    class="game light"
    style.--bar-height="{stage.screen.bar_height()}px"
    on.keydown={help.hear(event)}
  >
    <Header/>
    <Stage/>
    <Bar/>
    if summary.is_open {
      if game.place is :in_flight(seed, _) { <FlightLog seed={seed}/> } else { <DayCard/> }
    }
    if help.is_open { <Help/> }
    <dialog.ConfirmDialog/>
    <toasts.ToastList/>
    <tooltips.Tooltips/>
  </main>
}
