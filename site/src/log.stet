// A flight's log.
import widgets/dialog

import ./day
import ./flights
import ./game
import ./rules/route { JugNumber }
import ./rules/scorecard { Score }
import ./summary { Silhouette, Title }
import ./words

action start_new_flight() {
  skip if running

  if game.is_flight_at_stake() {
    is_agreed = await dialog.confirm(
      "Start a new flight?",
      detail: "This one won’t end. Only this flight’s link will lead back to it.",
      accept: "Start it",
      decline: "Not now",
    )

    if not is_agreed { return }
  }

  flights.visit_new_flight()
}

pub view FlightLog(seed: Int) {
  live flown = game.book.flight(seed)
  live is_at_stake = game.is_flight_at_stake()

  <dialog.Dialog class="summary log" aria-label="Flight log" on.close={summary.close()}>
    <Title>
      {words.length(@flown)}
      if game.book.is_new_best(seed) { " " <span class="badge success">"New best!"</span> }
    </Title>
    <p>"{words.standing(@flown)} Your best is {words.jugs(game.book.best())}."</p>
    <ul class="list">
      for i, score in @flown.scores() key i { <Row seed={seed} number={i + 1} score={score}/> }
    </ul>
    <footer>
      <button class="ghost" on.click={day.visit_todays_jugs()}>"Today’s jugs"</button>
      <button on.click={summary.copy_score(words.flight_boast(@flown), "flight={seed}")}>
        "Copy score"
      </button>
      <button class.primary={not @is_at_stake} on.click={start_new_flight()}>"New flight"</button>
      if @is_at_stake {
        <button class="primary" on.click={summary.close()}>"Keep flying"</button>
      }
    </footer>
  </dialog.Dialog>
}

view Row(seed: Int, number: JugNumber, score: Score) {
  live blown = route.jug_at(seed, number)

  <li>
    <Silhouette shape={@blown.1}/>
    <div>"{number}. {@blown.0.title}"<small>{words.history(score)}</small></div>
  </li>
}
