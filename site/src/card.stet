// A day's scorecard.
import icons { Icon }
import widgets/dialog

import ./day
import ./flights
import ./game
import ./rules/puzzle { Hour, jug_for }
import ./rules/scorecard { most_feathers }
import ./summary { Silhouette, Title }
import ./words

pub view DayCard() {
  <dialog.Dialog class="summary" aria-label="Scorecard" on.close={summary.close()}>
    <Title>{words.total(game.card)}</Title>
    <p>{words.habit(game.card)}</p>
    <ul class="list">
      for hour in Hour.all { <Row hour={hour}/> }
    </ul>
    <footer>
      if not day.is_today {
        <button class="ghost" on.click={day.visit_todays_jugs()}>"Today’s jugs"</button>
      }
      <button on.click={summary.copy_score(words.boast(game.card), "jugs={day.seed}")}>
        "Copy score"
      </button>
      <button on.click={flights.visit_long_flight(game.book)}>"Long flight"</button>
      <button class="primary" on.click={day.visit_new_jugs()}>"Five new jugs"</button>
    </footer>
  </dialog.Dialog>
}

view Row(hour: Hour) {
  live blown = jug_for(day.seed, hour)

  <li>
    <Silhouette shape={@blown.1}/>
    <div>{@blown.0.title}<small>{words.history(game.card.at(hour))}</small></div>
    <Feathers count={game.card.at(hour).feathers()}/>
  </li>
}

pub view Feathers(count: Int) {
  <span class="feathers" role="img" aria-label={words.feathers(count)}>
    for i in 0..most_feathers {
      <span class.earned={i < count}><Icon name={icons.feather}/></span>
    }
  </span>
}
