// The scorecard, as a dialog.
import browser
import icons { Icon }
import widgets/dialog
import widgets/toasts

import ./day
import ./flights
import ./game
import ./rules/jug { Jug }
import ./rules/puzzle { Hour, jug_for }
import ./rules/scorecard { most_feathers }
import ./words

pub var is_open = false

pub fn open() { @is_open = true }
pub fn close() { @is_open = false }

// Someone who comes back to a finished day or an ended flight is shown its score.
task follow_address {
  restart on day.seed, flights.seed

  @is_open = match flights.seed {
    some(seed) => flights.book.flight(seed).has_ended()
    none => day.card.first_open() is none
  }
}

pub action copy_score(boast: Text, query: Text) {
  skip if running

  link = "{window.location.origin}{window.location.pathname}?{query}"
  if await Clipboard.write("{boast}\n{link}") {
    toasts.show("Copied, with a link to these jugs.", kind: :success)
  } else {
    toasts.show("This browser wouldn’t copy it.", kind: :error)
  }
}

pub view Summary() {
  <dialog.Dialog class="summary" aria-label="Scorecard" on.close={close()}>
    <Title>{words.total(game.card)}</Title>
    <p>{words.habit(game.card)}</p>
    <ul class="list">
      for hour in Hour.all { <Row hour={hour}/> }
    </ul>
    <footer>
      if not day.is_today {
        <button class="ghost" on.click={day.visit_todays_jugs()}>"Today’s jugs"</button>
      }
      <button on.click={copy_score(words.boast(game.card), "jugs={day.seed}")}>"Copy score"</button>
      <button on.click={flights.visit_long_flight(game.book)}>"Long flight"</button>
      <button class="primary" on.click={day.visit_new_jugs()}>"Five new jugs"</button>
    </footer>
  </dialog.Dialog>
}

pub view Title(children: view()) {
  <header>
    <h2>children()</h2>
    <button class="ghost icon" aria-label="Close" on.click={close()}><Icon name={icons.x}/></button>
  </header>
}

view Row(hour: Hour) {
  live blown = jug_for(day.seed, hour)

  <li>
    <Silhouette shape={@blown.1}/>
    <div>{@blown.0.title}<small>{words.history(game.card.at(hour))}</small></div>
    <Feathers count={game.card.at(hour).feathers()}/>
  </li>
}

pub view Silhouette(shape: Jug) {
  corners = shape.outline().map(corner => "{corner.x.to_fixed(1)},{-corner.y}")

  <svg class="silhouette" viewBox="-160 -365 320 375" aria-hidden="true">
    <polygon points={corners.join(" ")}/>
  </svg>
}

pub view Feathers(count: Int) {
  <span class="feathers" role="img" aria-label={words.feathers(count)}>
    for i in 0..most_feathers {
      <span class.earned={i < count}><Icon name={icons.feather}/></span>
    }
  </span>
}
