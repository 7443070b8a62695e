// The scorecard, as a dialog.
import icons { Icon }
import widgets/dialog

import ./day
import ./game
import ./rules/jug { Jug }
import ./rules/puzzle { Hour, jug_for }
import ./rules/scorecard { most_feathers }
import ./words

pub var is_open = false

pub fn open() { @is_open = true }

pub view Summary() {
  <dialog.Dialog class="summary" aria-label="Scorecard" on.close={@is_open = false}>
    <h2>"{game.card.feathers()} of {most_feathers * Hour.all.size} feathers"</h2>
    <p>{words.habit(game.card)}</p>
    <ul class="list">
      for hour in Hour.all { <Row hour={hour}/> }
    </ul>
    <footer>
      <button class="ghost" on.click={@is_open = false}>"Close"</button>
    </footer>
  </dialog.Dialog>
}

view Row(hour: Hour) {
  live blown = jug_for(day.seed, hour)

  <li>
    <Silhouette shape={@blown.1}/>
    <div>{@blown.0.title}<small>{words.history(game.card.at(hour))}</small></div>
    <Feathers count={game.card.at(hour).feathers()}/>
  </li>
}

view Silhouette(shape: Jug) {
  corners = shape.outline().map(corner => "{corner.x.to_fixed(1)},{-corner.y}")

  <svg class="silhouette" viewBox="-160 -365 320 375" aria-hidden="true">
    <polygon points={corners.join(" ")}/>
  </svg>
}

pub view Feathers(count: Int) {
  <span class="feathers" role="img" aria-label={words.feathers(count)}>
    for i in 0..most_feathers {
      <span class.earned={i < count}><Icon name={icons.feather}/></span>
    }
  </span>
}
