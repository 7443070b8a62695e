import icons { Icon }

import ./game
import ./help
import ./rules/puzzle { Hour }
import ./sound
import ./summary
import ./words

pub view Header() {
  live sound_label = if sound.is_on { "Turn sound off" } else { "Turn sound on" }
  live tally_name = if game.place is :in_day(_, _) { "Scorecard" } else { "Flight log" }

  <header>
    <hgroup>
      <h1>"Just Enough Pebbles"</h1>
      <p>
        match game.place {
          :in_day(_, hour) => "Jug {Int(hour) + 1} of {Hour.all.size} · "
          :in_flight(_, number) => "Jug {number} · "
        }
        <span class="wide-only">"{game.hour.title} · "</span>
        {game.puzzle.style.title}
      </p>
    </hgroup>
    <button
      class="tally"
      data-tip={@tally_name}
      data-tip-keys="S"
      aria-label="{@tally_name}, {words.feathers(game.feathers)}"
      on.click={summary.open()}
    >
      <Icon name={icons.feather}/>
      "{game.feathers}"
    </button>
    <button
      class="ghost icon"
      aria-label={@sound_label}
      data-tip={@sound_label}
      data-tip-keys="M"
      on.click={sound.toggle()}
    >
      <Icon name={if sound.is_on { icons.volume_2 } else { icons.volume_x }}/>
    </button>
    <button
      class="ghost icon"
      aria-label="How to play"
      data-tip="How to play"
      data-tip-keys="?"
      on.click={help.open()}
    >
      <Icon name={icons.circle_question_mark}/>
    </button>
  </header>
}
