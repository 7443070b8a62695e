// The bar along the bottom, which says what has happened and what to do next.
import widgets/dialog

import ./card { Feathers }
import ./game
import ./sound
import ./summary
import ./words { Progress }

// The buttons that move the game on. Clear isn't one, since it only changes the pick.
type Button =
  | drop
  | skip
  | try_again
  | next_jug
  | see_score
  | see_log
  | give_up
  | end_flight
  | see_answer
  | catch_up

var is_pausing = false

live main_button: Button = match game.phase {
  :choosing => :drop
  :falling => :skip
  :thirsty | :won if game.has_flight_ended => :see_log
  :grounded => :see_log
  :thirsty => :try_again
  :won if game.is_day_over => :see_score
  :won => :next_jug
}

live side_button: Button? = match game.phase {
  :choosing if game.is_behind and game.choice.is_empty() => :catch_up
  :thirsty | :grounded if game.has_flight_ended => :see_answer
  :thirsty if game.is_behind => :catch_up
  :thirsty => if game.place is :in_day(_, _) { :give_up } else { :end_flight }
  else => none
}

fn label_of(button: Button, picked: Int) -> Text {
  match button {
    :drop => if picked == 0 { "Pick some pebbles" } else { "Drop {words.pebbles(picked)}" }
    :skip => "Skip"
    :try_again => "Try again"
    :next_jug | :catch_up => "Next jug"
    :see_score => "See your score"
    :see_log => "See your log"
    :give_up => "Give up"
    :end_flight => "End flight"
    :see_answer => "See an answer"
  }
}

// The buttons change with the phase. A press just after that was meant for the button that was
// there before, or was the second half of a double click.
task pause_between_phases {
  restart on game.phase

  @is_pausing = true
  await sleep(400ms)
  @is_pausing = false
}

// Words that don't fit are scrolled, and new ones are read from their beginning.
task rewind_words {
  restart on game.phase

  Window.scroll("words", 0, 0)
}

pub fn is_ready() -> Bool { not @is_pausing }

pub fn go_on() { press(@main_button) }

// Catching up with another tab is only a change of jug, so it alone leaves the sound asleep.
action press(button: Button) {
  skip if running

  if not is_ready() { return }
  if button == :end_flight and not await agrees_to_end_flight() { return }
  if button != :catch_up { sound.wake() }
  match button {
    :drop => game.drop_chosen()
    :skip => game.skip()
    :try_again => game.try_again()
    :next_jug | :catch_up => game.next_jug()
    :see_score | :see_log => summary.open()
    :give_up => game.give_up()
    :end_flight => game.end_flight()
    :see_answer => game.see_answer()
  }

  Window.focus(if game.phase == :choosing { "pile" } else { "main" })
}

fn agrees_to_end_flight() -> Bool {
  await dialog.confirm(
    "End this flight?",
    detail: "You’ll see an answer. The flight keeps its length, and can’t be flown again.",
    accept: "End it",
    decline: "Keep flying",
    is_destructive: true,
  )
}

pub view Bar() {
  picked = game.choice.size

  <footer class="bar">
    <div id="words" role="status"><Message/></div>
    <div class="actions">
      if @side_button is some(button) {
        // With this key, a button doesn't inherit the focus from the one that it replaces.
        <button key={button} class="ghost" on.click={press(button)}>
          {label_of(button, picked)}
        </button>
      } else if game.phase == :choosing {
        <button class="ghost" disabled={picked == 0} on.click={game.put_all_back()}>"Clear"</button>
      }
      <button
        id="main"
        class="primary"
        disabled={@main_button == :drop and picked == 0}
        on.click={go_on()}
      >
        {label_of(@main_button, picked)}
      </button>
    </div>
  </footer>
}

view Message() {
  match game.attempt {
    none => <Prompt/>
    some(_) if game.phase == :falling => <h2>"In they go…"</h2>
    some(attempt) => {
      if game.is_answer {
        <h2>"This would have done it."</h2>
      } else {
        is_last_miss = game.has_flight_ended and game.feathers == 0
        <h2 class.long={is_last_miss}>
          {words.headline(attempt.drop.outcome)}
          if game.phase == :won and game.place is :in_day(_, _) {
            <Feathers count={game.score.feathers()}/>
          }
          if game.effect == :feather_regained { " A feather came back." }
          if is_last_miss { " No feathers left." }
        </h2>
      }
      <p>
        if game.effect == :too_late {
          "This jug was already finished, so that drop scored nothing."
        } else {
          {words.account(attempt.drop)}
        }
        if attempt.drink is some(drink) { " {words.drank(drink)}" }
      </p>
    }
  }
}

live progress: Progress = if game.score.ending != :open or game.has_flight_ended or game.is_behind {
  :finished
} else if game.has_jammed {
  :jammed
} else if game.score.misses.last() is some(units) {
  :missed(units)
} else {
  :untried
}

view Prompt() {
  hint = match game.place {
    :in_day(_, hour) => words.day_hint(@progress, hour, game.score)
    :in_flight(seed, _) => words.flight_hint(@progress, game.hour, game.book.flight(seed))
  }

  <h2>
    {if game.has_flight_ended { words.flight_ended } else { words.prompt(@progress) }}
  </h2>
  <p>{hint}</p>
}
