// The bar along the bottom, which says what has happened and what to do next.
import widgets/dialog

import ./card { Feathers }
import ./game
import ./rules/flight { Flight }
import ./sound
import ./summary
import ./words

var is_pausing = false

live is_day_over = game.flown is none and game.card.first_open() is none

// The buttons change with the phase. A press just after that was meant for the button that was
// there before, or was the second half of a double click.
task pause_between_phases {
  restart on game.phase

  @is_pausing = true
  await sleep(400ms)
  @is_pausing = false
}

// Words that don't fit are scrolled, and new ones are read from their beginning.
task rewind_words {
  restart on game.phase

  Window.scroll("words", 0, 0)
}

pub fn is_ready() -> Bool { not @is_pausing }

pub fn go_on() {
  if not is_ready() { return }
  sound.wake()
  match game.phase {
    :choosing => game.drop_chosen()
    :falling => game.skip()
    :thirsty | :won if game.has_flight_ended => summary.open()
    :grounded => summary.open()
    :thirsty => game.try_again()
    :won if @is_day_over => summary.open()
    :won => game.next_jug()
  }

  Window.focus(if game.phase == :choosing { "pile" } else { "main" })
}

fn give_up() {
  if not is_ready() { return }
  sound.wake()
  game.give_up()
  Window.focus("main")
}

action end_flight() {
  skip if running

  if not is_ready() { return }
  is_agreed = await dialog.confirm(
    "End this flight?",
    detail: "You’ll see an answer. The flight keeps its length, and can’t be flown again.",
    accept: "End it",
    decline: "Keep flying",
    is_destructive: true,
  )

  if not is_agreed { return }
  sound.wake()
  game.end_flight()
  Window.focus("main")
}

fn see_answer() {
  if not is_ready() { return }
  sound.wake()
  game.see_answer()
  Window.focus("main")
}

fn catch_up() {
  if not is_ready() { return }
  game.next_jug()
  Window.focus("pile")
}

live main_label: Text = match game.phase {
  :choosing if game.choice.is_empty() => "Pick some pebbles"
  :choosing => "Drop {words.pebbles(game.choice.size)}"
  :falling => "Skip"
  :thirsty | :won if game.has_flight_ended => "See your log"
  :grounded => "See your log"
  :thirsty => "Try again"
  :won if @is_day_over => "See your score"
  :won => "Next jug"
}

pub view Bar() {
  <footer class="bar">
    <div id="words" role="status"><Message/></div>
    <div class="actions">
      <SideButton/>
      <button
        id="main"
        class="primary"
        disabled={game.phase == :choosing and game.choice.is_empty()}
        on.click={go_on()}
      >
        {@main_label}
      </button>
    </div>
  </footer>
}

view SideButton() {
  match game.phase {
    :choosing if not (game.is_behind and game.choice.is_empty()) => {
      <button class="ghost" disabled={game.choice.is_empty()} on.click={game.put_all_back()}>
        "Clear"
      </button>
    }
    :thirsty | :grounded if game.has_flight_ended => {
      <button class="ghost" on.click={see_answer()}>"See an answer"</button>
    }
    :choosing | :thirsty if game.is_behind => {
      <button class="ghost" on.click={catch_up()}>"Next jug"</button>
    }
    :thirsty if game.flown is not none => {
      <button class="ghost" on.click={end_flight()}>"End flight"</button>
    }
    :thirsty => <button class="ghost" on.click={give_up()}>"Give up"</button>
    else => {}
  }
}

view Message() {
  match game.attempt {
    none => if game.flown is some(flown) { <FlightPrompt flown={flown}/> } else { <Prompt/> }
    some(_) if game.phase == :falling => <h2>"In they go…"</h2>
    some(attempt) => {
      if game.last_move == :gave_up {
        <h2>"This would have done it."</h2>
      } else {
        is_last_miss = game.flown?.feathers() == 0
        <h2 class.long={is_last_miss}>
          {words.headline(attempt.drop.outcome)}
          if game.phase == :won and game.flown is none { <Feathers count={game.score.feathers()}/> }
          if game.effect == :feather_regained { " A feather came back." }
          if is_last_miss { " No feathers left." }
        </h2>
      }
      <p>
        if game.effect == :too_late {
          "This jug was already finished, so that drop scored nothing."
        } else {
          {words.account(attempt.drop)}
        }
        if attempt.drink is some(drink) { " {words.drank(drink)}" }
      </p>
    }
  }
}

view Prompt() {
  if game.score.ending != :open {
    <h2>"You’ve finished this jug."</h2>
    <p>"Play with it all you like. Its score won’t change."</p>
  } else if game.last_move == :dropped(:jammed) {
    <h2>"Your last try jammed."</h2>
    <p>
      "The amount was right, so try another mix. "
      "A drink still earns {words.feathers(game.score.prize())}."
    </p>
  } else if game.score.misses.last() is some(miss) {
    <h2>"Your last try was {words.miss(miss)}."</h2>
    <p>"Change your pick. A drink now earns {words.feathers(game.score.prize())}."</p>
  } else {
    <h2>"Which pebbles will raise the water to the beak?"</h2>
    <p>{words.advice(game.hour)}</p>
  }
}

view FlightPrompt(flown: Flight) {
  left = words.feathers_left(flown)

  if flown.has_ended() {
    <h2>"This flight has ended."</h2>
    <p>"The crow won {words.jugs(flown.length())}. {left}"</p>
  } else if game.is_behind {
    <h2>"You’ve finished this jug."</h2>
    <p>"A drop here scores nothing. The flight is at jug {flown.reached()}. {left}"</p>
  } else if game.last_move == :dropped(:jammed) {
    <h2>"Your last try jammed."</h2>
    <p>"The amount was right, so try another mix. {left}"</p>
  } else if flown.current.misses.last() is some(miss) {
    <h2>"Your last try was {words.miss(miss)}."</h2>
    <p>"Change your pick. {left}"</p>
  } else {
    <h2>"Which pebbles will raise the water to the beak?"</h2>
    <p>"{words.flight_advice(game.hour)} {left}"</p>
  }
}
