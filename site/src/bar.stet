// The bar along the bottom, which says what has happened and what to do next.
import widgets/dialog

import ./card { Feathers }
import ./game
import ./sound
import ./summary
import ./words { Progress }

var is_pausing = false

live progress: Progress = if game.score.ending != :open or game.has_flight_ended or game.is_behind {
  :finished
} else if game.has_jammed {
  :jammed
} else if game.score.misses.last() is some(units) {
  :missed(units)
} else {
  :untried
}

// The buttons change with the phase. A press just after that was meant for the button that was
// there before, or was the second half of a double click.
task pause_between_phases {
  restart on game.phase

  @is_pausing = true
  await sleep(400ms)
  @is_pausing = false
}

// Words that don't fit are scrolled, and new ones are read from their beginning.
task rewind_words {
  restart on game.phase

  Window.scroll("words", 0, 0)
}

pub fn is_ready() -> Bool { not @is_pausing }

pub fn go_on() {
  if not is_ready() { return }
  sound.wake()
  match game.phase {
    :choosing => game.drop_chosen()
    :falling => game.skip()
    :thirsty | :won if game.has_flight_ended => summary.open()
    :grounded => summary.open()
    :thirsty => game.try_again()
    :won if game.is_day_over => summary.open()
    :won => game.next_jug()
  }

  Window.focus(if game.phase == :choosing { "pile" } else { "main" })
}

fn give_up() {
  if not is_ready() { return }
  sound.wake()
  game.give_up()
  Window.focus("main")
}

action end_flight() {
  skip if running

  if not is_ready() { return }
  is_agreed = await dialog.confirm(
    "End this flight?",
    detail: "You’ll see an answer. The flight keeps its length, and can’t be flown again.",
    accept: "End it",
    decline: "Keep flying",
    is_destructive: true,
  )

  if not is_agreed { return }
  sound.wake()
  game.end_flight()
  Window.focus("main")
}

fn see_answer() {
  if not is_ready() { return }
  sound.wake()
  game.see_answer()
  Window.focus("main")
}

fn catch_up() {
  if not is_ready() { return }
  game.next_jug()
  Window.focus("pile")
}

live main_label: Text = match game.phase {
  :choosing if game.choice.is_empty() => "Pick some pebbles"
  :choosing => "Drop {words.pebbles(game.choice.size)}"
  :falling => "Skip"
  :thirsty | :won if game.has_flight_ended => "See your log"
  :grounded => "See your log"
  :thirsty => "Try again"
  :won if game.is_day_over => "See your score"
  :won => "Next jug"
}

pub view Bar() {
  <footer class="bar">
    <div id="words" role="status"><Message/></div>
    <div class="actions">
      <SideButton/>
      <button
        id="main"
        class="primary"
        disabled={game.phase == :choosing and game.choice.is_empty()}
        on.click={go_on()}
      >
        {@main_label}
      </button>
    </div>
  </footer>
}

view SideButton() {
  match game.phase {
    :choosing if not (game.is_behind and game.choice.is_empty()) => {
      <button class="ghost" disabled={game.choice.is_empty()} on.click={game.put_all_back()}>
        "Clear"
      </button>
    }
    :thirsty | :grounded if game.has_flight_ended => {
      <button class="ghost" on.click={see_answer()}>"See an answer"</button>
    }
    :choosing | :thirsty if game.is_behind => {
      <button class="ghost" on.click={catch_up()}>"Next jug"</button>
    }
    :thirsty if game.place is :in_flight(_, _) => {
      <button class="ghost" on.click={end_flight()}>"End flight"</button>
    }
    :thirsty => <button class="ghost" on.click={give_up()}>"Give up"</button>
    else => {}
  }
}

view Message() {
  match game.attempt {
    none => <Prompt/>
    some(_) if game.phase == :falling => <h2>"In they go…"</h2>
    some(attempt) => {
      if game.is_answer {
        <h2>"This would have done it."</h2>
      } else {
        is_last_miss = game.has_flight_ended and game.feathers == 0
        <h2 class.long={is_last_miss}>
          {words.headline(attempt.drop.outcome)}
          if game.phase == :won and game.place is :in_day(_, _) { <Feathers count={game.score.feathers()}/> }
          if game.effect == :feather_regained { " A feather came back." }
          if is_last_miss { " No feathers left." }
        </h2>
      }
      <p>
        if game.effect == :too_late {
          "This jug was already finished, so that drop scored nothing."
        } else {
          {words.account(attempt.drop)}
        }
        if attempt.drink is some(drink) { " {words.drank(drink)}" }
      </p>
    }
  }
}

view Prompt() {
  hint = match game.place {
    :in_day(_, hour) => words.day_hint(@progress, hour, game.score)
    :in_flight(seed, _) => words.flight_hint(@progress, game.hour, game.book.flight(seed))
  }

  <h2>{if game.has_flight_ended { words.flight_ended } else { words.prompt(@progress) }}</h2>
  <p>{hint}</p>
}
