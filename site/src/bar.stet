// The bar along the bottom, which says what has happened and what to do next.
import ./game
import ./words

var is_ready = true

// The main button changes its meaning with the phase. It ignores a press just after that, which
// was meant for its last meaning, or was the second half of a double click.
task pause_between_phases {
  restart on game.phase

  @is_ready = false
  await sleep(400ms)
  @is_ready = true
}

fn go_on() {
  if not @is_ready { return }
  match game.phase {
    :choosing => game.drop_chosen()
    :falling => game.skip()
    :missed | :won => game.try_again()
  }
}

live main_label: Text = match game.phase {
  :choosing if game.choice.is_empty() => "Pick some pebbles"
  :choosing => "Drop {words.pebbles(game.choice.size)}"
  :falling => "Skip"
  :missed | :won => "Try again"
}

pub view Bar() {
  <footer class="bar">
    <div role="status"><Message/></div>
    <div class="actions">
      if game.phase == :choosing {
        <button class="ghost" disabled={game.choice.is_empty()} on.click={game.put_all_back()}>
          "Clear"
        </button>
      }
      <button id="main" class="primary" disabled={game.choice.is_empty()} on.click={go_on()}>
        {@main_label}
      </button>
    </div>
  </footer>
}

view Message() {
  match game.attempt {
    none => {
      <h2>"Which pebbles will raise the water to the beak?"</h2>
      <p>"Judge by eye, and drop them all at once. Reach the dashed line without spilling."</p>
    }
    some(_) if game.phase == :falling => <h2>"In they go…"</h2>
    some(attempt) => {
      <h2>{words.headline(attempt.drop.outcome.verdict)}</h2>
      <p>{words.account(attempt.drop)}</p>
    }
  }
}
