// The keyboard's shortcuts, and the dialog that explains them and the game.
import widgets/dialog
import widgets/shortcuts { Command }

import ./bar
import ./flights
import ./game
import ./sound
import ./summary

type Shortcut = go_on | clear | scorecard | sound | help

pub var is_open = false
var listener = shortcuts.Listener()

const commands: List<Command<Shortcut>> = [
  Command { id: :go_on, label: "Drop, skip or go on", keys: "d" },
  Command { id: :clear, label: "Clear your pick", keys: "c" },
  Command { id: :scorecard, label: "Open the scorecard or log", keys: "s" },
  Command { id: :sound, label: "Turn sound on or off", keys: "m" },
  Command { id: :help, label: "Open this help", keys: "?" },
]

pub fn open() { @is_open = true }

pub fn hear(event: KeyEvent) {
  shortcut = @listener.press(event, commands) else return
  if event.repeat { return }
  match shortcut {
    :go_on => bar.go_on()
    :clear => game.put_all_back()
    :scorecard => summary.open()
    :sound => sound.toggle()
    :help => open()
  }
}

fn take_flight() {
  @is_open = false
  flights.visit_long_flight(game.book)
}

pub view Help() {
  <dialog.Dialog class="help" aria-label="How to play" on.close={@is_open = false}>
    <h2>"How to play"</h2>
    <p>
      "The crow can reach down to the dashed line. Pick the pebbles that will raise the water "
      "into the green band above it, but not over the brim, and drop them all at once."
    </p>
    <p>
      <strong>"What you see is all there is. "</strong>
      "The jug and the pebbles are flat, so a pebble pushes aside just as much water as it covers. "
      "Only the shape of the jug is out to fool you."
    </p>
    <p>
      <strong>"Too much stone "</strong>
      "is a miss even if nothing spills, since every pebble that you pick counts, whether it "
      "fits or not. A miss says just how far off your whole pick was."
    </p>
    <p>
      <strong>"Jammed "</strong>
      "means that the amount was right, but the pebbles wedged too high to lift the water. "
      "It costs no feather, so try another mix."
    </p>
    <p>
      <strong>"A long flight "</strong>
      "is jug after jug, on three feathers. A miss costs one, and three jugs in a row won without "
      "a miss give one back. The flight ends when they’re all gone, so see how far you get."
    </p>
    <p>"There are five new jugs every day. Tab moves among the pebbles, and Space picks one."</p>
    <shortcuts.Sheet commands={commands}/>
    <footer>
      <button on.click={take_flight()}>"Long flight"</button>
      <button class="primary" autofocus on.click={@is_open = false}>"Got it"</button>
    </footer>
  </dialog.Dialog>
}
