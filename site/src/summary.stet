// The dialog behind the feather, which sums up the play so far. card.stet fills it in for a day and
// log.stet for a flight, and this is what the two share.
import browser
import icons { Icon }
import widgets/toasts

import ./rules/jug { Jug }

pub var is_open = false

pub fn open() { @is_open = true }
pub fn close() { @is_open = false }

pub action copy_score(boast: Text, query: Text) {
  skip if running

  link = "{window.location.origin}{window.location.pathname}?{query}"
  if await Clipboard.write("{boast}\n{link}") {
    toasts.show("Copied, with a link to these jugs.", kind: :success)
  } else {
    toasts.show("This browser wouldn’t copy it.", kind: :error)
  }
}

pub view Title(children: view()) {
  <header>
    <h2>children()</h2>
    <button class="ghost icon" aria-label="Close" on.click={close()}><Icon name={icons.x}/></button>
  </header>
}

pub view Silhouette(shape: Jug) {
  corners = shape.outline().map(corner => "{corner.x.to_fixed(1)},{-corner.y}")

  <svg class="silhouette" viewBox="-160 -365 320 375" aria-hidden="true">
    <polygon points={corners.join(" ")}/>
  </svg>
}
