// What the page says about stones and drops.
import ./rules/drop { Drop }
import ./rules/stone { Stone }
import ./rules/water { Verdict }

// A screen reader gets a rough size, as the eye does.
table size_word(volume: Int) -> Str {
  ..=6    => "tiny"
  7..=10  => "small"
  11..=14 => "middling"
  15..=18 => "large"
  else    => "huge"
}

pub fn stone_label(position: Int, stone: Stone) -> Text {
  "Pebble {position + 1}, {size_word(stone.volume)} {stone.rock.name}"
}

pub fn pebbles(count: Int) -> Text { count.with_noun("pebble", "pebbles") }

pub fn headline(verdict: Verdict) -> Text {
  match verdict {
    :just_enough => "Just enough!"
    :short(units) if units <= 3 => "So close! Short by {units}."
    :short(units) => "Still thirsty. Short by {units}."
    :spilled(units) if units <= 3 => "So close! You spilled {units}."
    :spilled(units) => "Splash! You spilled {units}."
  }
}

// The sum behind a verdict.
pub fn account(tried: Drop) -> Text {
  (marks, lift) = (tried.marks, tried.lift())
  var text = "{marks.water} of water and {lift} of stone make {marks.water + lift}."
  text.add(" The beak is at {marks.beak}, and the brim at {marks.brim}.")
  if tried.volume() > lift {
    text.add(" Another {tried.volume() - lift} of stone sat too high to count.")
  }

  if tried.left_out > 0 { text.add(" {pebbles(tried.left_out)} didn’t fit.") }
  text
}
