// What the page says about stones and drops.
import ./rules/stone { Stone }

// A screen reader gets a rough size, as the eye does.
table size_word(volume: Int) -> Str {
  ..=6    => "tiny"
  7..=10  => "small"
  11..=14 => "middling"
  15..=18 => "large"
  else    => "huge"
}

pub fn stone_label(position: Int, stone: Stone) -> Text {
  "Pebble {position + 1}, {size_word(stone.volume)} {stone.rock.name}"
}
