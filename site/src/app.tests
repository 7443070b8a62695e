import test_tabs

import ./playing { open_game, pebble, pick, picked_count }

with test_tabs

test "a pebble is picked by one press, and put back by the next" {
  tab = open_game()
  expect tab.is_disabled("Clear")
  pick(tab, [1, 3, 4, 3])
  expect picked_count(tab) == 2 and tab.attribute(pebble(4), "aria-pressed") == "true"
  tab.click("Clear")
  expect picked_count(tab) == 0
}
