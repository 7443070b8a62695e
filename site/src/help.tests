import test_tabs { css, role, wait }

import ./playing { message, open_game, pebble, picked_count, strike }
import ./rules/samples { enough }

with test_tabs

test "a jug can be won with the keyboard, and Tab then goes to the next pile" {
  tab = open_game()
  for number in enough { tab.press_in(pebble(number), "space") }
  strike(tab, ["d", "c", "d"])
  expect message(tab)[0] == "Just enough!"
  strike(tab, ["d", "tab", "space"])
  expect tab.has_text(css("header p"), "Jug 2 of 5")
  expect tab.is_focused(pebble(1)) and picked_count(tab) == 1
  strike(tab, ["c", "d"])
  expect tab.is_disabled("Pick some pebbles")
}

test "the keys for help, sound and the scorecard work, and no shortcut does behind a dialog" {
  tab = open_game()
  tab.click(pebble(1))
  strike(tab, ["?", "d"])
  tab.click("Got it")
  expect tab.is_visible("Drop 1 pebble")
  strike(tab, ["m"])
  expect tab.is_visible("Turn sound on")
  strike(tab, ["s"])
  expect tab.is_visible(role(:dialog, "Scorecard"))
}

test "a button that is only an icon has a tooltip" {
  tab = open_game()
  tab.hover("How to play")
  wait(500ms)
  expect tab.has_text(role(:tooltip), "How to play")
}

test "the help explains too much stone and a jam" {
  tab = open_game()
  tab.click("How to play")
  paragraphs = tab.texts(css("dialog p"))
  expect paragraphs.any(it => it.starts_with("Too much stone is a miss even if nothing spills"))
  expect paragraphs.any(it => it.starts_with("Jammed means") and it.contains("costs no feather"))
}

test "on a small screen the help opens at its top, with its button in view" {
  set_time_limit(120s)
  (width, height) = each((568, 320), (320, 568))
  tab = open_game()
  tab.resize(width, height)
  strike(tab, ["?"])
  for box in [tab.bounding_box(css("dialog h2")), tab.bounding_box("Got it")] {
    expect box.y >= 0.0 and box.y + box.height <= F64(height)
  }
}

test "the help explains flights, and Enter still just closes it" {
  tab = open_game()
  strike(tab, ["?"])
  expect tab.texts(css("dialog p")).any(it => it.starts_with("A long flight is jug after jug"))
  strike(tab, ["enter"])
  expect tab.count(css("dialog")) == 0 and tab.address() == "/?jugs=1"
}
