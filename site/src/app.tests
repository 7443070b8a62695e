import test_tabs { becomes_true, css, wait }

import ./playing {
  drop_and_skip, message, open_game, open_jug, pebble, pick, picked_count, press, tally,
}
import ./rules/samples { enough }

with test_tabs

test "a pebble is picked by one press, and put back by the next" {
  tab = open_game()
  expect tab.is_disabled("Clear") and tab.is_disabled("Pick some pebbles")
  pick(tab, [1, 3, 4, 3])
  expect picked_count(tab) == 2 and tab.attribute(pebble(4), "aria-pressed") == "true"
  tab.click("Clear")
  expect picked_count(tab) == 0
}

test "too few pebbles fall short, and stay picked for the next try" {
  tab = open_game()
  pick(tab, [13, 1])
  press(tab, "Drop 2 pebbles")
  expect message(tab) == ["In they go…"] and tab.count(pebble(1)) == 0
  expect becomes_true(5s, () => tab.is_visible("Try again"))
  expect message(tab) == [
    "Still thirsty. Short by 95.",
    "70 of water and 26 of stone make 96. The beak is at 191, and the brim at 213.",
  ]

  wait(500ms)
  press(tab, "Try again")
  expect picked_count(tab) == 2
}

test "the right pebbles reach the beak" {
  tab = open_game()
  pick(tab, enough)
  drop_and_skip(tab)
  expect message(tab)[0].starts_with("Just enough!")
  expect message(tab)[1].starts_with("70 of water and 132 of stone make 202.")
}

test "the README's example runs as it's shown" {
  tab = open_game()
  pick(tab, [1, 2, 3, 4, 5, 6])
  press(tab, "Drop 6 pebbles")
  press(tab, "Skip")
  marks = "The beak is at 191, and the brim at 213."
  expect message(tab) == ["So close! Short by 3.", "70 of water and 118 of stone make 188. {marks}"]
  press(tab, "Try again")
  pick(tab, [13])
  press(tab, "Drop 7 pebbles")
  press(tab, "Skip")
  expect message(tab)
    == ["Just enough!", "70 of water and 123 of stone make 193. {marks} The crow drank 2."]
  expect tally(tab) == "2"
}

test "one pebble too many spills" {
  tab = open_game()
  pick(tab, enough + [8])
  drop_and_skip(tab)
  expect message(tab)[0] == "Splash! You spilled 4."
  expect message(tab)[1].starts_with("70 of water and 147 of stone make 217.")
}

test "a heap that stands above the beak jams, though its total is enough" {
  tab = open_jug(20270109, :afternoon)
  pick(tab, [1, 3, 4, 6, 9, 10, 11])
  tab.click("Drop 7 pebbles")
  expect message(tab) == [
    "Jammed!",
    "The amount was right, so try another mix. 76 of water and 116 of stone make 192. "
      + "The beak is at 191, and the brim at 201. In the end, 7 of stone sat too high.",
  ]
}

test "a win counts stone that is under water above the beak" {
  tab = open_jug(20270108, :dawn)
  pick(tab, [1, 2, 3, 4, 5, 7, 10, 11, 12])
  tab.click("Drop 9 pebbles")
  expect message(tab) == [
    "Just enough!",
    "75 of water and 135 of stone make 210. The beak is at 188, and the brim at 210. "
      + "The crow drank 15.",
  ]
}

test "giving up drops an answer that really wins" {
  tab = open_jug(1, :dawn)
  pick(tab, [1])
  press(tab, "Drop 1 pebble")
  press(tab, "Give up")
  expect message(tab) == [
    "This would have done it.",
    "70 of water and 132 of stone make 202. The beak is at 191, and the brim at 213.",
  ]
}

test "a screen reader hears each pebble's true size" {
  // These are 21, 19, 18, 15, 14, 11 and 5.
  tab = open_game()
  expect [1, 6, 7, 8, 9, 12, 13].map(number => tab.name_of(pebble(number))) == [
    "Pebble 1, huge granite",
    "Pebble 6, huge jasper",
    "Pebble 7, large granite",
    "Pebble 8, large jasper",
    "Pebble 9, middling slate",
    "Pebble 12, middling slate",
    "Pebble 13, tiny sandstone",
  ]
}

test "a double click doesn't press the button that takes the place of the first" {
  tab = open_game()
  pick(tab, [1, 2, 3])
  for label in ["Skip", "Try again", "Drop 3 pebbles"] {
    tab.double_click(css("#main"))
    expect tab.is_visible(label)
    wait(500ms)
  }
}

// On a phone, Skip fills the bar, and Give up takes the left of its place.
test "a tap that just misses Skip, as the stones settle, doesn't give up the jug" {
  tab = open_game()
  tab.resize(390, 800)
  pick(tab, [1])
  press(tab, "Drop 1 pebble")
  skip = tab.bounding_box("Skip")
  expect becomes_true(5s, () => tab.is_visible("Give up"))
  expect tab.bounding_box("Give up").overlaps(skip)
  tab.tap("Give up")
  expect message(tab)[0] == "Still thirsty. Short by 100."

  wait(500ms)
  tab.tap("Give up")
  expect message(tab) == ["In they go…"]
}

test "someone who has asked for less motion gets the verdict at once" {
  tab = open_game()
  tab.set_reduced_motion(true)
  pick(tab, [1])
  tab.click("Drop 1 pebble")
  expect message(tab)[0] == "Still thirsty. Short by 100."
}

test "the answer still falls for someone who turns motion back on after a miss" {
  tab = open_game()
  tab.set_reduced_motion(true)
  pick(tab, [1])
  press(tab, "Drop 1 pebble")
  tab.set_reduced_motion(false)
  press(tab, "Give up")
  expect becomes_true(10s, () => message(tab)[0] == "This would have done it.")
}

test "sound that is turned off stays off after a reload" {
  tab = open_game()
  tab.click("Turn sound off")
  tab.reload()
  tab.click("Turn sound on")
  expect tab.is_visible("Turn sound off")
}

test "on a small phone, every pebble can be tapped and every button is in view" {
  set_time_limit(120s)
  tab = open_game()
  tab.resize(320, 640)
  wait(500ms)
  for number in 1..=13 { tab.tap(pebble(number)) }
  expect picked_count(tab) == 13
  for box in tab.bounding_boxes(css("button")) {
    expect box.x >= 0.0 and box.x + box.width <= 320.0 and box.y + box.height <= 640.0
  }
}

test "turning the phone or leaving the tab in mid-drop doesn't change the verdict" {
  tab = open_game()
  pick(tab, [13, 1])
  press(tab, "Drop 2 pebbles")
  tab.resize(390, 800)
  tab.hide()
  wait(2s)
  tab.show()
  expect becomes_true(5s, () => message(tab)[0] == "Still thirsty. Short by 95.")
}

test "pressing things at random breaks nothing" {
  set_time_limit(240s)
  open_game().run_random_steps(40)
}
