import test_tabs { css, wait }

import ./playing { drop_and_skip, enough, message, open_game, pick, picked_count, press, tally }

with test_tabs

test "a reload goes on from the next jug, and keeps the feathers" {
  tab = open_game()
  pick(tab, enough)
  drop_and_skip(tab)
  tab.reload()
  expect tally(tab) == "3" and tab.has_text(css("header p"), "Jug 2 of 5")
}

test "reloading while the pebbles fall doesn't wipe out a miss" {
  tab = open_game()
  pick(tab, [1])
  tab.click("Drop 1 pebble")
  tab.reload()
  expect message(tab)[0] == "Your last try was 100 short."
}

test "a jug that was given up in one tab can't be won in another" {
  set_time_limit(120s)
  (first, second) = (open_game(), open_game())
  pick(second, enough)
  pick(first, [1])
  drop_and_skip(first)
  press(first, "Give up")
  expect message(second)[0] == "You’ve finished this jug."
  drop_and_skip(second)
  expect tally(second) == "0" and second.is_visible("Next jug")
}

test "the plain address gives today's jugs, and so does a broken link" {
  tab = open_game(each("/", "/?jugs=pebble"))
  tab.click(css(".tally"))
  press(tab, "Copy score")
  expect "{tab.copied() else ""}".ends_with("/?jugs=20270301")
}

test "other jugs start afresh, even in mid-drop, and Back returns to the old ones" {
  tab = open_game()
  pick(tab, enough)
  press(tab, "Drop 9 pebbles")
  tab.click(css(".tally"))
  press(tab, each("Five new jugs", "Today’s jugs"))
  expect tally(tab) == "0" and picked_count(tab) == 0 and tab.count(css("dialog")) == 0
  expect tab.is_visible("Pick some pebbles")
  tab.back()
  expect tally(tab) == "3" and tab.has_text(css("header p"), "Jug 2 of 5")
}

test "a saved scorecard that lacks some of its jugs is set aside" {
  tab = open_game()
  tab.store(:local, "scorecards", `[[1,{"scores":[{"misses":[],"ending":"won"}]}]]`)
  tab.reload()
  expect tally(tab) == "0" and tab.has_text(css("header p"), "Jug 1 of 5")
}
