import test_tabs { BrowserTab, css, wait }

import ./playing { drop_and_skip, message, open_game, pick, picked_count, press, tally }
import ./rules/samples { enough }

with test_tabs

test "a reload goes on from the next jug, and keeps the feathers" {
  tab = open_game()
  pick(tab, enough)
  drop_and_skip(tab)
  tab.reload()
  expect tally(tab) == "3" and tab.has_text(css("header p"), "Jug 2 of 5")
}

test "reloading while the pebbles fall doesn't wipe out a miss" {
  tab = open_game()
  pick(tab, [1])
  tab.click("Drop 1 pebble")
  tab.reload()
  expect message(tab)[0] == "Your last try was 100 short."
}

test "a jug that was given up in one tab can't be won in another" {
  set_time_limit(120s)
  (first, second) = (open_game(), open_game())
  pick(second, enough)
  pick(first, [1])
  drop_and_skip(first)
  press(first, "Give up")
  expect message(second)[0] == "You’ve finished this jug."
  drop_and_skip(second)
  expect tally(second) == "0" and second.is_visible("Next jug")
}

test "the plain address gives today's jugs, and so does a broken link" {
  tab = open_game(each("/", "/?jugs=pebble"))
  tab.click(css(".tally"))
  press(tab, "Copy score")
  expect "{tab.copied() else ""}".ends_with("/?jugs=20270301")
}

test "other jugs start afresh, even in mid-drop, and Back returns to the old ones" {
  tab = open_game()
  pick(tab, enough)
  press(tab, "Drop 9 pebbles")
  tab.click(css(".tally"))
  press(tab, each("Five new jugs", "Today’s jugs"))
  expect tally(tab) == "0" and picked_count(tab) == 0 and tab.count(css("dialog")) == 0
  expect tab.is_visible("Pick some pebbles")
  tab.back()
  expect tally(tab) == "3" and tab.has_text(css("header p"), "Jug 2 of 5")
}

test "a saved scorecard that lacks some of its jugs is set aside" {
  tab = open_game()
  tab.store(:local, "scorecards", `[[1,{"scores":[{"misses":[],"ending":"won"}]}]]`)
  tab.reload()
  expect tally(tab) == "0" and tab.has_text(css("header p"), "Jug 1 of 5")
}

test "a scorecard that the first version saved is still read, under its own link" {
  tab = open_game("/?jugs=20270109")
  finished = `{"misses":[-6,2],"ending":"won"},{"misses":[],"ending":"won"},`
    + `{"misses":[3],"ending":"given_up"}`
  open = `{"misses":[-6],"ending":"open"},{"misses":[],"ending":"open"}`
  tab.store(:local, "scorecards", `[[20270109,{"scores":[` + "{finished},{open}" + `]}]]`)
  tab.reload()
  expect tally(tab) == "4" and message(tab)[0] == "Your last try was 6 short."
  tab.click(css(".tally"))
  expect tab.texts(css("dialog li")) == [
    "The Round Pot 6 short → 2 over → Just enough",
    "The Amphora Just enough",
    "The Hourglass 3 over → Gave up",
    "The Lantern 6 short",
    "The Toadstool Not tried yet",
  ]

  tab.visit("/?jugs=20270110")
  expect tally(tab) == "0" and tab.has_text(css("header p"), "Jug 1 of 5")
}

test "tabs that drop at the same time lose none of each other's scores" {
  set_time_limit(120s)
  (first, second, other) = (open_game(), open_game(), open_game("/?jugs=20270109"))
  pick(first, [1])
  pick(second, [13])
  pick(other, [1, 3, 4, 5, 7])
  for tab in [first, other, second] { tab.click(css("#main")) }
  for tab in [first, other] {
    tab.reload()
    tab.click(css(".tally"))
  }

  expect first.texts(css("dialog small"))[0] == "100 short → 116 short" and tally(first) == "0"
  expect other.texts(css("dialog small"))[0] == "Just enough" and tally(other) == "3"
}

// The clock starts just after 09:00 UTC on 1 March, which is 23:00 the day before in Honolulu.
fn open_before_midnight(address: Str) -> BrowserTab {
  tab = test_tabs.open_blank_tab()
  tab.set_time_zone("Pacific/Honolulu")
  tab.visit(address)
  tab
}

fn leave_for(tab: BrowserTab, time: Duration) {
  tab.hide()
  wait(time)
  tab.show()
}

fn copied_link(tab: BrowserTab) -> Text {
  tab.click("Copy score")
  (_, address) = (tab.copied() else "").cut_last('/')
  address else ""
}

test "today is the player's own day, and midnight takes no jugs away until a reload" {
  set_time_limit(120s)
  tab = open_before_midnight("/")
  leave_for(tab, 61m)
  for link in ["?jugs=20270228", "?jugs=20270301"] {
    tab.click(css(".tally"))
    expect copied_link(tab) == link
    tab.reload()
  }
}

test "after midnight, Today’s jugs doesn't lead to yesterday's" {
  set_time_limit(120s)
  tab = open_before_midnight("/?jugs=1")
  leave_for(tab, 61m)
  tab.click(css(".tally"))
  press(tab, "Today’s jugs")
  tab.click(css(".tally"))
  expect copied_link(tab) == "?jugs=20270301"
}

// The scorecard stays open, as it does for someone who has finished the day's jugs.
test "Today’s jugs is offered just when the jugs are another day's, and gives today's" {
  set_time_limit(120s)
  address = each("/", "/?jugs=20270228", "/?jugs=20270301")
  (time, todays) = each((10m, "?jugs=20270228"), (62m, "?jugs=20270301"))
  tab = open_before_midnight(address)
  tab.click(css(".tally"))
  opened = copied_link(tab)
  leave_for(tab, time)
  expect copied_link(tab) == opened
  expect tab.is_visible("Today’s jugs") == (opened != todays)
  if opened == todays { return }

  press(tab, "Today’s jugs")
  tab.click(css(".tally"))
  expect copied_link(tab) == todays and not tab.is_visible("Today’s jugs")
}

test "a jug can still be won and left behind when the browser can't save" {
  tab = open_game()
  tab.set_storage_full(true)
  pick(tab, enough)
  drop_and_skip(tab)
  press(tab, "Next jug")
  expect tally(tab) == "3" and tab.has_text(css("header p"), "Jug 2 of 5")
}
