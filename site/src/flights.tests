import json
import test_tabs { BrowserTab, css, role, wait }

import ./playing {
  copied_score, drop_only, drop_smallest, drop_whole_pile, log_of, message, open_flying, pebble,
  pick, press, standing, strike, tally, win,
}
import ./rules/samples { known_answer, logged }

with test_tabs

const scored_nothing = "This jug was already finished, so that drop scored nothing."

// The first jug of flight 1 takes from 100 to 116. Its pile makes 183, and its smallest pebble
// is 6.
test "a miss costs a feather, three clean wins give one back, and the day is left alone" {
  set_time_limit(240s)
  tab = open_flying("/?flight=1")
  expect tab.texts(css(".game > header p")) == ["Jug 1 · Dawn · The Trumpet"]
  expect message(tab)[1].ends_with("You have 3 feathers left.")
  drop_smallest(tab)
  expect message(tab)[0] == "Still thirsty. Short by 94." and standing(tab) == "Jug 1, 2"
  drop_whole_pile(tab)
  press(tab, "Try again")
  expect message(tab)
    == ["Your last try was 67 over.", "Change your pick. You have 1 feather left."]
  win(tab, 1, 1, 1)
  expect standing(tab) == "Jug 2, 1"
  win(tab, 1, 2, 3)
  expect standing(tab) == "Jug 4, 1"
  drop_only(tab, known_answer(1, 4))
  expect message(tab)[0] == "Just enough! A feather came back." and tally(tab) == "2"
  press(tab, "Next jug")
  win(tab, 1, 5, 7)
  expect standing(tab) == "Jug 8, 3"

  for address in ["/?jugs=1&flight=1", "/?jugs=1"] {
    tab.visit(address)
    expect standing(tab) == "Jug 1 of 5, 0" and tab.has_text(css("header p"), "The Decanter")
    expect message(tab)[0] == "Which pebbles will raise the water to the beak?"
  }

  wait(500ms)
  drop_only(tab, [2, 3, 4, 5, 8, 9, 10, 11, 12, 13])
  expect message(tab)[0] == "Splash! You spilled 4."
  tab.visit("/?flight=1")
  expect standing(tab) == "Jug 8, 3"
}

test "no feather comes back beyond three, and a jug with a miss doesn't count toward one" {
  set_time_limit(240s)
  tab = open_flying("/?flight=1")
  win(tab, 1, 1, 2)
  drop_only(tab, known_answer(1, 3))
  expect message(tab)[0] == "Just enough!" and tab.count(css(".bar .feathers")) == 0
  press(tab, "Next jug")
  win(tab, 1, 4, 4)
  expect tab.texts(css(".game > header p")) == ["Jug 5 · Sunset · The Decanter"]
  expect message(tab)[1]
    == "The size of the pile says nothing about the jug. You have 3 feathers left."
  win(tab, 1, 5, 5)
  expect tab.texts(css(".game > header p")) == ["Jug 6 · Dawn · The Amphora"] and tally(tab) == "3"
  drop_smallest(tab)
  win(tab, 1, 6, 6)
  expect standing(tab) == "Jug 7, 2"
  win(tab, 1, 7, 8)
  expect standing(tab) == "Jug 9, 2"
  win(tab, 1, 9, 9)
  expect standing(tab) == "Jug 10, 3"
}

test "a jam costs neither the last feather nor the count toward the next" {
  set_time_limit(120s)
  tab = open_flying("/?flight=2", earlier: [(2, "sswww")])
  before = tab.stored(:local, "flights")
  drop_only(tab, [2, 3, 5, 6, 8, 10, 12, 15])
  expect message(tab)[0] == "Jammed!" and standing(tab) == "Jug 4, 1"
  expect tab.stored(:local, "flights") == before
  press(tab, "Try again")
  expect message(tab) == [
    "Your last try jammed.",
    "The amount was right, so try another mix. You have 1 feather left.",
  ]
  win(tab, 2, 4, 4)
  expect standing(tab) == "Jug 5, 2"
}

test "a flight's number has to be whole, and any jugs in the address win" {
  tab = open_flying(each("/?flight=crow", "/?flight=1.5", "/?flight=", "/?flight=1&jugs=crow"))
  tab.click(css(".tally"))
  press(tab, "Copy score")
  expect (tab.copied() else "").ends_with("/?jugs=20270301")
}

test "the page gives the same jugs as the tests, far into a flight and for odd numbers" {
  set_time_limit(120s)
  (seed, number) = each((1, 500), (0, 1), (-1, 11), (Int.max_value(), 2))
  tab = open_flying("/?flight={seed}", earlier: [(seed, "w".repeat(number - 1))])
  win(tab, seed, number, number)
  expect standing(tab) == "Jug {number + 1}, 3"
}

test "the feathers don't give a drop away while it falls, but a reload doesn't undo it" {
  set_time_limit(120s)
  (is_win, reloaded) = each((false, "Jug 4, 1"), (true, "Jug 5, 3"))
  tab = open_flying("/?flight=1", earlier: [(1, "swww")])
  tab.set_reduced_motion(false)
  drop_only(tab, if is_win { known_answer(1, 4) } else { [1] })
  expect message(tab) == ["In they go…"] and standing(tab) == "Jug 4, 2"
  tab.reload()
  expect standing(tab) == reloaded
}

test "neither a win nor a miss scores in a tab that still shows a finished jug" {
  set_time_limit(120s)
  (first, second) = (open_flying("/?flight=4"), open_flying("/?flight=4"))
  win(first, 4, 1, 1)
  expect message(second) == [
    "You’ve finished this jug.",
    "A drop here scores nothing. The flight is at jug 2. You have 3 feathers left.",
  ]

  drop_smallest(second)
  expect message(second)[1] == scored_nothing and standing(second) == "Jug 1, 3"
  drop_only(second, known_answer(4, 1))
  expect message(second) == ["Just enough!", "{scored_nothing} The crow drank 4."]
  for tab in [first, second] {
    tab.reload()
    expect standing(tab) == "Jug 2, 3"
  }
}

test "a drop scores nothing in a tab that hasn't heard it's behind, which can then catch up" {
  set_time_limit(120s)
  tab = open_flying("/?flight=4")
  tab.store(:local, "flights", json.encode(logged([(4, "ww")])), is_heard: false)
  drop_smallest(tab)
  expect message(tab)[1] == scored_nothing and standing(tab) == "Jug 1, 3"
  press(tab, "Next jug")
  expect standing(tab) == "Jug 3, 3"
}

test "tabs that drop at the same time lose no miss, and count no jug twice" {
  set_time_limit(120s)
  tabs = List.filled_by(4, _ => open_flying("/?flight=4"))
  for i, tab in tabs {
    pick(tab, if i < 2 { [1] } else { known_answer(4, 1) })
  }

  for tab in tabs { tab.click(css("#main")) }
  for tab in tabs {
    tab.reload()
    expect standing(tab) == "Jug 2, 1"
  }
}

test "a flight goes on when the browser can't save" {
  set_time_limit(120s)
  tab = open_flying("/?flight=4")
  tab.set_storage_full(true)
  drop_smallest(tab)
  win(tab, 4, 1, 1)
  expect standing(tab) == "Jug 2, 2"
}

test "the miss that takes the last feather is explained, and an answer may then be seen" {
  set_time_limit(120s)
  tab = open_flying("/?flight=2", earlier: [(2, "ss")])
  expect not tab.is_visible("See an answer")
  drop_smallest(tab)
  expect message(tab) == [
    "Still thirsty. Short by 82. No feathers left.",
    "87 of water and 5 of stone make 92. The beak is at 174, and the brim at 190.",
  ]

  expect tab.texts(css(".bar button")) == ["See an answer", "See your log"] and tally(tab) == "0"
  ended = tab.stored(:local, "flights")
  press(tab, "See an answer")
  expect message(tab)[0] == "This would have done it." and tab.stored(:local, "flights") == ended
  expect tab.texts(css(".bar button")) == ["See your log"]
  press(tab, "See your log")
  expect log_of(tab) == ["A flight of 0 jugs", "This flight has ended. Your best is 0 jugs."]
}

test "a reload while the last miss is falling opens the log of an ended flight" {
  set_time_limit(120s)
  tab = open_flying("/?flight=2")
  win(tab, 2, 1, 1)
  drop_smallest(tab)
  drop_smallest(tab)
  tab.set_reduced_motion(false)
  drop_whole_pile(tab)
  expect message(tab) == ["In they go…"] and tab.texts(css(".bar button")) == ["Skip"]
  expect tally(tab) == "1" and log_of(tab)[1].starts_with("You have 1 feather left.")
  tab.reload()
  tab.set_reduced_motion(true)
  wait(500ms)
  expect tab.is_visible(role(:dialog, "Flight log"))
  for is_answer_seen in [false, true] {
    expect log_of(tab)
      == ["A flight of 1 jug New best!", "This flight has ended. Your best is 1 jug."]
    copied = copied_score(tab)
    expect copied[..2] == ["Just Enough Pebbles: a flight of 1 jug", "💧 · 🔻🔻🔺"]
    expect copied.size == 3 and copied[2].ends_with("/?flight=2")
    if is_answer_seen { break }

    press(tab, "Close")
    expect message(tab)
      == ["This flight has ended.", "The crow won 1 jug. You have 0 feathers left."]
    expect tab.count(css(".pile button")) == 0 and standing(tab) == "Jug 2, 0"
    press(tab, "See an answer")
    expect message(tab)[0] == "This would have done it."
  }
}

test "End flight asks first, and then shows an answer and ends the flight" {
  set_time_limit(120s)
  tab = open_flying("/?flight=3", earlier: [(2, "wsso")])
  win(tab, 3, 1, 1)
  drop_smallest(tab)
  expect tab.texts(css(".bar button")) == ["End flight", "Try again"]
  press(tab, "End flight")
  press(tab, "Keep flying")
  expect standing(tab) == "Jug 2, 2" and tab.is_visible("Try again")
  press(tab, "End flight")
  press(tab, "End it")
  expect message(tab)[0] == "This would have done it."
  press(tab, "See your log")
  expect log_of(tab) == ["A flight of 1 jug", "This flight has ended. Your best is 1 jug."]
  expect copied_score(tab)[1] == "💧 · 🔻🏳️"
  tab.visit("/?flight=2")
  expect log_of(tab) == ["A flight of 1 jug", "This flight has ended. Your best is 1 jug."]
}

test "a flight that ended in another tab can't be flown on, whether this one has heard or not" {
  set_time_limit(120s)
  is_heard = each(true, false)
  tab = open_flying("/?flight=4")
  pick(tab, known_answer(4, 1))
  ended = json.encode(logged([(4, "se")]))
  tab.store(:local, "flights", ended, is_heard: is_heard)
  wait(500ms)
  press(tab, css("#main"))
  if not is_heard {
    expect message(tab)[1] == "{scored_nothing} The crow drank 4."
  }

  expect log_of(tab)[0] == "A flight of 0 jugs" and tab.stored(:local, "flights") == ended
}

test "a flight can be flown and ended with the keyboard" {
  set_time_limit(120s)
  tab = open_flying("/?flight=4")
  for number in known_answer(4, 1) { tab.press_in(pebble(number), "space") }
  strike(tab, ["d", "d", "tab", "space", "d", "shift+tab", "enter", "escape"])
  expect standing(tab) == "Jug 2, 2" and tab.is_focused("End flight")
  strike(tab, ["enter", "tab", "enter"])
  expect message(tab)[0] == "This would have done it."
  strike(tab, ["enter"])
  expect tab.is_visible(role(:dialog, "Flight log"))
  strike(tab, ["tab", "tab", "tab", "enter"])
  expect standing(tab) == "Jug 1, 3"
}

// Presses Long flight in the dialog that this key opens, and reads the address that it leads to.
fn long_flight(tab: BrowserTab, key: Str) -> Text {
  strike(tab, [key])
  press(tab, "Long flight")
  expect tab.count(css("dialog")) == 0
  tab.address()
}

test "Long flight goes back to the flight last played" {
  set_time_limit(120s)
  tab = open_flying("/?flight=4", earlier: [(9, "www")])
  win(tab, 4, 1, 1)

  // Looking at another flight isn't playing it.
  tab.visit("/?flight=5")
  strike(tab, ["s"])
  press(tab, "Today’s jugs")
  expect long_flight(tab, each("s", "?")) == "/?flight=4" and standing(tab) == "Jug 2, 3"
  pick(tab, [1])
  expect long_flight(tab, "?") == "/?flight=4" and tab.is_visible("Drop 1 pebble")
}

test "Long flight starts a new one if the last has ended, or there has been none" {
  set_time_limit(120s)
  earlier = [(9, "w"), (2, "wsso"), (3, "wse")][..each(0, 3)]
  tab = open_flying("/", earlier: earlier)
  number = long_flight(tab, "s").strip_prefix("/?flight=")?.to_int()
  expect number is some(new) and not [9, 2, 3].has(new)
  expect standing(tab) == "Jug 1, 3"
}

test "the help's Long flight leaves the flight on the screen without asking, and doesn't end it" {
  set_time_limit(120s)
  tab = open_flying("/?flight=6")
  drop_only(tab, [1])
  tab.visit("/?flight=7")
  wait(500ms)
  drop_only(tab, [1])
  tab.visit("/?flight=6")
  expect long_flight(tab, "?") == "/?flight=7" and standing(tab) == "Jug 1, 2"

  for _ in 0..2 { drop_only(tab, [1]) }
  expect message(tab)[0].ends_with("No feathers left.")
  tab.visit("/?flight=6")
  number = long_flight(tab, "?").strip_prefix("/?flight=")?.to_int()
  expect number is some(new) and not [6, 7].has(new)
  expect standing(tab) == "Jug 1, 3"
  tab.visit("/?flight=6")
  expect standing(tab) == "Jug 1, 2"
}

test "pressing things at random in a flight breaks nothing" {
  set_time_limit(240s)
  open_flying("/?flight=1", earlier: [(1, "wss")]).run_random_steps(40)
}
