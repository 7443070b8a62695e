import test_tabs { BrowserTab, becomes_true, css, role, wait }

import ./playing {
  copied_score, drop_only, drop_whole_pile, log_of, message, open_flying, press, standing, strike,
}
import ./rules/samples { known_answer }

with test_tabs

test "the log has the length, the best and each jug reached" {
  set_time_limit(120s)
  tab = open_flying("/?flight=2", earlier: [(9, "wwwe"), (2, "soww")])
  expect tab.name_of(css(".tally")) == "Flight log, 1 feather"
  expect log_of(tab) == ["A flight of 2 jugs", "You have 1 feather left. Your best is 3 jugs."]
  expect tab.texts(css("dialog li")) == [
    "1. The Toadstool 4 short → 6 over → Just enough",
    "2. The Gourd Just enough",
    "3. {route.jug_at(2, 3).0.title} Not tried yet",
  ]

  corners = route.jug_at(2, 2).1.outline().map(corner => "{corner.x.to_fixed(1)},{-corner.y}")
  expect tab.attribute(css("dialog li:nth-child(2) polygon"), "points") == corners.join(" ")

  copied = copied_score(tab)
  expect copied[..2] == ["Just Enough Pebbles: a flight of 2 jugs", "🔻🔺💧 · 💧 · 🏺"]
  expect copied.size == 3 and copied[2].ends_with("/?flight=2")
}

test "a flight that hasn't begun is no new best" {
  tab = open_flying("/?flight=2")
  expect log_of(tab) == ["A flight of 0 jugs", "You have 3 feathers left. Your best is 0 jugs."]
  expect tab.count(css("dialog li")) == 1
}

test "the log gives away neither a win nor a new best while the pebbles are falling" {
  set_time_limit(120s)
  tab = open_flying("/?flight=2")
  tab.set_reduced_motion(false)
  drop_only(tab, known_answer(2, 1))
  expect log_of(tab) == ["A flight of 0 jugs", "You have 3 feathers left. Your best is 0 jugs."]
  expect copied_score(tab)[1] == "🏺"
  expect becomes_true(20s, () => message(tab)[0] == "Just enough!")
  expect log_of(tab)
    == ["A flight of 1 jug New best!", "You have 3 feathers left. Your best is 1 jug."]
}

test "New flight leads to one that hasn't been played, and Today’s jugs to the day" {
  set_time_limit(120s)
  tab = open_flying("/?flight=2", earlier: [(2, "wsso")])
  press(tab, "New flight")
  expect tab.count(css("dialog")) == 0 and standing(tab) == "Jug 1, 3"
  expect tab.address().contains("?flight=") and not tab.address().ends_with("?flight=2")
  tab.back()
  expect log_of(tab)[1] == "This flight has ended. Your best is 1 jug."
  press(tab, "Today’s jugs")
  expect tab.count(css("dialog")) == 0 and standing(tab) == "Jug 1 of 5, 0"
}

test "on a small screen, every row and button of a log with 30 jugs can be reached" {
  set_time_limit(120s)
  (width, height) = each((568, 320), (320, 568))
  tab = open_flying("/?flight=1", earlier: [(1, "w".repeat(29))])
  tab.resize(width, height)
  tab.press("s")
  wait(500ms)
  expect tab.bounding_box("Close").y >= 0.0 and tab.count(css("dialog li")) == 30
  for box in tab.bounding_boxes(css("dialog button")) {
    expect box.x >= 0.0 and box.x + box.width <= F64(width) and box.y + box.height <= F64(height)
  }

  // A row has been reached once all of it has been in the dialog, and clear of the buttons.
  var reached = Set<Int>()
  for _ in 0..25 {
    (top, bottom) = (tab.bounding_box(css("dialog")).y, tab.bounding_box(css("dialog footer")).y)
    for i, row in tab.bounding_boxes(css("dialog li")) {
      if row.y >= top and row.y + row.height <= bottom + 0.5 { reached.add(i) }
    }

    tab.scroll_by(css("dialog"), 0.0, 90.0)
  }

  expect reached.size == 30
}

test "New flight asks before it leaves a flight that's under way, and doesn't end it" {
  set_time_limit(240s)
  tab = open_flying("/?flight=6")
  for numbers in [[5, 6, 7, 9, 10, 14][..], [1, 2, 3, 5, 7, 8, 11, 13][..]] {
    drop_only(tab, numbers)
    press(tab, "Next jug")
  }

  saved = tab.stored(:local, "flights")
  tab.click(css(".tally"))
  expect tab.texts(css(".log .primary")) == ["Keep flying"]
  press(tab, "Keep flying")
  expect tab.count(css("dialog")) == 0
  tab.click(css(".tally"))
  press(tab, "New flight")
  expect tab.is_visible("Start a new flight?")
  expect tab.has_text(css("dialog"), "Only this flight’s link will lead back to it")
  press(tab, "Not now")
  expect tab.address() == "/?flight=6" and standing(tab) == "Jug 3, 3"
  expect tab.count(css("dialog")) == 1 and tab.stored(:local, "flights") == saved

  press(tab, "New flight")
  press(tab, "Start it")
  expect tab.address() != "/?flight=6" and standing(tab) == "Jug 1, 3"
  expect tab.count(css("dialog")) == 0
  drop_only(tab, [1])
  tab.visit("/?flight=6")
  expect standing(tab) == "Jug 3, 3" and tab.is_visible("Pick some pebbles")
}

test "Escape closes New flight's question and then the log, and changes nothing" {
  set_time_limit(120s)
  tab = open_flying("/?flight=6")
  drop_only(tab, [1])
  tab.click(css(".tally"))
  press(tab, "New flight")
  expect tab.is_visible("Start a new flight?")
  strike(tab, ["escape"])
  expect not tab.is_visible("Start a new flight?") and tab.is_visible(role(:dialog, "Flight log"))
  strike(tab, ["escape"])
  expect tab.count(css("dialog")) == 0
  expect tab.address() == "/?flight=6" and standing(tab) == "Jug 1, 2"
  expect message(tab)[0] == "Still thirsty. Short by 44."
}

// Whether the log's main button, or New flight, takes the player from this flight in one press.
fn expect_leaving(tab: BrowserTab, is_at_stake: Bool) {
  here = tab.address()
  _ = log_of(tab)
  expect tab.texts(css(".log .primary")) == [if is_at_stake { "Keep flying" } else { "New flight" }]
  expect tab.count(css(".log button", text: "Keep flying")) == if is_at_stake { 1 } else { 0 }
  press(tab, "New flight")
  expect (tab.address() == here) == is_at_stake
  expect tab.is_visible("Start a new flight?") == is_at_stake
}

// The moves are in the letters of `move_for`.
test "whatever the moves, one press leaves a flight only if it's unplayed or ended" {
  set_time_limit(240s)
  letters = each("", "j", "ss", "w") + each("", "j", "s", "w", "e")
  tab = open_flying("/?flight=6", earlier: [(6, letters[..]), (9, "w")])
  has_ended = letters == "sss" or letters.has('e')
  expect_leaving(tab, not has_ended and (letters.has('s') or letters.has('w')))
}

// The first is a miss that's already saved, and the second would give away the last feather.
test "a flight is at stake while its pebbles are falling" {
  set_time_limit(120s)
  tab = open_flying("/?flight=6", earlier: [(6, each("", "ss"))])
  tab.set_reduced_motion(false)
  drop_whole_pile(tab)
  expect_leaving(tab, true)
  expect message(tab) == ["In they go…"]
}

test "a flight that has just lost its last feather is left without asking" {
  set_time_limit(120s)
  tab = open_flying("/?flight=6")
  for _ in 0..3 { drop_only(tab, [1]) }
  expect_leaving(tab, false)
  tab.visit("/?flight=7")
  expect_leaving(tab, false)
}
