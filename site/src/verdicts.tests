// What the page says and scores when not all of a pick ends up under water.
import test_tabs { BrowserTab, css }

import ./playing { message, open_dropped, pick, press, tally }
import ./rules/puzzle { Hour }
import ./rules/samples { first_pebbles }

with test_tabs

// Opens the scorecard, and reads one jug's tries from it.
fn tries(tab: BrowserTab, hour: Hour) -> Text {
  tab.click(css(".tally"))
  tab.texts(css("dialog small"))[Int(hour)]
}

test "too much stone is a miss, though the pebbles that fit would have won" {
  set_time_limit(120s)
  tab = open_dropped(20270162, :sunset, [1, 3, 4, 5, 6, 7, 8, 9, 10, 11, 12, 13, 14])
  expect message(tab) == [
    "Too much stone. Over by 57.",
    "75 of water and 185 of stone make 260. The beak is at 195, and the brim at 203. In the end, "
      + "no water spilled, 11 of stone sat too high and pebbles of 13, 13, 13, 7 and 7 didn’t fit.",
  ]

  expect tab.is_visible("Try again") and tally(tab) == "0"
  expect tries(tab, :sunset) == "57 over"
  tab.reload()
  expect message(tab)[0] == "Your last try was 57 over."
  expect tries(tab, :sunset) == "57 over"
}

test "a miss is over by all that was picked, and not just by what spilled" {
  set_time_limit(120s)
  tab = open_dropped(20270108, :sunset, [1, 2, 4, 5, 6, 7, 8, 9, 10])
  expect message(tab) == [
    "Too much stone. Over by 22.",
    "91 of water and 130 of stone make 221. The beak is at 191, and the brim at 199. In the end, "
      + "1 of water spilled, 2 of stone sat above the brim and pebbles of 10 and 9 didn’t fit.",
  ]
}

test "too much stone is over, and is shared as that, though the water is below the beak" {
  set_time_limit(120s)
  tab = open_dropped(20270112, :afternoon, [2, 3, 4, 5, 6, 8, 9, 10])
  expect message(tab)[0] == "Too much stone. Over by 4."
  expect tries(tab, :afternoon) == "4 over"
  press(tab, "Copy score")
  expect (tab.copied() else "").lines()[1] == "🏳️ · 🏳️ · 🏳️ · 🔺🏺 · 🏺"
}

test "one unit too much is a miss, though it all goes in and nothing spills" {
  set_time_limit(120s)
  tab = open_dropped(20270111, :noon, [1, 2, 4, 5, 6, 9, 10])
  expect message(tab)[0] == "Too much stone. Over by 1."
}

test "too little stone is short by what wasn't picked, however high the heap stands" {
  set_time_limit(120s)
  tab = open_dropped(20270119, :sunset, [1, 2, 5, 7, 8, 9, 13])
  expect message(tab) == [
    "Still thirsty. Short by 5.",
    "76 of water and 115 of stone make 191. The beak is at 196, and the brim at 204. "
      + "In the end, 7 of stone sat too high.",
  ]

  expect tries(tab, :sunset) == "5 short"
}

test "a total that is just the brim's wins" {
  set_time_limit(120s)
  expect message(open_dropped(20270108, :dawn, [1, 2, 3, 4, 5, 6, 7, 8])) == [
    "Just enough!",
    "75 of water and 135 of stone make 210. The beak is at 188, and the brim at 210. "
      + "The crow drank 12.",
  ]
}

// In the fourth jug of 20270109, these make just the beak's 191, but stand too high to lift it.
const jamming: List<Int> = [1, 3, 4, 6, 7, 8]

test "a right total that jams costs nothing, however often" {
  set_time_limit(120s)
  tab = open_dropped(20270109, :afternoon, jamming)
  expect message(tab)[0] == "Jammed!"
  press(tab, "Try again")
  expect message(tab) == [
    "Your last try jammed.",
    "The amount was right, so try another mix. A drink still earns 3 feathers.",
  ]
  press(tab, "Drop 6 pebbles")
  expect message(tab)[0] == "Jammed!"
  press(tab, "Try again")
  tab.click("Clear")
  pick(tab, [1, 2, 4, 5, 8, 9, 11])
  press(tab, "Drop 7 pebbles")
  expect message(tab)[0] == "Just enough!" and tally(tab) == "3"
  expect tries(tab, :afternoon) == "Just enough"
  press(tab, "Copy score")
  expect (tab.copied() else "").lines()[1] == "🏳️ · 🏳️ · 🏳️ · 💧 · 🏺"
}

test "the prompt tells of the last try, whether it jammed or missed" {
  set_time_limit(120s)
  tab = open_dropped(20270109, :afternoon, jamming)
  var prompts = List<Text>()
  for _ in 0..2 {
    press(tab, "Try again")
    pick(tab, [8])
    press(tab, css("#main"))
    press(tab, "Try again")
    prompts.push(message(tab).join(" "))
    press(tab, css("#main"))
  }

  expect prompts == [
    "Your last try was 16 short. Change your pick. A drink now earns 2 feathers.",
    "Your last try jammed. The amount was right, so try another mix. A drink still earns 1 feather.",
  ]

  expect tries(tab, :afternoon) == "16 short → 16 short"
}

test "a jug can be given up after a jam" {
  set_time_limit(120s)
  tab = open_dropped(20270109, :afternoon, jamming)
  press(tab, "Give up")
  expect message(tab)[0] == "This would have done it."
  expect tries(tab, :afternoon) == "Gave up" and tally(tab) == "0"
}

test "a jam isn't carried over to other jugs" {
  set_time_limit(120s)
  tab = open_dropped(20270109, :afternoon, jamming)
  expect tries(tab, :afternoon) == "Not tried yet"
  press(tab, "Five new jugs")
  expect message(tab)[0] == "Which pebbles will raise the water to the beak?"
}

test "a right total with a pebble that doesn't fit wins or jams, as the water has it" {
  set_time_limit(120s)
  expect message(open_dropped(86, :noon, [1, 2, 3, 5, 6, 7, 9, 11]))[0] == "Just enough!"
  expect message(open_dropped(20270282, :afternoon, [1, 3, 4, 7, 9, 10, 11, 13, 15]))[0]
    == "Jammed!"
}

test "a pebble goes in when the mouth is clear" {
  set_time_limit(120s)
  words = message(open_dropped(20270119, :sunset, [2, 3, 4, 6, 7, 8, 10, 13]))
  expect words[0].ends_with(" 6.") and not words[1].contains("didn’t fit")
  expect words[1].starts_with("76 of water and 134 of stone make 210.")
}

test "a pick whose heap backs up to the mouth is judged by its total" {
  set_time_limit(120s)
  words = message(open_dropped(20271024, :dawn, [2, 4, 5, 6, 7, 8, 9, 10, 11]))
  expect words[0] == "Too much stone. Over by 23."
  expect words[1].starts_with(
    "78 of water and 146 of stone make 224. The beak is at 179, and the brim at 201."
  )
}

test "a whole pile that chokes its jug spills nothing, and is over by all of it" {
  set_time_limit(120s)
  expect message(open_dropped(120000001, :afternoon, first_pebbles(13))) == [
    "Too much stone. Over by 80.",
    "75 of water and 205 of stone make 280. The beak is at 190, and the brim at 200. In the end, "
      + "no water spilled, 18 of stone sat too high and pebbles of 16, 16, 16, 14, 11 and 10 "
      + "didn’t fit.",
  ]
}

test "a jug whose first answer jams shows another when it's given up" {
  set_time_limit(120s)
  tab = open_dropped(20278509, :noon, [1, 2, 4, 8, 9, 10, 11, 12])
  expect message(tab)[0] == "Jammed!"
  expect message(tab)[1]
    .ends_with("In the end, 6 of stone sat too high and a pebble of 11 didn’t fit.")
  press(tab, "Give up")
  expect message(tab) == [
    "This would have done it.",
    "75 of water and 119 of stone make 194. The beak is at 192, and the brim at 206.",
  ]
}
