import test_tabs { BrowserTab, css }

import ./playing {
  drop_and_skip, drop_only, message, open_game, open_jug, pick, picked_count, press, tally,
}
import ./rules/samples { enough }

with test_tabs

fn play(tab: BrowserTab, numbers: [Int], then: Str = "Next jug") {
  pick(tab, numbers)
  drop_and_skip(tab)
  press(tab, then)
}

test "a whole day is scored jug by jug" {
  set_time_limit(240s)
  tab = open_game()
  play(tab, enough)
  expect tab.texts(css("header p")) == ["Jug 2 of 5 · Morning · The Trumpet"]
  expect picked_count(tab) == 0 and tally(tab) == "3"

  // This jug needs 91, and the first two pebbles are 21 and 18.
  play(tab, [1, 2], then: "Try again")
  expect message(tab)
    == ["Your last try was 52 short.", "Change your pick. A drink now earns 2 feathers."]
  play(tab, [3, 4, 6, 9, 11])

  // This one needs 89, and its first pebble is 21.
  play(tab, [1], then: "Give up")
  press(tab, "Skip")
  expect message(tab)[0] == "This would have done it."
  press(tab, "Next jug")

  play(tab, [1, 4, 5, 6, 8, 9, 10, 13])
  play(tab, [1, 2, 4, 5, 6, 9], then: "See your score")
  expect tab.texts(css("dialog h2")) == ["11 of 15 feathers"]
  expect tab.texts(css("dialog small"))
    == ["Just enough", "52 short → Just enough", "68 short → Gave up", "Just enough", "Just enough"]

  expect [1, 2, 3, 4, 5].map(row => tab.count(css("dialog li:nth-child({row}) .earned")))
    == [3, 2, 0, 3, 3]
  expect tab.has_text(css("dialog li:last-child"), "The Three Beads")
  press(tab, "Copy score")
  copied = (tab.copied() else "").lines()
  expect copied[..2] == ["Just Enough Pebbles: 11 of 15 feathers", "💧 · 🔻💧 · 🔻🏳️ · 💧 · 💧"]
  expect copied[2].ends_with("/?jugs=1")

  tab.reload()
  expect tab.texts(css("dialog h2")) == ["11 of 15 feathers"]
}

test "the tally doesn't give away a win while the pebbles are falling" {
  tab = open_game()
  pick(tab, enough)
  press(tab, "Drop 9 pebbles")
  expect tally(tab) == "0"
  press(tab, "Skip")
  expect tally(tab) == "3" and tab.count(css(".bar .earned")) == 3
}

test "a win on the third try earns one feather" {
  set_time_limit(120s)
  tab = open_jug(1, :dawn)
  drop_only(tab, [1, 2, 3, 4, 5, 6])
  expect message(tab)[0] == "So close! Short by 3."
  drop_only(tab, [1, 2, 3, 4, 5, 7])
  expect message(tab)[0] == "Still thirsty. Short by 4."
  press(tab, "Try again")
  expect message(tab)[1] == "Change your pick. A drink now earns 1 feather."
  drop_only(tab, [2, 3, 4, 5, 9, 10, 11, 12, 13])
  expect message(tab)[0] == "Just enough!" and message(tab)[1].ends_with("The crow drank 11.")
  expect tally(tab) == "1"
}

test "a day that's given up jug by jug has advice for each, and earns nothing" {
  set_time_limit(240s)
  tab = open_jug(1, :dawn)
  var advice = List<Text>()
  for number in 1..=5 {
    advice.push(message(tab)[1])
    drop_only(tab, [1])
    press(tab, "Give up")
    press(tab, if number < 5 { "Next jug" } else { "See your score" })
  }

  expect advice[1] == "Height is a poor guide. Look at how much empty glass there is."
  expect advice[4] == "This is the last jug, and it leaves the least room for error."
  expect tab.texts(css("dialog h2, dialog > p"))
    == ["0 of 15 feathers", "Your first tries leaned short. These jugs hold more than you think."]

  expect tab.texts(css("dialog small"))
    == [100, 70, 68, 94, 65].map(units => "{units} short → Gave up")
  press(tab, "Copy score")
  expect tab.is_visible("Copied, with a link to these jugs.")
}
