// The crow's drink, on the page.
import test_tabs { css }

import ./flying { open_flying, standing }
import ./playing { enough, message, open_dropped, open_still, pick, press, tally }

with test_tabs

// These make just the beak's 191 in the first jug of ?jugs=1.
const least: List<Int> = [2, 3, 4, 6, 9, 10, 11, 13]

// The first jug of ?flight=6 has its beak at 195. These make 210 and 196.
const deep: List<Int> = [3, 4, 7, 8, 9, 11, 12]
const shallow: List<Int> = [5, 6, 7, 9, 10, 14]

test "the bar adds what the crow drank to the sum" {
  set_time_limit(120s)
  (numbers, sum, drank) = each(
    (enough, "70 of water and 132 of stone make 202.", "The crow drank 11."),
    (least, "70 of water and 121 of stone make 191.", "The crow just wet its beak."),
  )

  tab = open_dropped(1, :dawn, numbers)
  expect message(tab) == ["Just enough!", "{sum} The beak is at 191, and the brim at 213. {drank}"]
  expect tally(tab) == "3" and tab.count(css(".bar .feathers .earned")) == 3
}

test "so it does in a flight" {
  set_time_limit(120s)
  (numbers, drank) = each((deep, " The crow drank 15."), (shallow, " The crow drank 1."))
  tab = open_flying("/?flight=6")
  pick(tab, numbers)
  press(tab, css("#main"))
  expect message(tab)[1].ends_with(drank) and standing(tab) == "Jug 1, 3"
}

test "a win at a day's jug that another tab has finished still gets its drink" {
  set_time_limit(120s)
  late = open_still(1, :dawn)
  first = open_dropped(1, :dawn, [1])
  press(first, "Give up")
  saved = first.stored(:local, "scorecards")
  pick(late, enough)
  press(late, css("#main"))
  expect message(late)[1].ends_with(" The crow drank 11.") and tally(late) == "0"
  expect late.stored(:local, "scorecards") == saved
}
