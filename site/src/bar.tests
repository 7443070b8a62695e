import test_tabs { BrowserTab, css, wait }

import ./playing { drop_only, drop_whole_pile, message, open_dropped, open_flying, screen_sizes }
import ./rules/samples { first_pebbles }
import ./scene/camera { Screen }

with test_tabs

// The words and the buttons are all in the bar and on the screen, with no need to scroll.
fn shows_everything(tab: BrowserTab, screen: Screen) -> Bool {
  top = tab.bounding_box(css(".bar")).y
  tab.bounding_boxes(css(".bar h2, .bar p, .bar button")).all(box => {
    box.x >= 0.0
      and box.x + box.width <= screen.width
      and box.y >= top
      and box.y + box.height <= screen.height
  })
}

test "on a phone that's on its side, the bar takes a third of the height at most" {
  set_time_limit(120s)
  screen = Screen { width: 568.0, height: 320.0 }
  tab = open_dropped(20270108, :sunset, [1, 2, 4, 5, 6, 7, 8, 9, 10], screen: screen)
  expect message(tab)[0] == "Too much stone. Over by 22."
  expect tab.bounding_box(css(".bar")).height <= 106.0
  expect shows_everything(tab, screen) and tab.is_visible("Give up")
  expect tab.bounding_box(css(".game > header")).height <= 42.0
  tab.tap("Try again")
  expect message(tab)[0] == "Your last try was 22 over."
  expect tab.bounding_box(css(".bar")).height <= 106.0 and shows_everything(tab, screen)
}

// This pick has about the longest words there are. The camera keeps the picture clear of a bar that
// is as high as it expects.
test "on any screen, the longest words fit in the bar without covering the picture" {
  set_time_limit(120s)
  tab = open_dropped(20270161, :dawn, first_pebbles(14))
  expect message(tab)[1].char_count() > 190
  expect_room_on_any_screen(tab)
}

test "on any screen, the bar has room for a flight's longest words, its buttons and its end" {
  set_time_limit(240s)
  tab = open_flying("/?flight=241", earlier: [(241, "w".repeat(10) + each("", "ss"))])
  expect_room_on_any_screen(tab)
  drop_whole_pile(tab)
  expect message(tab)[1].char_count() > 200
  expect_room_on_any_screen(tab)
}

// These two are the longest that turned up among the wins of 400 days and 400 flights.
test "on any screen, the bar has room for a day's longest win, its feathers and its drink" {
  set_time_limit(120s)
  tab = open_dropped(86, :noon, [1, 2, 3, 5, 6, 7, 9, 11])
  expect message(tab)[1].ends_with("and a pebble of 4 didn’t fit. The crow drank 2.")
  expect_room_on_any_screen(tab)
}

test "on any screen, the bar has room for a flight's win, even when a feather comes back" {
  set_time_limit(240s)
  (seed, moves, numbers, headline, drank) = each(
    (6, "", [3, 4, 7, 8, 9, 11, 12][..], "Just enough!", 15),
    (163, "swww", [1, 2, 4, 5, 7, 8, 12, 13, 14][..], "Just enough! A feather came back.", 2),
  )

  tab = open_flying("/?flight={seed}", earlier: [(seed, moves)])
  drop_only(tab, numbers)
  expect message(tab)[0] == headline and message(tab)[1].ends_with("The crow drank {drank}.")
  expect_room_on_any_screen(tab)
  tab.resize(390, 844)
  wait(500ms)
  expect shows_everything(tab, Screen { width: 390.0, height: 844.0 })
}

fn expect_room_on_any_screen(tab: BrowserTab) {
  for (width, height) in screen_sizes {
    screen = Screen { width: F64(width), height: F64(height) }
    tab.resize(width, height)
    wait(500ms)
    expect tab.bounding_box(css(".bar")).height == screen.bar_height()
    expect shows_everything(tab, screen)
  }
}
