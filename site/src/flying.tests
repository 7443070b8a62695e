// Helpers for the page tests of flights.
import json
import test_tabs { BrowserTab, css, open_blank_tab, wait }

import ./playing { pick, picked_count, press, tally }
import ./rules/logbook { logged }
import ./rules/puzzle { falling_order }
import ./rules/route { puzzle_at }

// Opens an address for someone who has asked for less motion, so a drop is judged at once.
// `earlier` has the flights that they've played, in the letters of rules/flight.tests.
pub fn open_flying(address: Str, earlier: [(Int, Str)] = []) -> BrowserTab {
  tab = open_blank_tab()
  tab.resize(1280, 800)
  tab.set_reduced_motion(true)
  if earlier.size > 0 { tab.store(:local, "flights", json.encode(logged(earlier))) }
  tab.visit(address)
  tab.set_frame_rate(2)
  wait(500ms)
  tab
}

pub fn answer_to(seed: Int, number: Int) -> List<Int> {
  posed = puzzle_at(seed, number)
  falling_order(posed.pile, posed.answer).map(position => position + 1)
}

// Drops just these pebbles, whatever was picked or dropped before.
pub fn drop_only(tab: BrowserTab, numbers: [Int]) {
  start_picking(tab)
  pick(tab, numbers)
  press(tab, css("#main"))
}

// Returns how many pebbles the pile has.
fn start_picking(tab: BrowserTab) -> ignorable Int {
  if tab.is_visible("Try again") { press(tab, "Try again") }
  if picked_count(tab) > 0 { tab.press("c") }
  tab.count(css(".pile button"))
}

pub fn drop_smallest(tab: BrowserTab) { drop_only(tab, [start_picking(tab)]) }

pub fn drop_whole_pile(tab: BrowserTab) {
  drop_only(tab, List.filled_by(start_picking(tab), i => i + 1))
}

// Wins the jugs from `first` to `last`, and goes on to the next.
pub fn win(tab: BrowserTab, seed: Int, first: Int, last: Int) {
  for number in first..=last {
    drop_only(tab, answer_to(seed, number))
    press(tab, "Next jug")
  }
}

// The jug and the feathers, as the header shows them.
pub fn standing(tab: BrowserTab) -> Text {
  (jug, _) = tab.texts(css(".game > header p")).join("").cut_text(" · ")
  "{jug}, {tally(tab)}"
}

// Opens the log unless it's open, and reads its title and the line below that.
pub fn log_of(tab: BrowserTab) -> List<Text> {
  if tab.count(css("dialog")) == 0 { tab.click(css(".tally")) }
  tab.texts(css(".log h2, .log > p"))
}

pub fn copied_score(tab: BrowserTab) -> List<Text> {
  press(tab, "Copy score")
  (tab.copied() else "").lines().map(line => "{line}")
}
