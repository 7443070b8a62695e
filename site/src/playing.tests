// All the helpers that the page tests share: those that open the game, play it and read it back.
// rules/samples.tests has those that need no page.
import json
import test_tabs { BrowserTab, TestColor, css, open_blank_tab, wait }

import ./rules/geometry { Point }
import ./rules/puzzle { Hour }
import ./rules/samples { first_pebbles, first_puzzle, known_answer, logged }
import ./rules/stone { Stone }
import ./scene/camera { Camera, Screen }
import ./scene/layout { Layout }

pub const desktop = Screen { width: 1280.0, height: 800.0 }

// Phones on their sides and upright, a tablet and a desktop.
pub const screen_sizes: List<(Int, Int)> = [
  (568, 320), (667, 375), (844, 390), (320, 568), (360, 640), (390, 800), (768, 1024), (1280, 800),
]

// Opening the game

// A still game is for someone who has asked for less motion, so a drop is explained at once and
// then holds still. `saved` is a key of the browser's storage, and its text.
pub fn open_game(
  address: Str = "/?jugs=1",
  screen: Screen = desktop,
  is_still: Bool = false,
  saved: (Text, Text)? = none,
) -> BrowserTab {
  tab = open_blank_tab()
  tab.resize(screen.width.to_int_clamped(), screen.height.to_int_clamped())
  if is_still { tab.set_reduced_motion(true) }
  if saved is some((key, text)) { tab.store(:local, key, text) }
  tab.visit(address)
  tab.set_frame_rate(if is_still { 2 } else { 4 })
  wait(500ms)
  tab
}

// A still game at one jug of a day, for someone who has given up on those before it.
pub fn open_jug(seed: Int, hour: Hour, screen: Screen = desktop) -> BrowserTab {
  endings = Hour.all.map(other => if Int(other) < Int(hour) { "given_up" } else { "open" })
  scores = endings.map(ending => `{"misses":[],"ending":"` + ending + `"}`).join(",")
  cards = "[[{seed}," + `{"scores":[` + scores + "]}]]"
  open_game(address: "/?jugs={seed}", screen: screen, is_still: true, saved: ("scorecards", cards))
}

// Opens one jug as `open_jug` does, and drops these pebbles into it.
pub fn open_dropped(seed: Int, hour: Hour, numbers: [Int], screen: Screen = desktop) -> BrowserTab {
  tab = open_jug(seed, hour, screen: screen)
  drop_only(tab, numbers)
  tab
}

// A still game, for someone who has played the `earlier` flights. Their moves are in the letters of
// `move_for`.
pub fn open_flying(address: Str, earlier: [(Int, Str)] = []) -> BrowserTab {
  if earlier.is_empty() { return open_game(address: address, is_still: true) }
  open_game(address: address, is_still: true, saved: ("flights", json.encode(logged(earlier))))
}

// Playing it

pub fn pebble(number: Int) -> Text { css(".pile button:nth-child({number})") }

pub fn pick(tab: BrowserTab, numbers: [Int]) {
  for number in numbers { tab.click(pebble(number)) }
}

// Presses a button, and pauses as a person would.
pub fn press(tab: BrowserTab, label: Str) {
  tab.click(label)
  wait(500ms)
}

pub fn strike(tab: BrowserTab, keys: [Str]) {
  for key in keys {
    tab.press(key)
    wait(500ms)
  }
}

pub fn drop_and_skip(tab: BrowserTab) {
  press(tab, css("#main"))
  press(tab, "Skip")
}

// Drops just these pebbles, whatever was picked or dropped before.
pub fn drop_only(tab: BrowserTab, numbers: [Int]) {
  start_picking(tab)
  pick(tab, numbers)
  press(tab, css("#main"))
}

// Returns how many pebbles the pile has.
fn start_picking(tab: BrowserTab) -> ignorable Int {
  if tab.is_visible("Try again") { press(tab, "Try again") }
  if picked_count(tab) > 0 { tab.press("c") }
  tab.count(css(".pile button"))
}

pub fn drop_smallest(tab: BrowserTab) { drop_only(tab, [start_picking(tab)]) }

pub fn drop_whole_pile(tab: BrowserTab) { drop_only(tab, first_pebbles(start_picking(tab))) }

// Wins the jugs from `first` to `last`, and goes on to the next.
pub fn win(tab: BrowserTab, seed: Int, first: Int, last: Int) {
  for number in first..=last {
    drop_only(tab, known_answer(seed, number))
    press(tab, "Next jug")
  }
}

// Reading it back

pub fn message(tab: BrowserTab) -> List<Text> { tab.texts(css(".bar [role=status] > *")) }

pub fn tally(tab: BrowserTab) -> Text { tab.texts(css(".tally")).join("") }

pub fn picked_count(tab: BrowserTab) -> Int { tab.count(css(".pile [aria-pressed=true]")) }

// The jug and the feathers, as the header shows them.
pub fn standing(tab: BrowserTab) -> Text {
  (jug, _) = tab.texts(css(".game > header p")).join("").cut_text(" · ")
  "{jug}, {tally(tab)}"
}

// Opens the log unless it's open, and reads its title and the line below that.
pub fn log_of(tab: BrowserTab) -> List<Text> {
  if tab.count(css("dialog")) == 0 { tab.click(css(".tally")) }
  tab.texts(css(".log h2, .log > p"))
}

pub fn copied_score(tab: BrowserTab) -> List<Text> {
  press(tab, "Copy score")
  (tab.copied() else "").lines().map(line => "{line}")
}

pub fn first_camera() -> Camera {
  Camera.showing(Layout(first_puzzle().pile, false).frame, desktop)
}

// The camera once the cylinder is in view.
pub fn explaining_camera(left_out: [Stone] = []) -> Camera {
  Camera.showing(Layout(first_puzzle().pile, false).explaining(left_out).frame, desktop)
}

pub fn color_at(tab: BrowserTab, camera: Camera, place: Point) -> TestColor {
  pixel = camera.to_screen(place)
  tab.color_at(css("canvas"), pixel.x, pixel.y)
}

pub fn is_water(color: TestColor) -> Bool { color.b > color.r + 70 }
