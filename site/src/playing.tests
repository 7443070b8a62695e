// Helpers for the page tests.
import test_tabs { BrowserTab, TestColor, css, open_blank_tab, wait }

import ./rules/geometry { Point }
import ./rules/puzzle { Hour, Puzzle }
import ./rules/stone { Stone }
import ./scene/camera { Camera, Screen }
import ./scene/layout { Layout }

pub const desktop = Screen { width: 1280.0, height: 800.0 }

// Phones on their sides and upright, a tablet and a desktop.
pub const screen_sizes: List<(Int, Int)> = [
  (568, 320), (667, 375), (844, 390), (320, 568), (360, 640), (390, 800), (768, 1024), (1280, 800),
]

// The first jug has 70 of water, its beak at 191 and its brim at 213. Its pebbles are
// 21, 20, 20, 19, 19, 19, 18, 15, 14, 12, 12, 11 and 5. These make 132.
pub const enough: List<Int> = [2, 3, 4, 5, 9, 10, 11, 12, 13]

pub fn first_puzzle() -> Puzzle { Puzzle(1, :dawn) }

pub fn open_game(address: Str = "/?jugs=1") -> BrowserTab {
  tab = open_blank_tab()
  tab.resize(1280, 800)
  tab.visit(address)
  tab.set_frame_rate(4)
  wait(500ms)
  tab
}

// Opens one jug of a link, for someone who has given up on those before it. They've asked for less
// motion, so a drop is explained at once and then holds still.
pub fn open_still(seed: Int, hour: Hour, screen: Screen = desktop) -> BrowserTab {
  endings = Hour.all.map(other => if Int(other) < Int(hour) { "given_up" } else { "open" })
  scores = endings.map(ending => `{"misses":[],"ending":"` + ending + `"}`).join(",")
  tab = open_blank_tab()
  tab.resize(screen.width.to_int_clamped(), screen.height.to_int_clamped())
  tab.set_reduced_motion(true)
  tab.store(:local, "scorecards", "[[{seed}," + `{"scores":[` + scores + "]}]]")
  tab.visit("/?jugs={seed}")
  tab.set_frame_rate(2)
  wait(500ms)
  tab
}

// Pebbles are numbered from 1, as their labels are.
pub fn pebble(number: Int) -> Text { css(".pile button:nth-child({number})") }

pub fn pick(tab: BrowserTab, numbers: [Int]) {
  for number in numbers { tab.click(pebble(number)) }
}

// Presses a button, and pauses as a person would.
pub fn press(tab: BrowserTab, label: Str) {
  tab.click(label)
  wait(500ms)
}

pub fn strike(tab: BrowserTab, keys: [Str]) {
  for key in keys {
    tab.press(key)
    wait(500ms)
  }
}

// Opens one jug as `open_still` does, and drops these pebbles into it.
pub fn open_dropped(seed: Int, hour: Hour, numbers: [Int], screen: Screen = desktop) -> BrowserTab {
  tab = open_still(seed, hour, screen: screen)
  pick(tab, numbers)
  press(tab, css("#main"))
  tab
}

pub fn drop_and_skip(tab: BrowserTab) {
  press(tab, css("#main"))
  press(tab, "Skip")
}

pub fn message(tab: BrowserTab) -> List<Text> { tab.texts(css(".bar [role=status] > *")) }

pub fn tally(tab: BrowserTab) -> Text { tab.texts(css(".tally")).join("") }

pub fn picked_count(tab: BrowserTab) -> Int { tab.count(css(".pile [aria-pressed=true]")) }

pub fn first_camera() -> Camera {
  Camera.showing(Layout(first_puzzle().pile, false).frame, desktop)
}

// The camera once the cylinder is in view.
pub fn explaining_camera(left_out: [Stone] = []) -> Camera {
  Camera.showing(Layout(first_puzzle().pile, false).explaining(left_out).frame, desktop)
}

pub fn color_at(tab: BrowserTab, camera: Camera, place: Point) -> TestColor {
  pixel = camera.to_screen(place)
  tab.color_at(css("canvas"), pixel.x, pixel.y)
}

pub fn is_water(color: TestColor) -> Bool { color.b > color.r + 70 }
