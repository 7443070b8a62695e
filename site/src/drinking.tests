// The crow's drink, on the page.
import test_tabs { BrowserTab, TestColor, becomes_true, css, wait }

import ./playing {
  color_at, desktop, drop_and_skip, is_water, log_of, message, open_dropped, open_flying, open_game,
  open_jug, pick, press, standing, tally,
}
import ./rules/geometry { Point, mix }
import ./rules/jug { Jug }
import ./rules/puzzle { Puzzle }
import ./rules/route { puzzle_at }
import ./rules/samples { enough, first_puzzle }
import ./scene/camera { Camera, Screen }
import ./scene/layout { Layout }

with test_tabs

// These make just the beak's 191 in the first jug of ?jugs=1.
const least: List<Int> = [2, 3, 4, 6, 9, 10, 11, 13]

// The first jug of ?flight=6 has its beak at 195. These make 210 and 196.
const deep: List<Int> = [3, 4, 7, 8, 9, 11, 12]
const shallow: List<Int> = [5, 6, 7, 9, 10, 14]

test "the bar adds what the crow drank to the sum" {
  set_time_limit(120s)
  (numbers, sum, drank) = each(
    (enough, "70 of water and 132 of stone make 202.", "The crow drank 11."),
    (least, "70 of water and 121 of stone make 191.", "The crow just wet its beak."),
  )

  tab = open_dropped(1, :dawn, numbers)
  expect message(tab) == ["Just enough!", "{sum} The beak is at 191, and the brim at 213. {drank}"]
  expect tally(tab) == "3" and tab.count(css(".bar .feathers .earned")) == 3
}

test "the bar adds what the crow drank after a win in a flight" {
  set_time_limit(120s)
  (numbers, drank) = each((deep, " The crow drank 15."), (shallow, " The crow drank 1."))
  tab = open_flying("/?flight=6")
  pick(tab, numbers)
  press(tab, css("#main"))
  expect message(tab)[1].ends_with(drank) and standing(tab) == "Jug 1, 3"
}

test "a win at a day's jug that another tab has finished still gets its drink" {
  set_time_limit(120s)
  late = open_jug(1, :dawn)
  first = open_dropped(1, :dawn, [1])
  press(first, "Give up")
  saved = first.stored(:local, "scorecards")
  pick(late, enough)
  press(late, css("#main"))
  expect message(late)[1].ends_with(" The crow drank 11.") and tally(late) == "0"
  expect late.stored(:local, "scorecards") == saved
}

// A jug on the canvas of a tab.
data Sight { tab: BrowserTab, jug: Jug, camera: Camera }

// This has the camera of a jug whose pebbles haven't been dropped, or have only just settled.
fn opening_sight(tab: BrowserTab, posed: Puzzle) -> Sight {
  Sight { tab, jug: posed.jug, camera: Camera.showing(Layout(posed.pile, false).frame, desktop) }
}

// This has the camera that shows the cylinder, for a pick that all went in.
fn later_sight(tab: BrowserTab, posed: Puzzle, screen: Screen = desktop) -> Sight {
  frame = Layout(posed.pile, screen.is_tall()).explaining([]).frame
  Sight { tab, jug: posed.jug, camera: Camera.showing(frame, screen) }
}

fn Sight.color(self, x: F64, y: F64) -> TestColor { color_at(@tab, @camera, Point(x, y)) }

// Whether the painted water ends at the level of this volume, give or take its pale line.
fn Sight.stands_at(self, volume: Int) -> Bool {
  level = @jug.level_of(volume)
  is_water(@color(42.0, level - 4.0)) and not is_water(@color(42.0, level + 6.0))
}

// The heights at which a ring sticks out of the right of the neck. Nothing else is blue at dawn.
fn Sight.ring_heights(self) -> List<F64> {
  List.filled_by(66, i => @jug.height + 6.0 - F64(i)).filter(height => {
    color = @color(@jug.radius_at(height) + 6.0 + 5.0 * @camera.lettering(), height)
    color.b > color.r + 8
  })
}

fn Sight.has_ring_at(self, volume: Int) -> Bool {
  (heights, level) = (@ring_heights(), @jug.level_of(volume))
  heights.size >= 4 and (heights.sum() / F64(heights.size)).is_near(level, 2.0)
}

// Whether the crow's beak is in the mouth of the jug.
fn Sight.is_sipping(self) -> Bool {
  @color(50.0 - @jug.mouth_radius(), @jug.height - 12.0).g < 90
}

test "four seconds after a win, the water is at the line under a ring, and the crow has done" {
  set_time_limit(240s)
  tab = open_game()
  (first, later) = (opening_sight(tab, first_puzzle()), later_sight(tab, first_puzzle()))
  pick(tab, enough)
  press(tab, css("#main"))
  saved = tab.stored(:local, "scorecards")
  expect becomes_true(10s, () => message(tab)[0] == "Just enough!")
  expect message(tab)[1].ends_with(" The crow drank 11.")
  expect first.stands_at(202) and first.ring_heights().is_empty()

  wait(2500ms)
  expect later.is_sipping() and not later.stands_at(202) and not later.stands_at(191)
  for pause in [1500ms, 10s] {
    wait(pause)
    expect later.stands_at(191) and later.has_ring_at(202) and not later.is_sipping()
  }

  expect tab.stored(:local, "scorecards") == saved and tally(tab) == "3"
}

test "a crow that just wets its beak leaves no ring" {
  set_time_limit(120s)
  sight = later_sight(open_dropped(1, :dawn, least), first_puzzle())
  expect sight.stands_at(191) and sight.ring_heights().is_empty() and not sight.is_sipping()
}

test "a ring just under the brim can be seen on a phone" {
  set_time_limit(120s)
  tab = open_flying("/?flight=6")
  pick(tab, deep)
  press(tab, css("#main"))
  for (width, height) in [(568, 320), (390, 844)] {
    tab.resize(width, height)
    wait(500ms)
    screen = Screen { width: F64(width), height: F64(height) }
    expect later_sight(tab, puzzle_at(6, 1), screen: screen).has_ring_at(210)
  }
}

test "the next jug needn't wait for the crow, and has its own water and no ring" {
  set_time_limit(120s)
  (tab, next) = (open_flying("/?flight=6"), puzzle_at(6, 2))
  (sight, line) = (opening_sight(tab, next), next.jug.level_of(next.marks.beak))
  tab.set_reduced_motion(false)
  pick(tab, deep)
  drop_and_skip(tab)
  press(tab, "Next jug")
  for _ in 0..2 {
    expect standing(tab) == "Jug 2, 3" and sight.stands_at(next.marks.water)

    // The band above the dashed line is plain green.
    for step in 0..=20 {
      color = sight.color(42.0, mix(line + 2.0, next.jug.height - 2.0, F64(step) / 20.0))
      expect color.g > color.b + 50
    }

    expect log_of(tab)[0] == "A flight of 1 jug New best!"
    tab.reload()
    wait(500ms)
  }
}

test "with reduced motion, the finished drink is shown at once" {
  set_time_limit(120s)
  (numbers, total) = each((shallow, 196), (deep, 210))
  tab = open_flying("/?flight=6")
  sight = later_sight(tab, puzzle_at(6, 1))
  pick(tab, numbers)
  tab.set_frame_rate(20)
  tab.click(css("#main"))
  wait(100ms)
  expect sight.stands_at(195) and sight.has_ring_at(total) and not sight.is_sipping()

  // This looks at the cylinder, in the first gap between the dashes of its line.
  (gap, unit) = (429.0 - 211.0 * 128.0 / sight.jug.height, sight.jug.height / 211.0)
  expect is_water(sight.color(gap, 194.4 * unit)) and not is_water(sight.color(gap, 195.6 * unit))
}

test "neither a spill nor the answer that's shown after it gets a drink" {
  set_time_limit(120s)
  tab = open_dropped(1, :dawn, enough + [8])
  sight = later_sight(tab, first_puzzle())
  expect message(tab)[0] == "Splash! You spilled 4." and not message(tab)[1].contains("crow")
  expect sight.stands_at(213) and sight.ring_heights().is_empty()
  press(tab, "Give up")
  expect message(tab) == [
    "This would have done it.",
    "70 of water and 132 of stone make 202. The beak is at 191, and the brim at 213.",
  ]

  expect sight.stands_at(202) and sight.ring_heights().is_empty()
}
