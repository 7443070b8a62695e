import math { pi }
import test_tabs { BrowserTab, TestColor, css, wait }

import ./playing {
  color_at, desktop, drop_and_skip, drop_whole_pile, explaining_camera, first_camera, is_water,
  message, open_dropped, open_flying, open_game, open_jug, pebble, pick, press,
}
import ./rules/drop { Drop }
import ./rules/geometry { Point, mix }
import ./rules/puzzle { Hour, Puzzle }
import ./rules/route
import ./rules/samples { choice_of, dropped, enough, first_pebbles, first_puzzle, position_of }
import ./scene/camera { Camera, Screen }

with test_tabs

test "the water is painted up to the level that its volume fills" {
  (tab, camera, puzzle) = (open_game(), first_camera(), first_puzzle())
  level = puzzle.jug.level_of(puzzle.marks.water)
  expect is_water(color_at(tab, camera, Point(0.0, level - 3.0)))
  expect not is_water(color_at(tab, camera, Point(0.0, level + 3.0)))
}

test "the crow's beak reaches just to the mark that the water is judged by" {
  (tab, camera, puzzle) = (open_game(), first_camera(), first_puzzle())
  tip = Point(53.0 - puzzle.jug.mouth_radius(), puzzle.jug.level_of(puzzle.marks.beak))
  beak = color_at(tab, camera, tip + Point(1.0, 5.0))
  expect beak.r < 90 and beak.g < 90
  expect color_at(tab, camera, tip + Point(1.0, -3.0)).r > 200
}

fn is_red(color: TestColor) -> Bool { color.r > color.g + 70 }

// Whether a level line from this place runs into a dash of the beak's mark.
fn has_dash(tab: BrowserTab, camera: Camera, from: Point) -> Bool {
  [0.0, 3.0, 6.0, 9.0].any(x => is_red(color_at(tab, camera, from + Point(x, 0.0))))
}

test "the dashed line is at the beak's mark, before a drop and after, and on the cylinder" {
  (tab, jug) = (open_jug(1, :dawn), first_puzzle().jug)
  (in_jug, straightened) =
    (Point(20.0, jug.level_of(191)), Point(370.0, jug.height * 191.0 / 213.0))
  rises = [-3.0, 0.0, 3.0].map(y => Point(0.0, y))
  expect rises.map(rise => has_dash(tab, first_camera(), in_jug + rise)) == [false, true, false]
  pick(tab, [1])
  press(tab, "Drop 1 pebble")
  for mark in [in_jug, straightened] {
    expect rises.map(rise => has_dash(tab, explaining_camera(), mark + rise))
      == [false, true, false]
  }
}

test "dropped stones raise the painted water by their volume" {
  (tab, camera, jug) = (open_game(), first_camera(), first_puzzle().jug)
  pick(tab, [1, 8, 13])
  drop_and_skip(tab)
  level = jug.level_of(70 + 21 + 15 + 5)
  expect is_water(color_at(tab, camera, Point(60.0, level - 4.0)))
  expect not is_water(color_at(tab, camera, Point(60.0, level + 3.0)))
}

test "there is a puddle only after a spill" {
  (tab, camera, jug) = (open_game(), first_camera(), first_puzzle().jug)
  spills = each(false, true)
  pick(tab, enough)
  if spills { pick(tab, [8]) }
  drop_and_skip(tab)
  expect is_water(color_at(tab, camera, Point(jug.radius_at(0.0) - 20.0, -14.0))) == spills
}

// The colors at about a thousand points that are spread evenly over a part of the world.
fn sample(tab: BrowserTab, camera: Camera, part: Frame) -> List<TestColor> {
  List.filled_by(987, i => {
    // These are Fibonacci numbers, so no two points share a row or a column.
    (across, up) = ((F64(i * 610 % 987) + 0.5) / 987.0, (F64(i) + 0.5) / 987.0)
    color_at(tab, camera, Point(mix(part.left, part.right, across), mix(part.bottom, part.top, up)))
  })
}

// The volume that this many points of a sample stand for.
fn volume_of(points: Int, part: Frame) -> F64 {
  F64(points) / 987.0 * (part.right - part.left) * (part.top - part.bottom) / 256.0
}

fn painted_water(tab: BrowserTab, camera: Camera, part: Frame) -> F64 {
  volume_of(sample(tab, camera, part).count(is_water), part)
}

// The words are rounded to a whole unit, and the paint isn't.
test "the puddle covers as much as was spilled" {
  set_time_limit(120s)
  (numbers, spilled, words) = each(
    (enough + [8], 4, "Splash! You spilled 4."),
    (first_pebbles(11), 17, "In the end, 17 of water spilled,"),
  )

  tab = open_jug(1, :dawn)
  pick(tab, numbers)
  press(tab, "Drop {numbers.size} pebbles")
  expect message(tab).any(line => line.contains(words))
  ground = Frame { left: -40.0, right: 280.0, bottom: -50.0, top: -6.0 }
  tried = dropped(1, :dawn, numbers)
  expect painted_water(tab, explaining_camera(left_out: tried.left_out), ground)
    .is_near(F64(spilled), 0.7)
}

// The pale line of the surface hides about a unit.
test "the water in the jug covers as much after a drop as it did before" {
  set_time_limit(120s)
  (tab, camera) = (open_game(), first_camera())
  around_jug = Frame { left: -145.0, right: 145.0, bottom: 0.0, top: 170.0 }
  expect painted_water(tab, camera, around_jug).is_near(70.0, 2.0)
  pick(tab, [1, 8, 13])
  drop_and_skip(tab)
  expect painted_water(tab, camera, around_jug).is_near(70.0, 2.0)
}

// The page after this pick, and the drop that it should be showing.
fn open_with_drop(
  seed: Int,
  hour: Hour,
  numbers: [Int],
  screen: Screen = desktop,
) -> (BrowserTab, Drop) {
  (open_dropped(seed, hour, numbers, screen: screen), dropped(seed, hour, numbers))
}

// What the first jug's cylinder shows at each of these volumes.
fn in_cylinder(tab: BrowserTab, volumes: [F64]) -> List<Text> {
  in_cylinder_of(tab, dropped(1, :dawn, [1]), volumes)
}

fn in_cylinder_of(tab: BrowserTab, tried: Drop, volumes: [F64]) -> List<Text> {
  camera = explaining_camera(left_out: tried.left_out)
  volumes.map(volume => {
    height = tried.jug.height * volume / F64(tried.marks.brim)
    color = color_at(tab, camera, Point(480.0, height))
    match (color.r, color.g) {
      (0xa3, 0x91) => "stone"
      (0xf7, 0xc3) => "missing"
      else => if is_water(color) { "water" } else { "air" }
    }
  })
}

test "the cylinder stacks the stone, the water and what is missing, all to scale" {
  tab = open_game()
  pick(tab, [1, 2])
  drop_and_skip(tab)
  wait(4s)
  expect in_cylinder(tab, [40.0, 42.0, 110.0, 112.0, 189.0, 193.0])
    == ["stone", "water", "water", "missing", "missing", "air"]
}

test "the cylinder is just wide enough to hold what the jug does" {
  set_time_limit(120s)
  tab = open_jug(1, :dawn)
  pick(tab, [1, 2])
  press(tab, "Drop 2 pebbles")

  // The cylinder's middle is at 420, and its wall is 6 thick.
  half_width = 213.0 * 256.0 / first_puzzle().jug.height / 2.0
  for side in [-1.0, 1.0] {
    edge = Point(420.0 + side * half_width, 85.0)
    expect is_water(color_at(tab, explaining_camera(), edge - Point(side * 2.0, 0.0)))
    expect not is_water(color_at(tab, explaining_camera(), edge + Point(side * 8.0, 0.0)))
  }
}

test "the cylinder shows spilled water above its brim" {
  tab = open_game()
  tab.set_reduced_motion(true)
  pick(tab, enough + [8])
  press(tab, "Drop 10 pebbles")
  expect in_cylinder(tab, [146.0, 148.0, 216.0, 218.0]) == ["stone", "water", "water", "air"]
}

test "four seconds after a win, the cylinder's water has gone down to the dashed line" {
  set_time_limit(120s)
  tab = open_game()
  pick(tab, enough)
  drop_and_skip(tab)
  wait(3500ms)
  expect in_cylinder(tab, [131.0, 133.0, 189.5, 192.5, 201.0])
    == ["stone", "water", "water", "air", "air"]
}

// The total is 210 and the beak is at 188, but 10 of that difference is stone.
test "stone that the drink uncovers lies above the cylinder's water" {
  set_time_limit(120s)
  (tab, tried) = open_with_drop(20270108, :dawn, [1, 2, 3, 4, 5, 6, 7, 8])
  expect in_cylinder_of(tab, tried, [124.0, 126.0, 186.5, 189.5, 197.0, 199.0])
    == ["stone", "water", "water", "stone", "stone", "air"]
}

test "a drop ends in its cylinder, whenever the wish for less motion changes" {
  set_time_limit(120s)
  (was_reduced, delay) = (each(false, true), each(0s, 3s))
  tab = open_game()
  tab.set_reduced_motion(was_reduced)
  pick(tab, [1])
  press(tab, "Drop 1 pebble")
  wait(delay)
  tab.set_reduced_motion(not was_reduced)
  wait(7s)
  expect in_cylinder(tab, [20.0, 22.0, 92.0]) == ["stone", "water", "missing"]

  press(tab, "Give up")
  wait(11s)
  expect in_cylinder(tab, [131.0, 133.0, 204.0]) == ["stone", "water", "air"]
}

// Whether a level line through this place crosses dark writing, which no rock's color is.
fn has_writing(tab: BrowserTab, camera: Camera, place: Point) -> Bool {
  List.filled_by(21, i => place + Point(F64(i) - 10.0, 0.0)).any(point => {
    color = color_at(tab, camera, point)
    color.r < 125 and color.b < 100 and color.r - color.b < 30
  })
}

// No test can read a canvas's words. The claims in paint/cylinder.stet say which they are.
test "a number is written on each dropped stone, and beside each slice" {
  set_time_limit(120s)
  (tab, puzzle) = (open_jug(1, :dawn), first_puzzle())
  pick(tab, [1, 8, 13])
  press(tab, "Drop 3 pebbles")
  (rests, camera) = (puzzle.drop(choice_of([1, 8, 13])).film.resting(), explaining_camera())
  expect rests.all(rest => has_writing(tab, camera, rest.center))
  expect not has_writing(tab, camera, rests[0].center + Point(0.0, 16.0))

  var below = 0.0
  for volume in [33.0, 34.0, 29.0, 25.0, 19.0, 16.0, 14.0, 14.0, 14.0, 15.0] {
    expect has_writing(
      tab,
      camera,
      Point(324.0, (below + volume / 2.0) * puzzle.jug.height / 213.0),
    )
    below += volume
  }

  expect not has_writing(tab, camera, Point(324.0, 33.0 * puzzle.jug.height / 213.0))
}

fn is_white(color: TestColor) -> Bool { color.b > 240 }

// A chosen stone has a white ring right against it, which shows where its paint ends.
test "each stone is painted just to its outline, under its own button" {
  set_time_limit(120s)
  (tab, camera, puzzle) = (open_game(), first_camera(), first_puzzle())
  for i, place in Layout(puzzle.pile, false).places {
    tab.click(pebble(i + 1))
    wait(300ms)
    box = tab.bounding_box(pebble(i + 1))
    middle = Point(box.x + box.width / 2.0, box.y + box.height / 2.0)
    expect (middle - camera.to_screen(place.center)).length() < 1.0

    for corner in puzzle.pile[i].outline_at(place).chunks(10).map(corners => corners[0]) {
      outward = (corner - place.center) / (corner - place.center).length()
      expect is_white(color_at(tab, camera, corner + outward * 1.5))
      expect not is_white(color_at(tab, camera, corner - outward * 1.5))
    }
  }
}

test "a stone is the same size under water as it was in the pile" {
  (tab, camera, puzzle) = (open_game(), first_camera(), first_puzzle())
  pick(tab, [13])
  drop_and_skip(tab)
  rest = puzzle.drop(choice_of([13])).film.resting()[0]
  for angle in [0.0, 1.5, 3.0] {
    edge = puzzle.pile[position_of(13)].farthest(rest, angle)
    expect is_water(color_at(tab, camera, edge + Point.toward(angle) * 2.0))
    expect not is_water(color_at(tab, camera, edge - Point.toward(angle) * 2.0))
  }
}

fn around(center: Point, reach: F64 = 60.0) -> Frame {
  Frame {
    left: center.x - reach,
    right: center.x + reach,
    bottom: center.y - reach,
    top: center.y + reach,
  }
}

test "a stone covers its volume in the air too, and leaves its place in the pile" {
  set_time_limit(120s)
  (tab, camera, puzzle) = (open_game(), first_camera(), first_puzzle())
  (shown, places) = (Attempt(puzzle, choice_of([8])), Layout(puzzle.pile, false).places)

  // Pebble 8 is jasper, which has far less blue in it than the sky or the ground.
  expect color_at(tab, camera, places[position_of(8)].center).b < 150
  pick(tab, [8])
  tab.click("Drop 1 pebble")
  wait(250ms)
  sky = around(shown.poses_at(0.25, places)[0].center)
  expect volume_of(sample(tab, camera, sky).count(color => color.b < 150), sky).is_near(15.0, 0.5)
  expect color_at(tab, camera, places[position_of(8)].center).b > 150
}

test "on a phone's sharp screen, the stones and the water are still to one scale" {
  set_time_limit(120s)
  (tab, puzzle) = (open_game(), first_puzzle())
  tab.resize(390, 800, pixel_ratio: 3.0)
  wait(500ms)
  layout = Layout(puzzle.pile, true)
  camera = Camera.showing(layout.frame, Screen { width: 390.0, height: 800.0 })
  around_jug = Frame { left: -145.0, right: 145.0, bottom: 0.0, top: 170.0 }
  expect painted_water(tab, camera, around_jug).is_near(70.0, 2.0)

  tab.tap(pebble(1))
  wait(300ms)
  (stone, place) = (puzzle.pile[position_of(1)], layout.places[position_of(1)])
  for corner in stone.outline_at(place).chunks(10).map(corners => corners[0]) {
    outward = (corner - place.center) / (corner - place.center).length()
    expect is_white(color_at(tab, camera, corner + outward * 1.5))
    expect not is_white(color_at(tab, camera, corner - outward * 1.5))
  }
}

// A pebble's narrowest width is about four fifths of that of a circle with its area.
test "on any screen, each picked pebble shows all round its tick" {
  set_time_limit(120s)
  (width, height) =
    each((1280.0, 800.0), (390.0, 800.0), (320.0, 568.0), (568.0, 320.0), (667.0, 320.0))
  (screen, pile) = (Screen { width, height }, first_puzzle().pile)
  camera = Camera.showing(Layout(pile, screen.is_tall()).frame, screen)
  tab = open_jug(1, :dawn, screen: screen)
  for number in 1..=pile.size { tab.press_in(pebble(number), "space") }
  ticks = tab.bounding_boxes(css(".tick"))
  expect ticks.size == pile.size
  for i, tick in ticks {
    across = 2.0 * (F64(pile[i].volume) * 256.0 / pi).sqrt() * camera.scale
    expect max(tick.width, tick.height) < 0.75 * across
    expect tick.width < tab.bounding_box(pebble(i + 1)).width
  }
}

// Pebbles 9 and 10 don't fit. They're slate, and the only other slate in this pick is under water.
fn open_overfilled(screen: Screen) -> (BrowserTab, Drop) {
  open_with_drop(20270108, :sunset, [1, 2, 4, 5, 6, 7, 8, 9, 10], screen: screen)
}

fn is_dry_slate(color: TestColor) -> Bool { (color.r, color.g, color.b) == (0x78, 0x80, 0x8e) }

test "each pebble that didn't fit is in view, painted to its outline, and has its number" {
  set_time_limit(120s)
  screen = each(desktop, Screen { width: 390.0, height: 800.0 })
  (tab, tried) = open_overfilled(screen)
  left_out = tried.left_out
  layout = Layout(Puzzle(20270108, :sunset).pile, screen.is_tall()).explaining(left_out)
  camera = Camera.showing(layout.frame, screen)
  expect layout.places.size == 2
  for i, place in layout.places {
    expect 56.0 < camera.to_screen(place.center).y < screen.height - screen.bar_height()
    expect sample(tab, camera, around(place.center, reach: left_out[i].radius)).any(is_dry_slate)
    expect has_writing(tab, camera, place.center)
    for angle in [1.5, 4.5] {
      edge = left_out[i].farthest(place, angle)
      expect is_white(color_at(tab, camera, edge + Point.toward(angle) * 1.5))
      expect not is_white(color_at(tab, camera, edge - Point.toward(angle) * 1.5))
    }
  }
}

test "the cylinder shows stone above the brim as stone, on the water that spilled" {
  set_time_limit(120s)
  (tab, tried) = open_overfilled(desktop)
  expect in_cylinder_of(tab, tried, [107.0, 111.0, 197.0, 201.0, 203.0])
    == ["stone", "water", "water", "stone", "air"]
}

test "the cylinder shows stone that sat too high as stone, and just the shortfall as missing" {
  set_time_limit(120s)
  (tab, tried) = open_with_drop(20270119, :sunset, [1, 2, 5, 7, 8, 9, 13])
  expect in_cylinder_of(tab, tried, [107.0, 109.0, 183.0, 185.0, 188.0, 192.0, 194.5, 198.0])
    == ["stone", "water", "water", "stone", "stone", "missing", "missing", "air"]
}

test "too much stone that spills nothing leaves no puddle, and no water above the brim" {
  set_time_limit(120s)
  (tab, tried) = open_with_drop(20270111, :noon, [1, 2, 4, 5, 6, 9, 10])
  ground = Frame { left: -40.0, right: 280.0, bottom: -50.0, top: -6.0 }
  expect painted_water(tab, explaining_camera(), ground) == 0.0
  expect in_cylinder_of(tab, tried, [209.0, 211.6, 213.0]) == ["water", "stone", "air"]
}

// This looks where "brim 199" is. At its usual size, that would darken about 70 of the points.
test "on a phone that's on its side, the picture's writing is enlarged" {
  set_time_limit(120s)
  screen = Screen { width: 568.0, height: 320.0 }
  (tab, tried) = open_overfilled(screen)
  layout = Layout(Puzzle(20270108, :sunset).pile, false).explaining(tried.left_out)
  side = 420.0 + 199.0 * 256.0 / tried.jug.height / 2.0
  writing = Frame {
    left: side + 14.0,
    right: side + 180.0,
    bottom: tried.jug.height + 8.0,
    top: tried.jug.height + 42.0,
  }

  dark = sample(tab, Camera.showing(layout.frame, screen), writing).count(color => color.r < 140)
  expect dark > 120
}

fn luminance(color: TestColor) -> F64 {
  [r, g, b] = [color.r, color.g, color.b].map(
    part => ((F64(part) / 255.0 + 0.055) / 1.055).pow(2.4)
  ) else panic("three parts")
  0.2126 * r + 0.7152 * g + 0.0722 * b
}

// This is WCAG's ratio, which is 1 for two colors that are equally light, whatever their hues.
fn contrast(one: TestColor, other: TestColor) -> F64 {
  (first, second) = (luminance(one) + 0.05, luminance(other) + 0.05)
  max(first, second) / min(first, second)
}

test "at every hour, the band between beak and brim stands out from the sky and from the glass" {
  set_time_limit(120s)
  hour = Hour.all[each(0..Hour.all.size)]
  (tab, puzzle) = (open_jug(20270108, hour), Puzzle(20270108, hour))
  camera = Camera.showing(Layout(puzzle.pile, false).frame, desktop)
  (beak, brim) = (puzzle.jug.level_of(puzzle.marks.beak), puzzle.jug.height)
  band = color_at(tab, camera, Point(38.0, mix(beak, brim, 0.5)))
  expect not is_water(band)
  for place in [
    Point(38.0, brim + 6.0),
    Point(150.0, mix(beak, brim, 0.5)),
    Point(38.0, beak - 6.0),
  ] {
    expect contrast(band, color_at(tab, camera, place)) > 1.7
  }
}

test "the tallest cylinder of a flight is painted with sky above it" {
  set_time_limit(120s)
  tab = open_flying("/?flight=915", earlier: [(915, "w".repeat(10))])
  drop_whole_pile(tab)
  posed = route.puzzle_at(915, 11)
  tried = posed.drop(choice_of(first_pebbles(posed.pile.size)))
  frame = Layout(posed.pile, false).explaining(tried.left_out).frame
  camera = Camera.showing(frame, desktop, peak: cylinder.peak(tried))

  // The spilled water ends at 358, and 4 of stone lie on it.
  colors = [356.0, 360.0, 364.0].map(volume => {
    color_at(tab, camera, Point(490.0, volume / 227.0 * posed.jug.height))
  })

  expect is_water(colors[0]) and colors[1].r > colors[1].b and colors[2].b > 200
  expect not is_water(colors[2])
}
