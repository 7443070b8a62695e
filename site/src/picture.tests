import test_tabs { TestColor, wait }

import ./playing {
  color_at, explaining_camera, first_camera, first_puzzle, is_water, open_game, open_still,
}
import ./rules/geometry { Point }
import ./scene/camera { Camera }

with test_tabs

test "the water is painted up to the level that its volume fills" {
  (tab, camera, puzzle) = (open_game(), first_camera(), first_puzzle())
  level = puzzle.jug.level_of(puzzle.marks.water)
  expect is_water(color_at(tab, camera, Point(0.0, level - 3.0)))
  expect not is_water(color_at(tab, camera, Point(0.0, level + 3.0)))
}

test "the crow's beak reaches just to the mark that the water is judged by" {
  (tab, camera, puzzle) = (open_game(), first_camera(), first_puzzle())
  tip = Point(53.0 - puzzle.jug.mouth_radius(), puzzle.jug.level_of(puzzle.marks.beak))
  expect color_at(tab, camera, tip + Point(1.0, 5.0)).r < 90
  expect color_at(tab, camera, tip + Point(1.0, -3.0)).r > 200
}

test "dropped stones raise the painted water by their volume" {
  (tab, camera, jug) = (open_game(), first_camera(), first_puzzle().jug)
  playing.pick(tab, [1, 8, 13])
  playing.drop_and_skip(tab)
  level = jug.level_of(70 + 21 + 15 + 5)
  expect is_water(color_at(tab, camera, Point(60.0, level - 4.0)))
  expect not is_water(color_at(tab, camera, Point(60.0, level + 3.0)))
}

test "there is a puddle only after a spill" {
  (tab, camera, jug) = (open_game(), first_camera(), first_puzzle().jug)
  spills = each(false, true)
  playing.pick(tab, playing.enough)
  if spills { playing.pick(tab, [8]) }
  playing.drop_and_skip(tab)
  expect is_water(color_at(tab, camera, Point(jug.radius_at(0.0) - 20.0, -14.0))) == spills
}

// What the cylinder shows at each of these volumes.
fn in_cylinder(tab: test_tabs.BrowserTab, volumes: [F64]) -> List<Text> {
  (puzzle, camera) = (first_puzzle(), explaining_camera())
  volumes.map(volume => {
    color = color_at(tab, camera, Point(480.0, puzzle.jug.height * volume / 213.0))
    match (color.r, color.g) {
      (0xa3, 0x91) => "stone"
      (0xf7, 0xc3) => "missing"
      else => if is_water(color) { "water" } else { "air" }
    }
  })
}

test "the cylinder stacks the stone, the water and what is missing, all to scale" {
  tab = open_game()
  playing.pick(tab, [1, 2])
  playing.drop_and_skip(tab)
  wait(4s)
  expect in_cylinder(tab, [40.0, 42.0, 110.0, 112.0, 189.0, 193.0])
    == ["stone", "water", "water", "missing", "missing", "air"]
}

test "the cylinder shows spilled water above its brim" {
  tab = open_game()
  tab.set_reduced_motion(true)
  playing.pick(tab, playing.enough + [8])
  playing.press(tab, "Drop 10 pebbles")
  expect in_cylinder(tab, [146.0, 148.0, 216.0, 218.0]) == ["stone", "water", "water", "air"]
}

// Whether a level line through this place crosses dark writing, which no rock's color is.
fn has_writing(tab: test_tabs.BrowserTab, place: Point) -> Bool {
  camera = explaining_camera()
  List.filled_by(21, i => place + Point(F64(i) - 10.0, 0.0)).any(point => {
    color = color_at(tab, camera, point)
    color.r < 125 and color.b < 100 and color.r - color.b < 30
  })
}

// No test can read a canvas's words. The claims in paint/cylinder.stet say which they are.
test "a number is written on each dropped stone, and beside each slice" {
  set_time_limit(120s)
  (tab, puzzle) = (open_still(1, :dawn), first_puzzle())
  playing.pick(tab, [1, 8, 13])
  playing.press(tab, "Drop 3 pebbles")
  rests = puzzle.drop(Set.of([0, 7, 12])).film.resting()
  expect rests.all(rest => has_writing(tab, rest.center))
  expect not has_writing(tab, rests[0].center + Point(0.0, 16.0))

  var below = 0.0
  for volume in [33.0, 34.0, 29.0, 25.0, 19.0, 16.0, 14.0, 14.0, 14.0, 15.0] {
    expect has_writing(tab, Point(324.0, (below + volume / 2.0) * puzzle.jug.height / 213.0))
    below += volume
  }

  expect not has_writing(tab, Point(324.0, 33.0 * puzzle.jug.height / 213.0))
}

fn is_white(color: TestColor) -> Bool { color.b > 240 }

// A chosen stone has a white ring right against it, which shows where its paint ends.
test "each stone is painted just to its outline, under its own button" {
  set_time_limit(120s)
  (tab, camera, puzzle) = (open_game(), first_camera(), first_puzzle())
  for i, place in Layout(puzzle.pile, false).places {
    tab.click(playing.pebble(i + 1))
    wait(300ms)
    box = tab.bounding_box(playing.pebble(i + 1))
    middle = Point(box.x + box.width / 2.0, box.y + box.height / 2.0)
    expect (middle - camera.to_screen(place.center)).length() < 1.0

    for corner in puzzle.pile[i].outline_at(place).chunks(10).map(corners => corners[0]) {
      outward = (corner - place.center) / (corner - place.center).length()
      expect is_white(color_at(tab, camera, corner + outward * 1.5))
      expect not is_white(color_at(tab, camera, corner - outward * 1.5))
    }
  }
}

test "a stone is the same size under water as it was in the pile" {
  (tab, camera, puzzle) = (open_game(), first_camera(), first_puzzle())
  playing.pick(tab, [13])
  playing.drop_and_skip(tab)
  rest = puzzle.drop(Set.of([12])).film.resting()[0]
  for angle in [0.0, 1.5, 3.0] {
    edge = puzzle.pile[12].farthest(rest, angle)
    expect is_water(color_at(tab, camera, edge + Point.toward(angle) * 2.0))
    expect not is_water(color_at(tab, camera, edge - Point.toward(angle) * 2.0))
  }
}
