import ../playing { screen_sizes }
import ../rules/drink { drink_from }
import ../rules/geometry { area }
import ../rules/puzzle { Hour, Puzzle }
import ../rules/route
import ../rules/samples {
  any_flight_puzzle, any_puzzle, choice_of, dropped, enough, first_puzzle, pick_over,
}
import ../scene/camera { Camera, Screen }

fn words_of(labels: [Label]) -> Text { labels.map(label => label.text).join(", ") }

fn words_after_dropping(numbers: [Int]) -> Text {
  words_of(labels_of(dropped(1, :dawn, numbers), Drink {}, 1.0))
}

expect words_after_dropping([1, 2]) == "brim 213, beak 191, 41 stone, 70 water, 80 short"
expect words_after_dropping(enough) == "brim 213, beak 191, 132 stone, 70 water"
expect words_after_dropping(enough + [8]) == "brim 213, beak 191, 147 stone, 66 water, 4 spilled"

test "stone that sat too high is among the cylinder's figures" {
  expect words_of(labels_of(dropped(20270119, :sunset, [1, 2, 5, 7, 8, 9, 13]), Drink {}, 1.0))
    == "brim 204, beak 196, 108 stone, 76 water, 7 too high, 5 short"
  expect words_of(
    labels_of(dropped(20270108, :sunset, [1, 2, 4, 5, 6, 7, 8, 9, 10]), Drink {}, 1.0)
  ) == "brim 199, beak 191, 109 stone, 90 water, 1 spilled, 2 too high"
}

fn words_after_drinking(seed: Int, hour: Hour, numbers: [Int]) -> Text {
  tried = dropped(seed, hour, numbers)
  words_of(labels_of(tried, drink_from(tried) else panic("it's a win"), 1.0))
}

test "after a drink, the figures give the water that's left and the water that was drunk" {
  expect words_after_drinking(1, :dawn, enough)
    == "brim 213, beak 191, 132 stone, 59 water, 11 drunk"
  expect words_after_drinking(1, :dawn, [2, 3, 4, 6, 9, 10, 11, 13])
    == "brim 213, beak 191, 121 stone, 70 water"
  expect words_after_drinking(20270108, :dawn, [1, 2, 3, 4, 5, 6, 7, 8])
    == "brim 210, beak 188, 125 stone, 63 water, 10 left dry, 12 drunk"
}

// A win is explained with its drink, and a shown answer without.
fn drinks_for(tried: Drop) -> List<Drink> {
  if drink_from(tried) is some(drink) { [Drink {}, drink] } else { [Drink {}] }
}

// The figure in the label that has this word, as a player would read it. None is the same as 0.
fn figure(labels: [Label], word: Str) -> Int {
  labels
    .filter(label => label.text.contains(word))
    .sum(label => label.text.words().list().sum(part => part.to_int() else 0))
}

test "the picture's figures add up to the verdict's number" (seed: u16, hour: Hour) {
  set_time_limit(120s)
  posed = Puzzle(seed, hour)
  for excess in [-8, 0, hour.slack, 60] {
    tried = posed.drop(pick_over(posed, excess, seed))
    on_ground = stone_labels(
      tried,
      Layout(posed.pile, false).explaining(tried.left_out).places,
    )[tried.stones.size..]
    for drunk in drinks_for(tried) {
      labels = labels_of(tried, drunk, 1.0)
      filled = ["stone", "water", "spilled", "too high", "left dry", "drunk"].sum(
        word => figure(labels, word)
      ) + figure(on_ground, "")
      (beak, brim) = (figure(labels, "beak"), figure(labels, "brim"))
      expect figure(labels, "short") == max(0, beak - filled)
      match tried.outcome.verdict {
        :short(units) => expect filled == beak - units
        :over(units) => expect filled == brim + units
        :just_enough | :jammed => expect beak <= filled <= brim
      }
    }
  }
}

test "each stone is labeled with the volume that it covers" {
  tried = dropped(1, :dawn, [13, 1, 8])
  labels = stone_labels(tried, [])
  expect words_of(labels) == "21, 15, 5"
  for i, pose in tried.film.resting() {
    expect "{(area(tried.stones[i].outline_at(pose)) / 256.0).to_fixed(0)}" == labels[i].text
    expect labels[i].place == pose.center
  }
}

test "stones that were left out are labeled where they lie, and said not to have fitted" {
  tried = dropped(1, :dawn, [1, 2, 3, 4, 5, 6, 7, 8, 9, 10, 11])
  layout = Layout(first_puzzle().pile, false).explaining(tried.left_out)
  labels = stone_labels(tried, layout.places)
  expect words_of(labels) == "21, 20, 20, 19, 19, 19, 18, 15, 14, 12, 12"
  expect labels[9..].map(label => label.place) == layout.places.map(pose => pose.center)
  expect words_of(captions(tried, layout)) == "The same jug, straightened, Didn’t fit"
  expect words_of(captions(dropped(1, :dawn, [1]), layout.explaining([])))
    == "The same jug, straightened"
}

test "each slice is labeled with what it alone holds, level with its middle" {
  // This cone is 320 high and holds 320, so a unit is 1 deep in its cylinder, which is 256 across.
  cone = Jug(List.filled_by(81, row => 63.9999 + 1.6 * F64(row)))
  labels = slice_labels(cone, 420.0, 1.0)
  expect words_of(labels) == "18, 20, 24, 28, 30, 34, 36, 40, 44, 46"
  expect labels.map(label => label.place.y)
    == [9.0, 28.0, 50.0, 76.0, 105.0, 137.0, 172.0, 210.0, 252.0, 297.0]
  expect labels.all(label => label.place.x == 420.0 - 128.0 - 19.0)
}

// Half the width and height of a label's writing, going by the shapes of bold Helvetica.
fn reach_of(label: Label, lettering: F64) -> Point {
  var width = 0.0
  for letter in label.text.chars {
    width += if letter is ' ' | 'i' | 'l' | 't' { 0.3 } else { 0.6 }
  }

  Point(width, 0.72) * (label.size * lettering / 2.0)
}

test "on any screen, every number is large enough to read, in view and clear of the others" (
  seed: u16,
  hour: Hour,
) {
  set_time_limit(120s)
  expect_readable(seed, hour)
}

test "the numbers can be read in jugs with the thinnest slices or the narrowest cylinders" {
  (seed, hour) = each((109, Hour.dawn), (1326, Hour.dawn), (1287, Hour.morning))
  expect_readable(seed, hour)
}

fn expect_readable(seed: Int, hour: Hour) {
  posed = Puzzle(seed, hour)
  expect_readable_after(posed, posed.drop(pick_over(posed, seed % 120 - 30, seed)))
}

test "the numbers can be read after any pick in a flight" (seed: u16) {
  set_time_limit(240s)
  posed = any_flight_puzzle(seed)
  expect_readable_after(posed, posed.drop(pick_over(posed, seed % 190 - 30, seed)))
}

test "the numbers can be read when a whole pile goes into the fullest jugs of a flight" {
  posed = route.puzzle_at(each(85, 496, 683, 915, 1113), 11)
  expect_readable_after(posed, posed.drop(pick_over(posed, 205, 0)))
}

test "the numbers can be read after wins that leave stone both dry and too high" {
  set_time_limit(120s)
  (seed, hour, numbers) = each(
    (8, Hour.afternoon, [1, 2, 3, 4, 5, 8, 11, 12][..]),
    (31, Hour.sunset, [1, 2, 3, 6, 8, 9][..]),
    (50, Hour.dawn, [1, 2, 6, 7, 8, 9, 10, 12][..]),
  )

  posed = Puzzle(seed, hour)
  tried = posed.drop(choice_of(numbers))
  labels = labels_of(tried, drinks_for(tried)[1], 1.0)
  expect ["left dry", "too high", "drunk"].all(word => figure(labels, word) > 0)
  expect_readable_after(posed, tried)
}

test "the numbers can be read after any win" (seed: u16, hour: Hour, is_flight: Bool) {
  set_time_limit(120s)
  posed = any_puzzle(seed, hour, is_flight)
  for choice in [posed.answer, pick_over(posed, 0, seed)] {
    expect_readable_after(posed, posed.drop(choice))
  }
}

fn expect_readable_after(posed: Puzzle, tried: Drop) {
  for drunk in drinks_for(tried) { expect_readable_with(posed, tried, drunk) }
}

fn expect_readable_with(posed: Puzzle, tried: Drop, drunk: Drink) {
  screens = screen_sizes.flat_map(((width, height)) => {
    [16.0, 24.0].map(font => Screen { width: F64(width), height: F64(height), font })
  })

  for screen in screens {
    layout = Layout(posed.pile, screen.is_tall()).explaining(tried.left_out)
    camera = Camera.showing(layout.frame, screen, peak: peak(tried))
    (lettering, distance) = (camera.lettering(), layout.cylinder_distance)
    figures = stone_labels(tried, layout.places)
      + labels_of(tried, drunk, lettering)
        .map(label => Label { ..label, place: label.place + Point(distance, 0.0) })
    expect figures.all(label => label.size * lettering * camera.scale >= 10.0)

    labels = figures + slice_labels(tried.jug, distance, lettering) + captions(tried, layout)
    for i, label in labels {
      reach = reach_of(label, lettering)
      corner = camera.to_screen(label.place + Point(reach.x, -reach.y))
      expect label.size * lettering * camera.scale >= 8.0
      expect corner.x < screen.width and corner.y < screen.height - screen.bar_height()

      // The header's three buttons are in the top right corner.
      top = camera.to_screen(label.place + reach).y
      expect top > 0.0 and (top > 52.0 or corner.x < screen.width - 150.0)
      for other in labels[..i] {
        (apart, least) = (other.place - label.place, reach + reach_of(other, lettering))
        expect apart.x.abs() > least.x or apart.y.abs() > least.y
      }
    }
  }
}
