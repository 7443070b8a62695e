// What has to hold for anything that a player might pick from a real pile.
import ./drop { Drop }
import ./geometry { Point, area, part_below }
import ./puzzle { Hour, Puzzle }
import ./samples { choice_of, dropped, pick_over }
import ./scorecard { Scorecard }
import ./stone { Stone }
import ./tumble { Film, Toss }

test "a pick is scored as the step to the nearest right total" (seed: u16, hour: Hour) {
  set_time_limit(120s)
  posed = Puzzle(seed, hour)
  for excess in [-20, -8, 0, hour.slack, 40] {
    choice = pick_over(posed, excess, seed)
    var filled = posed.marks.water, card = Scorecard()
    for position in choice { filled += posed.pile[position].volume }
    card.record(hour, :dropped(posed.drop(choice).outcome.verdict))
    step = filled - filled.clamp(posed.marks.beak, posed.marks.brim)
    if step == 0 {
      expect card.at(hour).prize() == 3
    } else {
      expect card.at(hour).misses == [step] and card.at(hour).ending == :open
    }
  }
}

fn stone_below(tried: Drop, level: F64) -> F64 {
  var covered = 0.0
  for i, pose in tried.film.resting() {
    covered += area(part_below(tried.stones[i].outline_at(pose), level))
  }

  covered / 256.0
}

// The sum is in whole units, so it may differ from the picture by half of one.
test "wet stone lifts the water, and dry stone above the beak doesn't" (seed: u16, hour: Hour) {
  set_time_limit(120s)
  posed = Puzzle(seed, hour)
  for excess in [-20, -8, 0, 4, 8, 20] {
    tried = posed.drop(pick_over(posed, excess, seed))
    (level, beak) = (tried.final_water().level, posed.jug.level_of(posed.marks.beak))
    expect F64(tried.lift()) > stone_below(tried, level) - 0.501
    if tried.outcome.spilled == 0 {
      expect F64(tried.lift()) < stone_below(tried, max(level, beak)) + 0.501
    }
  }
}

test "a drop that lacks less than half a unit of water wins, and lifts it to the beak" {
  posed = Puzzle(20270283, :sunset)
  tried = posed.drop(choice_of([2, 3, 4, 6, 7, 8, 10]))
  beak = posed.jug.level_of(184)
  expect tried.outcome.verdict == :just_enough and 80 + tried.lift() == 184
  expect 0.0 < 184.0 - 80.0 - stone_below(tried, beak) < 0.5
  expect (beak - tried.final_water().level).is_near(7.4, 1.0)
}

test "spilled water stays out of the jug, and is what the verdict says" (seed: u16, hour: Hour) {
  set_time_limit(120s)
  posed = Puzzle(seed, hour)
  for excess in [hour.slack, 40] {
    tried = posed.drop(pick_over(posed, excess, seed))
    var puddle = 0.0, seconds = 0.0
    while seconds < tried.film.seconds() + 0.1 {
      spilled = tried.water_at(seconds).spilled
      expect spilled > puddle - 1e-9
      puddle = spilled
      seconds += 0.04
    }

    expect puddle.is_near(F64(tried.outcome.spilled), 0.501)
  }
}

fn highest_in(fall: Film, stones: [Stone]) -> F64 {
  var highest = 0.0
  for poses in fall.frames {
    for i, pose in poses { highest = max(highest, pose.center.y + stones[i].radius) }
  }

  highest
}

test "a stone is left out only if it doesn't fit on those before it" (seed: u16, hour: Hour) {
  set_time_limit(120s)
  posed = Puzzle(seed, hour)
  choice = pick_over(posed, 60, seed)
  tried = posed.drop(choice)
  var inside = 0
  for position, stone in posed.pile {
    if not choice.has(position) { continue }
    if tried.stones.get(inside) == stone {
      inside += 1
    } else {
      stones = tried.stones[..inside] + [stone]
      tosses = tried.turns.filter_map(turn => turn.toss)[..inside] + [Toss.when_clear]
      fall = tumble.film(posed.jug, posed.marks.water, stones, tosses)
      expect fall.resting().any(pose => pose.center.y > posed.jug.height)
        or highest_in(fall, stones) > posed.jug.height + 125.0
    }
  }

  expect inside == tried.stones.size
}

// Whether a ring around the stone could be lowered straight down until it's all below the brim.
fn is_mouth_clear_for(stone: Stone, tried: Drop) -> Bool {
  var corners = tried.jug.outline()
  for i, pose in tried.film.resting() { corners.extend(tried.stones[i].outline_at(pose)) }
  sunk = tried.jug.height - stone.radius
  List.filled_by(101, i => 2.0 * F64(i) - 100.0).any(x => {
    x.abs() < tried.jug.mouth_radius()
      and corners.all(corner => (corner - Point(x, max(sunk, corner.y))).length() > stone.radius)
  })
}

// Each of these stones had its turn after the last that went in, so it met the heap that's shown.
fn expect_no_room_left(tried: Drop) {
  for turn in reverse tried.turns {
    if turn.goes_in() { break }
    expect not is_mouth_clear_for(turn.stone, tried)
  }
}

test "no stone is left out of a mouth that's clear for it" (seed: u16, hour: Hour) {
  set_time_limit(240s)
  posed = Puzzle(seed, hour)
  for excess in [30, 205] {
    expect_no_room_left(posed.drop(pick_over(posed, excess, seed)))
  }
}

test "a stone whose first trial goes badly still goes in, if the mouth is clear for it" {
  (seed, hour, numbers) = each(
    (20270119, Hour.sunset, [2, 3, 4, 6, 7, 8, 10, 13][..]),  // It's due as the mouth is blocked.
    (20270248, Hour.dawn, [1, 2, 3, 4, 5, 6, 7, 8, 9, 10][..]),  // It wedges others in the neck.
    (20270147, Hour.noon, [1, 2, 3, 4, 5, 6, 7, 8, 9][..]),  // It lands on the wrong side.
  )

  tried = dropped(seed, hour, numbers)
  expect_no_room_left(tried)
  expect tried.left_out.is_empty()
}
