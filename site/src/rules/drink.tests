import ./geometry { area, part_below }
import ./puzzle { Hour, Puzzle }
import ./samples { dropped, pick_over }

fn drink_after(seed: Int, hour: Hour, numbers: [Int]) -> Drink? {
  drink_from(dropped(seed, hour, numbers))
}

test "the crow drinks the water above its beak's mark, which may be none" {
  expect drink_after(1, :dawn, [2, 3, 4, 5, 9, 10, 11, 12, 13]) == Drink { water: 11 }
  expect drink_after(1, :dawn, [2, 3, 4, 6, 9, 10, 11, 13]) == Drink { water: 0 }
}

test "there is no drink after a shortfall, a spill or a jam" {
  expect drink_after(1, :dawn, [1]) is none
  expect drink_after(1, :dawn, [2, 3, 4, 5, 8, 9, 10, 11, 12, 13]) is none
  expect drink_after(20270109, :afternoon, [1, 3, 4, 6, 7, 8]) is none
}

test "stone that stands above the beak, or didn't fit, isn't drunk" {
  // These totals are 22 and 14 past the beak.
  expect drink_after(20270108, :dawn, [1, 2, 3, 4, 5, 6, 7, 8])
    == Drink { water: 12, uncovered: 10 }
  expect drink_after(86, :noon, [1, 2, 3, 5, 6, 7, 9, 11]) == Drink { water: 2, uncovered: 5 }
}

// This goes by the shapes that are drawn, and not by the heap's measure.
fn water_below(tried: Drop, level: F64) -> F64 {
  var covered = area(part_below(tried.jug.outline(), level))
  for i, pose in tried.film.resting() {
    covered -= area(part_below(tried.stones[i].outline_at(pose), level))
  }

  covered / 256.0
}

test "the drink is the water that shows above the line, to the nearest unit" (
  seed: u16,
  hour: Hour,
) {
  set_time_limit(120s)
  posed = Puzzle(seed, hour)
  for choice in [posed.answer] + [0, 4, 8].map(excess => pick_over(posed, excess, seed)) {
    tried = posed.drop(choice)
    drink = drink_from(tried) else continue
    (level, line) = (tried.final_water().level, posed.jug.level_of(posed.marks.beak))
    expect (water_below(tried, level) - water_below(tried, line)).is_near(F64(drink.water), 0.501)
    expect drink.water < posed.marks.water
  }
}
