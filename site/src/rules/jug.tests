// A triangle that stands on its point. It's 64 high and 128 across, so it holds 16 units.
fn funnel() -> Jug { Jug(List.filled_by(17, i => 4.0 * F64(i))) }

test "half the height of a funnel holds a quarter of its volume" {
  expect funnel().capacity == 16
  expect funnel().volume_below(32.0) == 4.0
  expect funnel().level_of(4).is_near(32.0, 0.001)
  expect funnel().level_of(9).is_near(48.0, 0.001)
}

test "nothing is held below the floor or above the brim" {
  expect funnel().volume_below(-5.0) == 0.0
  expect funnel().volume_below(900.0) == 16.0
  expect funnel().level_of(99) == 64.0
}
