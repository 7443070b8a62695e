import ./geometry { area, part_below }
import ./samples { blown }

test "the outline below a level encloses that level's volume" (style: Style, seed: u16, units: u8) {
  jug = blown(style, seed)
  volume = min(Int(units), jug.capacity)
  expect area(part_below(jug.outline(), jug.level_of(volume))).is_near(F64(volume) * 256.0, 0.1)
  expect area(jug.outline()).is_near(F64(jug.capacity) * 256.0, 1e-6)
}

test "every jug is much wider in one place than in another" (style: Style, seed: u16) {
  outline = blown(style, seed).outline()
  expect outline.any(wide => outline.any(narrow => wide.x > 1.4 * narrow.x.abs()))
}
