type Side = Int where 320 <= it <= 4000
type Font = Int where 9 <= it <= 72

test "on any screen that's wider than it's tall, the bar takes a third of the height at most" (
  one: Side,
  other: Side,
  font: Font,
) {
  screen = Screen { width: F64(max(one, other) + 1), height: F64(min(one, other)), font: F64(font) }
  expect screen.bar_height() <= screen.height / 3.0
}

test "the frame is in view, clear of the header and the bar, and as large as fits" {
  (width, height, header) =
    each((1280.0, 800.0, 56.0), (390.0, 800.0, 56.0), (844.0, 390.0, 42.0), (2560.0, 1080.0, 56.0))
  screen = Screen { width, height }
  camera = Camera.showing(Frame { left: -250.0, right: 700.0, bottom: -50.0, top: 500.0 }, screen)
  (first, last) = (camera.to_screen(Point(-250.0, 500.0)), camera.to_screen(Point(700.0, -50.0)))
  expect first.x > -0.01 and last.x < width + 0.01
  expect first.y > header - 0.01 and last.y < height - screen.bar_height() + 0.01
  expect first.x < 0.01 or first.y < header + 0.01
}

test "the frame and its peak are in view with any font, on any screen" (
  width: Side,
  height: Side,
  font: Font,
) {
  screen = Screen { width: F64(width), height: F64(height), font: F64(font) }
  frame = Frame { left: -250.0, right: 700.0, bottom: -50.0, top: 500.0 }
  camera = Camera.showing(frame, screen, peak: 650.0)
  (first, last) = (camera.to_screen(Point(-250.0, 500.0)), camera.to_screen(Point(700.0, -50.0)))
  expect first.x > -0.01 and last.x < screen.width + 0.01
  expect first.y > screen.header_height() - 0.01 and camera.to_screen(Point(0.0, 650.0)).y > -0.01
  expect last.y < screen.height - screen.bar_height() + 0.01
}

const style: [u8] = embed "../../style.css"

test "style.css goes by the same sizes as the camera" {
  css = style.utf8_lossy()
  expect css.split_text("(height < ").list()[1..].all(rest => rest.starts_with("{low_height}px)"))
  expect css.contains("(height < {low_height}px) and (orientation: landscape)")
  expect css.contains("(width < {narrow_width}px) and (orientation: portrait)")
  expect css.contains("header button \{ height: {low_header_height}px }")
  expect css.contains("100dvh / {fewest_fonts_high},")
}
