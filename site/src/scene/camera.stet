// Fits a part of the world to the window.
import ../rules/geometry { Point, mix }

// style.css has these three sizes too, and camera.tests checks that it agrees. A window that's less
// high than `low_height` is a sideways phone's, and an upright one that's less wide than
// `narrow_width` is an upright phone's.
const low_height = 500
const narrow_width = 640
const low_header_height = 42

// The header and the bar grow with the font only while the window is this many fonts high. At the
// usual font that's 560 pixels, of which the two take just under a third, and the picture needs the
// rest. style.css limits its `--unit` by the same number, which camera.tests checks too.
const fewest_fonts_high = 35

pub const usual_font = 16.0

// This is just under the shape of the smallest sideways phone, 568 by 320, which needs the height.
// In a narrower window, the cylinder would rise under the header's buttons and not beside them.
const wide_aspect = 1.75

// The size of the window and of the browser's font, in CSS pixels.
pub data Screen { width: F64, height: F64, font: F64 = usual_font }

pub fn Screen.is_tall(self) -> Bool { @width < @height * 0.9 }

fn Screen.is_low(self) -> Bool { @height < F64(low_height) }

fn Screen.growth(self) -> F64 {
  max(1.0, min(@font / usual_font, @height / (F64(fewest_fonts_high) * usual_font)))
}

// The header lies over the top of the canvas, and the bar over its bottom.
fn Screen.header_height(self) -> F64 {
  if @is_low() { F64(low_header_height) } else { 56.0 * @growth() }
}

// On an upright phone the buttons go below the words. style.css is given this as `--bar-height`.
pub fn Screen.bar_height(self) -> F64 {
  if @width < F64(narrow_width) and @width <= @height { return 176.0 * @growth() }
  if @is_low() { 88.0 } else { 124.0 * @growth() }
}

// A rectangle of the world that has to be in view.
pub data Frame { left: F64, right: F64, bottom: F64, top: F64 }

pub fn Frame.toward(self, other: Frame, share: F64) -> Frame {
  Frame {
    left: mix(@left, other.left, share),
    right: mix(@right, other.right, share),
    bottom: mix(@bottom, other.bottom, share),
    top: mix(@top, other.top, share),
  }
}

// `origin` is where the middle of the jug's floor is on the screen. There is one scale for
// everything, so two stones of the same volume cover the same area wherever they are.
pub data Camera { origin: Point, scale: F64 }

// `peak` is a height that has to be in view too. Where there's room between the header's title and
// its buttons it may rise there, since a sideways phone's numbers can't be made any smaller.
pub fn Camera.showing(frame: Frame, screen: Screen, peak: F64 = 0.0) -> Camera {
  ceiling = if screen.width < wide_aspect * screen.height { screen.header_height() } else { 0.0 }
  room = max(1.0, screen.height - screen.header_height() - screen.bar_height())
  (width, height) = (frame.right - frame.left, frame.top - frame.bottom)
  under_peak = (room + screen.header_height() - ceiling) / max(height, peak - frame.bottom)
  scale = min(max(1.0, screen.width) / width, min(room / height, under_peak))

  // Most of any spare height goes to the sky.
  top = screen.header_height() + (room - height * scale) * 0.75
  middle = mix(frame.left, frame.right, 0.5)
  floor = max(top + frame.top * scale, ceiling + peak * scale)
  Camera { origin: Point(screen.width / 2.0 - middle * scale, floor), scale }
}

// How much larger than usual the picture's writing has to be, so that it can be read on a phone.
// Beyond 1.7, the slices' numbers would run into each other.
pub fn Camera.lettering(self) -> F64 { (0.55 / @scale).clamp(1.0, 1.7) }

pub fn Camera.to_screen(self, point: Point) -> Point { @origin + Point(point.x, -point.y) * @scale }

// All of the world that the window shows.
pub fn Camera.view(self, screen: Screen) -> Frame {
  Frame {
    left: -@origin.x / @scale,
    right: (screen.width - @origin.x) / @scale,
    bottom: (@origin.y - screen.height) / @scale,
    top: @origin.y / @scale,
  }
}
