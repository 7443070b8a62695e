// The canvas, which fills the window.
import browser

import ./picture
import ./scene/camera { Camera, Frame, Screen }

pub var screen = measure_screen()

pub live camera =
  Camera.showing(Frame { left: -260.0, right: 260.0, bottom: -60.0, top: 520.0 }, @screen)

fn measure_screen() -> Screen {
  (width, height) = Window.size()
  Screen { width: F64(width), height: F64(height) }
}

task follow_window {
  loop {
    await Window.wait_for(["resize"])
    @screen = measure_screen()
  }
}

fn animate(canvas: HTMLCanvasElement) {
  pen = canvas.get_context("2d") else return
  loop {
    clock = await Window.next_frame() / 1000.0
    sharpness = min(window.device_pixel_ratio, 2.0)
    fit(canvas, sharpness)

    (origin, scale) = (@camera.origin * sharpness, @camera.scale * sharpness)
    pen.set_transform(scale, 0, 0, -scale, origin.x, origin.y)
    picture.paint(pen, @camera.view(@screen), clock)
  }
}

// Setting a canvas's size makes a new bitmap, so that's only done when it has changed.
fn fit(canvas: HTMLCanvasElement, sharpness: F64) {
  width = (@screen.width * sharpness).to_int_clamped(1, 16384)
  height = (@screen.height * sharpness).to_int_clamped(1, 16384)
  if canvas.width != width { canvas.width = width }
  if canvas.height != height { canvas.height = height }
}

pub view Stage() {
  <canvas role="img" aria-label="A glass jug" on.mount={await animate(element)}></canvas>
}
