// The canvas, which fills the window, and the buttons that lie over its stones.
import browser
import icons { Icon }

import ./game
import ./paint/cylinder
import ./picture
import ./rules/geometry { Point }
import ./rules/stone { Stone }
import ./scene/camera { Camera, Screen, usual_font }
import ./scene/layout { Layout }
import ./words

pub var screen = measure_screen()

live layout = Layout(game.puzzle.pile, @screen.is_tall())
live explanation = @layout.explaining(game.attempt?.drop.left_out else [])
live room_made = game.attempt?.room_made(game.seconds) else 0.0
live peak = if game.attempt is some(shown) { cylinder.peak(shown.drop) * @room_made } else { 0.0 }
live frame = @layout.frame.toward(@explanation.frame, @room_made)
live camera = Camera.showing(@frame, @screen, peak: @peak)

fn measure_screen() -> Screen {
  (width, height) = Window.size()
  Screen { width: F64(width), height: F64(height), font: measure_font() else usual_font }
}

fn measure_font() -> F64? {
  size = window.get_computed_style(document.document_element).get_property_value("font-size")
  (try size.strip_suffix("px")).to_float()
}

task follow_window {
  loop {
    await Window.wait_for(["resize"])
    @screen = measure_screen()
  }
}

fn animate(canvas: HTMLCanvasElement) {
  pen = canvas.get_context("2d") else return
  loop {
    now = await Window.next_frame()
    clock = if game.is_motion_reduced() { 0.0 } else { now / 1000.0 }
    sharpness = min(window.device_pixel_ratio, 2.0)
    fit(canvas, sharpness)

    (origin, scale) = (@camera.origin * sharpness, @camera.scale * sharpness)
    pen.set_transform(scale, 0, 0, -scale, origin.x, origin.y)
    picture.paint(pen, @layout, @explanation, @camera.view(@screen), @camera.lettering(), clock)
  }
}

// Setting a canvas's size makes a new bitmap, so that's only done when it has changed.
fn fit(canvas: HTMLCanvasElement, sharpness: F64) {
  width = (@screen.width * sharpness).to_int_clamped(1, 16384)
  height = (@screen.height * sharpness).to_int_clamped(1, 16384)
  if canvas.width != width { canvas.width = width }
  if canvas.height != height { canvas.height = height }
}

pub view Stage() {
  <canvas
    role="img"
    aria-label={words.scene(game.puzzle)}
    on.mount={await animate(element)}
  ></canvas>
  if game.phase == :choosing {
    <div id="pile" tabindex="-1" class="pile" role="group" aria-label="Pebbles">
      for position, stone in game.puzzle.pile key position {
        <StoneButton position={position} stone={stone}/>
      }
    </div>
  }
}

// A clear button lies over each painted stone, for the pointer, the keyboard and screen readers.
view StoneButton(position: Int, stone: Stone) {
  live center = @camera.to_screen(@layout.places.get(position)?.center else Point {})

  <button
    class="plain"
    aria-label={words.stone_label(position, stone)}
    aria-pressed={game.choice.has(position)}
    style.left="{@center.x}px"
    style.top="{@center.y}px"
    style.width="{(2.0 * stone.radius + 6.0) * @camera.scale}px"
    on.click={game.toggle(position)}
  >
    if game.choice.has(position) { <span class="tick"><Icon name={icons.check}/></span> }
  </button>
}
