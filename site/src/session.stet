// The game that's being played, and how the page's events and frames drive it.
import browser
import graphics
import shading { vec2 }
import ./play/forecast { Forecast }
import ./play/game { Game }
import ./scene/lens
import ./scene/scene { Scene }

// A hidden tab gets no frames, so a longer gap than this is cut short.
const longest_frame_ms = 100.0

var game = Game(1)
var foreseen: Forecast? = none

pub fn point(event: PointerEvent) {
  size = vec2(F32(max(event.width, 1.0)), F32(max(event.height, 1.0)))
  camera = lens.camera_for(@game.chart.half_size, size.x / size.y)
  @game.reins.point(camera.top_left + vec2(F32(event.x), F32(event.y)) / size * camera.size)
}

pub fn press() { @game.reins.press() }

pub fn release() { @game.release() }

// Lets a held breath go without a puff.
pub fn cancel() { @game.reins.let_go() }

// Steps and draws the game on every frame. The game outlasts this, and so a lost GPU.
pub fn run(canvas: HTMLCanvasElement) {
  var scene = Scene()
  var last_frame = await Window.next_frame()
  loop {
    now = await Window.next_frame()
    @game.step(F32(min(now - last_frame, longest_frame_ms) / 1000.0))
    last_frame = now
    forecast.refresh(edit @foreseen, @game)
    graphics.resize_to_display(canvas)
    scene.draw(canvas, @game, @foreseen)
  }
}
