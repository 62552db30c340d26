// The game that's being played, and how the page's events and frames drive it.
import browser
import graphics
import shading { vec2 }
import ../play/chart { grains_per_foot }
import ../play/forecast { Forecast }
import ../play/game { Game }
import ../play/nights
import ../scene/lens
import ../scene/scene { Scene }
import ./progress

// A hidden tab gets no frames, so a longer gap than this is cut short.
const longest_frame_ms = 100.0

var game = new_game(progress.first_unfinished())
var foreseen: Forecast? = none

pub live number = @game.number
pub live night = nights.night(@number)
pub live outcome = @game.outcome
pub live breath_feet = @game.breath_feet()
pub live feet_after_puff = (@foreseen?.lake.ice.breath else @game.lake.ice.breath) / grains_per_foot

pub fn start(chosen: nights.Number) {
  @game = new_game(chosen)
  @foreseen = none
}

fn new_game(chosen: nights.Number) -> Game {
  Game(chosen, is_upright: window.inner_height > window.inner_width)
}

pub fn point(event: PointerEvent) {
  size = vec2(F32(max(event.width, 1.0)), F32(max(event.height, 1.0)))
  camera = lens.camera_for(@game.chart.half_size, size.x / size.y)
  @game.reins.point(camera.top_left + vec2(F32(event.x), F32(event.y)) / size * camera.size)
}

pub fn press() { @game.reins.press() }

pub fn release() { @game.release() }

// Lets a held breath go without a puff.
pub fn cancel() { @game.reins.let_go() }

fn step(seconds: F32) {
  @game.step(seconds)
  forecast.refresh(edit @foreseen, @game)
}

task save_stars {
  run while @outcome is :home(stars, _)

  progress.record(@number, stars)
}

// Steps and draws the game on every frame. The game outlasts this, and so a lost GPU.
pub fn run(canvas: HTMLCanvasElement) {
  var scene = Scene()
  var last_frame = await Window.next_frame()
  loop {
    now = await Window.next_frame()
    step(F32(min(now - last_frame, longest_frame_ms) / 1000.0))
    last_frame = now
    graphics.resize_to_display(canvas)
    scene.draw(canvas, @game, @foreseen)
  }
}
