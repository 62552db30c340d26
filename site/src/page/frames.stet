// Steps and draws the game on every frame, at the speed that the player has chosen.
import browser
import graphics
import ../scene/scene { Scene }
import ./fitting
import ./session

// A hidden tab gets no frames, so a longer gap than this is cut short.
const longest_frame_ms = 100.0

pub table Speed | factor: F32 | label: Str {
  normal        | 1           | "1×"
  fast          | 2           | "2×"
  slow          | 0.5         | "½×"
}

pub var speed = Speed.normal

pub fn change_speed() { @speed = Speed.all[(Int(@speed) + 1) % Speed.all.size] }

// The game outlasts this, and so outlasts a lost GPU.
pub fn run(canvas: HTMLCanvasElement) {
  var scene = Scene()
  var last_frame = await Window.next_frame()
  loop {
    now = await Window.next_frame()
    session.step(F32((now - last_frame).clamp(0.0, longest_frame_ms) / 1000.0) * @speed.factor)
    last_frame = now
    graphics.resize_to_display(canvas)
    box = canvas.get_bounding_client_rect()
    camera = fitting.camera_for(session.game.chart, box.width, box.height)
    scene.draw(canvas, camera, session.game, session.foreseen)
  }
}
