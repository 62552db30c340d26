// How the mouse, the fingers and the keys lead the dragon. Only the one that drew a breath can puff
// it.
import shading { Vec2, vec2 }
import ./fitting
import ./session

// Something that can hold a breath. Each finger is a pointer of its own.
pub type Hand = space_bar | pointer(id: Int)

// Whatever drew the breath that's being held, or the last one.
var holder = Hand.space_bar

fn is_holding() -> Bool { session.game.reins.held is not none }

pub fn point(event: PointerEvent) {
  is_stray = is_holding() and @holder is :pointer(id) and id != event.id
  if session.mode == :playing and not is_stray {
    session.point(fitting.place_of(event, session.game.chart))
  }
}

// If the dragon is playing by itself, this only takes over from it.
pub fn draw_breath(hand: Hand) {
  match session.mode {
    :welcome => session.resume()
    :watching => session.set_mode(:playing)
    :playing => if not is_holding() {
      @holder = hand
      session.draw_breath()
    }
  }
}

pub fn release(hand: Hand) {
  if session.mode == :playing and hand == @holder { session.release() }
}

pub fn lead_by_key(event: KeyEvent) {
  match event.key {
    "ArrowLeft" => nudge(vec2(-1, 0))
    "ArrowRight" => nudge(vec2(1, 0))
    "ArrowUp" => nudge(vec2(0, -1))
    "ArrowDown" => nudge(vec2(0, 1))
    " " => if not event.repeat { draw_breath(:space_bar) }
    "Escape" => session.cancel()
    else => return
  }

  event.prevent_default()
}

fn nudge(way: Vec2) {
  if session.mode == :playing { session.nudge(way) }
}
