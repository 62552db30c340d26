// The game that's being played, and how the page's events and frames drive it.
import browser
import graphics
import page
import shading { Camera2d, Vec2, vec2 }
import ../play/chart { grains_per_foot }
import ../play/forecast { Forecast }
import ../play/game { Game }
import ../play/instinct { Instinct }
import ../play/nights
import ../scene/lens { Viewport }
import ../scene/scene { Scene }
import ./chimes
import ./progress

// A hidden tab gets no frames, so a longer gap than this is cut short.
const longest_frame_ms = 100.0

// The dragon plays by itself behind the welcome, and whenever it's asked to.
pub type Mode = welcome | playing | watching

pub table Speed | factor: F32 | label: Str {
  normal        | 1           | "1×"
  fast          | 2           | "2×"
  slow          | 0.5         | "½×"
}

pub var mode = Mode.welcome
pub var speed = Speed.normal

var game = welcome_game()
var foreseen: Forecast? = none
var mind = fresh_mind()

// The serial of the latest happening whose sound has been played.
var last_heard = 0

pub live number = @game.number
pub live night = nights.night(@number)
pub live outcome = @game.outcome
pub live stars = @game.stars()
pub live breath_feet = @game.breath_feet()
pub live can_take_back = @mode == :playing and @game.can_take_back()
pub live feet_after_puff = (@foreseen?.lake.ice.breath else @game.lake.ice.breath) / grains_per_foot

// ## Choosing what to play

fn new_game(chosen: nights.Number) -> Game {
  Game(chosen, is_upright: window.inner_height > window.inner_width)
}

fn fresh_mind() -> Instinct { Instinct(Random.below(1_000_000)) }

// The page opens on a night that's already under way.
fn welcome_game() -> Game {
  var shown = new_game(5), player = Instinct(4)
  while shown.puff_count < 4 and shown.time() < 60 {
    player.steer(edit shown, 0.1)
    shown.step(0.1)
  }

  // The dragon shows best over open water.
  shown.reins.point(shown.chart.half_size * vec2(0.2, -0.75))
  for _ in 0..14 { shown.step(0.1) }
  shown
}

pub fn start(chosen: nights.Number) {
  open_night(chosen, :playing)
  chimes.wake()
  Window.focus("lake")
}

pub fn resume() { start(progress.first_unfinished()) }

fn open_night(chosen: nights.Number, new_mode: Mode) {
  @game = new_game(chosen)
  @foreseen = none
  @last_heard = 0
  set_mode(new_mode)
}

pub fn set_mode(new_mode: Mode) {
  @mode = new_mode
  @mind = fresh_mind()
  cancel()
}

pub fn change_speed() { @speed = Speed.all[(Int(@speed) + 1) % Speed.all.size] }

task save_stars {
  run while @stars is some(earned)

  progress.record(@number, earned)
}

task watch_next_night {
  run while @mode != :playing and @outcome != :playing

  await sleep(17s)
  open_night(@number + 1, @mode)
}

// ## Fitting the lake to the window

fn size_of(width: F64, height: F64) -> Vec2 { vec2(F32(max(width, 1.0)), F32(max(height, 1.0))) }

// The controls are measured, since their size depends on the device and its fonts.
fn camera_for(size: Vec2) -> Camera2d {
  top = page.rect("nav").map(box => F32(box.y + box.height)) else 0
  foot = page.rect(".hints").map(box => size.y - F32(box.y)) else 0
  lens.camera_for(@game.chart, Viewport { size, top, foot })
}

// ## Leading the dragon

// Something that can hold a breath. Each finger is a pointer of its own.
pub type Hand = space_bar | pointer(id: Int)

// Whatever drew the breath that's being held, or the last one.
var holder = Hand.space_bar

pub fn point(event: PointerEvent) {
  is_stray = @game.reins.held is not none and @holder is :pointer(id) and id != event.id
  if @mode == :playing and not is_stray { @game.reins.point(place_of(event)) }
}

fn place_of(event: PointerEvent) -> Vec2 {
  size = size_of(event.width, event.height)
  camera = camera_for(size)
  camera.top_left + vec2(F32(event.x), F32(event.y)) / size * camera.size
}

pub fn nudge(way: Vec2) {
  if @mode == :playing { @game.nudge(way) }
}

// If the dragon is playing by itself, this only takes over from it.
pub fn draw_breath(hand: Hand) {
  match @mode {
    :welcome => resume()
    :watching => set_mode(:playing)
    :playing => if @game.reins.held is none {
      @holder = hand
      @game.draw_breath()
    }
  }
}

pub fn release(hand: Hand) {
  if @mode == :playing and hand == @holder { @game.release() }
}

// Lets a held breath go without a puff.
pub fn cancel() { @game.reins.let_go() }

pub fn take_back() {
  if not @can_take_back { return }
  @game.take_back()
  @foreseen = none
  forecast.refresh(edit @foreseen, @game)
}

// ## Frames

fn step(seconds: F32) {
  if @mode != :playing { @mind.steer(edit @game, seconds) }
  @game.step(seconds)
  for recent in @game.happenings {
    if recent.serial <= @last_heard { continue }
    chimes.play(recent)
    @last_heard = recent.serial
  }

  if @mode == :playing or @game.reins.held is not none {
    forecast.refresh(edit @foreseen, @game)
  } else {
    @foreseen = none
  }
}

// Steps and draws the game on every frame. The game outlasts this, and so outlasts a lost GPU.
pub fn run(canvas: HTMLCanvasElement) {
  var scene = Scene()
  var last_frame = await Window.next_frame()
  loop {
    now = await Window.next_frame()
    step(F32((now - last_frame).clamp(0.0, longest_frame_ms) / 1000.0) * @speed.factor)
    last_frame = now
    graphics.resize_to_display(canvas)
    box = canvas.get_bounding_client_rect()
    scene.draw(canvas, camera_for(size_of(box.width, box.height)), @game, @foreseen)
  }
}
