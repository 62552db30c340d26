// The night that's being played, and who is playing it. Only this file can change its game.
import browser
import shading { Vec2, vec2 }
import ../play/chart { grains_per_foot }
import ../play/forecast { Forecast }
import ../play/game { Game }
import ../play/instinct { Instinct }
import ../play/nights
import ./chimes
import ./progress

// The dragon plays by itself behind the welcome, and whenever it's asked to.
pub type Mode = welcome | playing | watching

pub var mode = Mode.welcome
pub var game = welcome_game()
pub var foreseen: Forecast? = none

var mind = fresh_mind()

// The serial of the latest happening whose sound has been played.
var last_heard = 0

pub live number = @game.number
pub live night = nights.night(@number)
pub live outcome = @game.outcome
pub live breath_feet = @game.breath_feet()
pub live can_take_back = @mode == :playing and @game.can_take_back()
pub live feet_after_puff = (@foreseen?.lake.ice.breath else @game.lake.ice.breath) / grains_per_foot

// ## Choosing what to play

fn new_game(chosen: nights.Number) -> Game {
  Game(chosen, is_upright: window.inner_height > window.inner_width)
}

fn fresh_mind() -> Instinct { Instinct(Random.below(1_000_000)) }

// The page opens on a night that's already under way.
fn welcome_game() -> Game {
  var shown = new_game(5), player = Instinct(4)
  while shown.puff_count < 4 and shown.time() < 60 {
    player.steer(edit shown, 0.1)
    shown.step(0.1)
  }

  // The dragon shows best over open water.
  shown.reins.point(shown.chart.half_size * vec2(0.2, -0.75))
  for _ in 0..14 { shown.step(0.1) }
  shown
}

pub fn start(chosen: nights.Number) {
  open_night(chosen, :playing)
  chimes.wake()
  Window.focus("lake")
}

pub fn resume() { start(progress.first_unfinished()) }

fn open_night(chosen: nights.Number, new_mode: Mode) {
  @game = new_game(chosen)
  @foreseen = none
  @last_heard = 0
  set_mode(new_mode)
}

pub fn set_mode(new_mode: Mode) {
  @mode = new_mode
  @mind = fresh_mind()
  cancel()
}

task save_stars {
  run while @outcome is :home(some(stars), _)

  progress.record(@number, stars)
}

task watch_next_night {
  run while @mode != :playing and @outcome != :playing

  await sleep(17s)
  open_night(@number + 1, @mode)
}

// ## Changing the game

pub fn point(at: Vec2) { @game.reins.point(at) }

pub fn nudge(way: Vec2) { @game.nudge(way) }

pub fn draw_breath() { @game.draw_breath() }

pub fn release() { @game.release() }

// Lets a held breath go without a puff.
pub fn cancel() { @game.reins.let_go() }

pub fn take_back() {
  if not @can_take_back { return }
  @game.take_back()
  @foreseen = none
  forecast.refresh(edit @foreseen, @game)
}

pub fn step(seconds: F32) {
  if @mode != :playing { @mind.steer(edit @game, seconds) }
  @game.step(seconds)
  for recent in @game.journal.happenings {
    if recent.serial <= @last_heard { continue }
    chimes.play(recent)
    @last_heard = recent.serial
  }

  if @mode == :playing or @game.reins.held is not none {
    forecast.refresh(edit @foreseen, @game)
  } else {
    @foreseen = none
  }
}
