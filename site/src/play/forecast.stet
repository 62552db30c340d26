// What a puff would come to if it were made now. It's found by playing a copy of the lake forward,
// so it's exact unless another puff gets in the way.
import ../rules/geometry { Line }
import ../rules/lake { Lake }
import ../rules/needle { Needle }
import ../rules/pane { Pane }
import ./game { Game }
import ./puff { Aim, Seed }

// This is long enough for a needle to cross any lake, and then for any geyser to fall asleep.
const settling_seconds = 30.0

// `lake` is the lake once everything has stopped growing.
pub data Forecast {
  lines: List<Line>,
  lake: Lake,
  panes_before: Int,
  made_at: F32,
  was_timeless: Bool,
}

// The puff is made after `delay` ticks.
pub fn Forecast.new(game: Game, aim: Aim, delay: Size = 0) -> Forecast {
  seeds = game.seeds_for(aim).map(seed => Seed { ..seed, lands_at: seed.lands_at + delay })
  var lake = copy game.lake, falling = game.falling + seeds
  _ = puff.let_fall(edit lake, edit falling, puff.ticks_in(settling_seconds))
  Forecast {
    lines: seeds.map(seed => seed.line),
    lake,
    panes_before: game.lake.panes.size,
    made_at: game.time(),
    was_timeless: is_timeless(game),
  }
}

// The needles that the puff would add to the game's.
pub fn Forecast.needles(self, game: Game) -> List<Needle> {
  known = min(game.lake.ice.needles.size, @lake.ice.needles.size)
  @lake.ice.needles[known..].filter(needle => @lines.has(needle.line))
}

// The panes that are still to freeze.
pub fn Forecast.panes(self, game: Game) -> List<Pane> {
  @lake.panes[@panes_before..].filter(pane => not game.lake.panes[@panes_before..].has(pane))
}

// Whether a puff would come to the same whenever it was made.
pub fn is_timeless(game: Game) -> Bool {
  game.is_still() and game.lake.ice.geysers.all(geyser => geyser.is_capped())
}

const seconds_between: F32 = 0.045

// Keeps a forecast up to date with the game's aim, without making one on every frame.
pub fn refresh(edit forecast: Forecast?, game: Game) {
  aim = game.aim() else {
    forecast = none
    return
  }

  if forecast is some(last) {
    is_unchanged = last.was_timeless
      and is_timeless(game)
      and last.lines == game.seeds_for(aim).map(seed => seed.line)
    if is_unchanged or game.time() - last.made_at < seconds_between { return }
  }

  forecast = Forecast(game, aim)
}
