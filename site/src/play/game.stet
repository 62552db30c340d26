// One night's play.
import ../rules/lake { Lake }
import ./chart { Chart, grains_per_foot }
import ./nights
import ./puff { Aim, Seed }
import ./reins { Reins }

// `froze_at` has the time at which each of the lake's panes froze.
pub type Game {
  pub readonly number: nights.Number,
  pub readonly chart: Chart,
  pub readonly lake: Lake,
  pub readonly falling: List<Seed> = [],
  pub readonly froze_at: List<F32>,
  pub readonly puff_count: Int = 0,
  pub reins: Reins = Reins {},
  seconds: F64 = 0.0,
}

const long_ago: F32 = -100

pub fn Game.new(number: nights.Number, is_upright: Bool = false) -> Game {
  chart = Chart(number, is_upright)
  Game { number, lake: chart.lake, froze_at: chart.lake.panes.map(_ => long_ago), chart }
}

// How many seconds of play have passed.
pub fn Game.time(self) -> F32 { F32(@seconds) }

pub fn Game.breath_feet(self) -> Int { @lake.ice.breath / grains_per_foot }

pub fn Game.aim(self) -> Aim? {
  if @breath_feet() > 0 { @reins.aim(0) } else { none }
}

// The seeds that a puff would drop if it were made now.
pub fn Game.seeds_for(self, aim: Aim) -> List<Seed> {
  aim.seeds(@number * 100 + @puff_count, @lake.ice.now)
}

// Puffs, if a breath is being held.
pub fn Game.release(edit self) {
  if @reins.held is not none and @aim() is some(aim) {
    @falling.append(@seeds_for(aim))
    @puff_count += 1
  }

  @reins.let_go()
}

pub fn Game.step(edit self, seconds: F32) {
  @seconds += seconds
  @reins.step(seconds)
  @grow_ice()
}

// The lake's clock catches up with the total time, so that short frames lose nothing to rounding.
fn Game.grow_ice(edit self) {
  _ = puff.let_fall(edit @lake, edit @falling, puff.ticks_in(@seconds) - @lake.ice.now)
  for _ in @froze_at.size..@lake.panes.size { @froze_at.push(@time()) }
}
