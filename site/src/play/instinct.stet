// How the dragon plays when it's left to itself. It imagines a few puffs near the end of the floor,
// and makes the one that gains the most ground for its breath. Among geysers it imagines each at
// a different time in their round, and holds its breath until that time comes.
import random
import shading { Vec2, direction }
import ../rules/floor { Floor }
import ../rules/geyser { round_ticks }
import ../rules/lake { Lake }
import ./chart { Chart, grains_per_foot }
import ./edge { Edge }
import ./forecast { Forecast, is_timeless }
import ./game { Game }
import ./place
import ./puff { Aim, fewest_seeds, most_seeds }
import ./reins { Reins }

const ideas_per_puff = 12
const seconds_to_get_there: F32 = 0.7

// A chance that hasn't come after a whole round must have fallen between two frames.
const seconds_of_patience: F32 = 9

// `goal` is the first kit that the floor doesn't reach, or else the far ledge, and `edge` is the
// point of the floor that's nearest to it.
data Frontier { goal: Vec2, edge: Vec2, goals_left: Int, pane_count: Int }

// This is none once the floor is finished.
fn frontier_of(lake: Lake, chart: Chart) -> Frontier? {
  var floor = Floor()
  _ = floor.update(lake.panes)
  reached = floor.first_steps(chart.pane_at(chart.start)).keys()
  kits = chart.kits.sorted_by(at => place.inches_between(at, chart.start))
  goals = (kits + [chart.home]).filter(at => not reached.has(chart.pane_at(at)))
  goal = try goals.first()
  sides = reached.flat_map(pane => lake.panes[pane].pool.sides())
  edge =
    try sides.map(side => Edge.of(side).nearest(goal)).min_by(at => place.inches_between(at, goal))
  Frontier { goal, edge, goals_left: goals.size, pane_count: reached.size }
}

// Any new pane counts for a little, which leads the floor round a spring that's in its way.
fn Frontier.gain_to(self, later: Frontier?) -> Int {
  after = later else return 1000
  if after.goals_left < @goals_left { return 250 }
  place.inches_between(@edge, @goal)
    - place.inches_between(after.edge, @goal)
    + (after.pane_count - @pane_count) * 4
}

data Idea { aim: Aim, worth: Int }

pub type Instinct { rng: random.Rng, ideas: List<Idea> = [], flown: F32 = 0 }

pub fn Instinct.new(seed: Int) -> Instinct { Instinct { rng: random.new(seed) } }

// It has one idea on each frame, so that thinking doesn't hold up the picture.
pub fn Instinct.steer(edit self, edit game: Game, seconds: F32) {
  // Its puffs cost the night its stars, and its thinking, flying and drawing breath don't.
  claim game.was_helped
    == (old game.was_helped
      or (game.puff_count != old game.puff_count and game.outcome == :playing))

  if not game.is_still() { return }
  if @ideas.size == ideas_per_puff and @ideas.max_by(idea => idea.worth) is some(best) {
    @carry_out(best, edit game, seconds)
  } else if game.breath_feet() > 0 and frontier_of(game.lake, game.chart) is some(frontier) {
    @ideas.push(@imagine(frontier, game))
  } else {
    game.reins = Reins {}
  }
}

fn Instinct.imagine(edit self, frontier: Frontier, game: Game) -> Idea {
  bearing = place.angle_of(frontier.goal - frontier.edge)
  aim = Aim {
    at: frontier.edge + direction(bearing + F32(@rng.normal()) * 0.8) * F32(@rng.between(20, 120)),
    angle: bearing + F32(@rng.normal()) * 0.5,
    seed_count: @rng.between(fewest_seeds, most_seeds),
  }

  delay = if is_timeless(game) { 0 } else { @rng.below(round_ticks) }
  Idea { aim, worth: frontier.worth_of(aim, game, delay) }
}

fn Frontier.worth_of(self, aim: Aim, game: Game, delay: Size) -> Int {
  after = Forecast(game, aim, delay: delay).lake
  feet = (game.lake.ice.breath - after.ice.breath) / grains_per_foot
  @gain_to(frontier_of(after, game.chart)) * 1000 / (feet + 60)
}

// Whether the puff would be as good now as it was imagined to be.
fn Idea.is_ripe(self, game: Game) -> Bool {
  is_timeless(game)
    or (frontier_of(game.lake, game.chart) is some(frontier)
      and frontier.worth_of(@aim, game, 0) >= @worth)
}

fn Instinct.carry_out(edit self, idea: Idea, edit game: Game, seconds: F32) {
  aim = idea.aim
  @flown += seconds
  game.reins = Reins { ..game.reins, target: aim.at, angle: aim.angle }
  if @flown < seconds_to_get_there { return }
  game.reins.draw_breath()
  drawn = game.aim() else return
  if drawn.seed_count < aim.seed_count { return }
  if idea.is_ripe(game) {
    game.blow(aim, puffer: :dragon)
  } else if @flown < seconds_of_patience {
    // The breath gets no deeper while it waits.
    game.reins.step(-seconds)
    return
  }

  game.reins.let_go()
  (@ideas, @flown) = ([], 0)
}
