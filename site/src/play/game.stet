// One night's play.
import shading { Vec2, sin, vec2 }
import ../rules/ice { cost_of, loses_only, others_cost_no_less }
import ../rules/lake { Lake }
import ../rules/needle { ticks_per_second }
import ./chart { Chart, grains_per_foot }
import ./dragon { Dragon }
import ./finale
import ./fox { Fox }
import ./happening { Journal, Progress }
import ./nights
import ./puff { Aim, Seed }
import ./reins { Reins }
import ./scores

// `stars` is none if the dragon helped, and `feet` is the breath that was left when the fox got
// home.
pub type Outcome = playing | home(stars: Int?, feet: Int) | stranded

// A puff is the dragon's own if it makes it while it's playing by itself.
pub type Puffer = player | dragon

// A puff was let go at this tick of the lake's clock, when this many grains had been spent.
data LastPuff { let_go_at: Int, spent: Int }

// A puff that's taken back leaves `puff_count`, and then there's no `last_puff` until the next.
// `was_helped` is whether the dragon has made a puff of its own before the night ended.
pub type Game {
  pub readonly number: nights.Number,
  pub readonly chart: Chart,
  pub readonly lake: Lake,
  pub readonly dragon: Dragon,
  pub readonly fox: Fox,
  pub readonly falling: List<Seed> = [],
  pub readonly puff_count: Int = 0,
  pub readonly outcome: Outcome = :playing,
  pub readonly was_helped: Bool = false,
  pub readonly home_at: F32? = none,
  pub readonly journal: Journal,
  pub reins: Reins = Reins {},
  seconds: F64 = 0.0,
  last_puff: LastPuff? = none,
}
  // The fox's trail is over this lake's own panes, and none of it is ever forgotten.
  claim @fox.trail.lies_on(@lake.panes)
  claim every method {
    (old @fox.trail.footholds).is_prefix_of(@fox.trail.footholds)
  }
  // So nothing that the game does can move her across water, or by a corner.
  claim every method { @fox.is_a_step_from(old @fox, @lake.panes) }
  // A night has one lake from start to end.
  claim every method { @lake.keeps_all_but_needles_of(old @lake) }
  claim every method except [take_back] { @lake.carries_on_from(old @lake) }
  // The dragon gets no more breath until the fox is home.
  claim @fox.errand == :home or @lake.ice.full_breath == @chart.lake.ice.full_breath
  // No needle or seed passes for one of a puff that's still to come.
  claim every needle in @lake.ice.needles {
    needle.taken_back_at is not none or is_among(needle.puff, @puff_count)
  }
  claim every seed in @falling { is_among(seed.puff, @puff_count) }
  // Whatever had been spent before the latest puff stays spent.
  claim if @last_puff is some(last) {
    last.spent + cost_of(@puff_count, @lake.ice.needles) <= @lake.ice.spent()
  }
  // Only a new puff opens a new chance to take one back.
  claim every method except [blow, release, take_back] {
    @last_puff == old @last_puff and @puff_count == old @puff_count
  }
  // A night that's won has stars just when the dragon hasn't helped.
  claim if @outcome is :home(stars, _) { (stars is none) == @was_helped }
  // Only a puff can cost the night its stars, and taking it back doesn't return them.
  claim every method except [blow] { @was_helped == old @was_helped }
  // Nothing that's done after a night has ended changes what it earned.
  claim every method {
    old @outcome == :playing or (@outcome == old @outcome and @was_helped == old @was_helped)
  }
  // No seed is lost on its way down, unless it's taken back.
  claim every method except [take_back] {
    every seed in old @falling { seed.lands_at <= @lake.ice.now or @falling.has(seed) }
  }

spec fn is_among(puff: Int?, count: Int) -> Bool { not (puff is some(number) and number > count) }

const ticks_to_take_back = 2 * ticks_per_second

// The fox won't trust a new pane until it has frozen right across.
const seconds_to_set: F32 = 1.1

pub fn Game.new(number: nights.Number, is_upright: Bool = false) -> Game {
  claim not result.was_helped

  chart = Chart(number, is_upright)
  Game {
    number,
    lake: chart.lake,
    dragon: Dragon(chart.half_size * vec2(-0.2, -0.45)),
    fox: Fox(chart),
    journal: Journal(chart.lake),
    chart,
  }
}

// How many seconds of play have passed.
pub fn Game.time(self) -> F32 { F32(@seconds) }

pub fn Game.breath_feet(self) -> Int { @lake.ice.breath / grains_per_foot }

// The share of the night's breath that's left, from 0 to 1.
pub fn Game.breath_share(self) -> F32 {
  F32(@breath_feet()) / F32(@lake.ice.full_breath / grains_per_foot)
}

// Whether the ice will stay as it is until the next puff.
pub fn Game.is_still(self) -> Bool {
  @falling.is_empty() and not @lake.ice.is_growing() and @lake.freezes_at is none
}

// ## Puffing

pub fn Game.aim(self) -> Aim? {
  if @outcome == :playing and @breath_feet() > 0 { @reins.aim(@dragon.heading) } else { none }
}

// The seeds that a puff would drop if it were made now.
pub fn Game.seeds_for(self, aim: Aim) -> List<Seed> {
  aim.seeds(@puff_count + 1, @number * 100 + @puff_count, @lake.ice.now)
}

// An arrow key moves the target, or turns the puff if a breath is being held.
pub fn Game.nudge(edit self, way: Vec2) {
  if @reins.held is none {
    moved = (@reins.target else @fox.body.at) + way * 20
    @reins.point(moved.min(@chart.half_size).max(-@chart.half_size))
  } else {
    @reins.angle = (@reins.angle else @dragon.heading) + (way.x + way.y) * 0.15
  }
}

// Begins to draw a breath. If none has been aimed yet, it's aimed where the arrow keys start from.
pub fn Game.draw_breath(edit self) {
  if @reins.target is none { @reins.point(@fox.body.at) }
  @reins.draw_breath()
}

// Puffs, if a breath is being held.
pub fn Game.release(edit self) {
  if @reins.held is not none and @aim() is some(aim) { @blow(aim) }
  @reins.let_go()
}

pub fn Game.blow(edit self, aim: Aim, puffer: Puffer = :player) {
  claim @was_helped == (old @was_helped or (puffer == :dragon and @outcome == :playing))
  claim @last_puff == LastPuff { let_go_at: @lake.ice.now, spent: @lake.ice.spent() }
  claim @puff_count == old @puff_count + 1 and identical(@lake, old @lake)

  // The latest puff's seeds are just the new ones, and it hasn't cost anything yet.
  claim (old @falling).is_prefix_of(@falling)
    and every k, seed in @falling { (seed.puff == @puff_count) == (k >= old @falling.size) }

  claim cost_of(@puff_count, @lake.ice.needles) == 0

  @falling.append(@seeds_for(aim))
  @puff_count += 1
  if puffer == :dragon and @outcome == :playing { @was_helped = true }
  @last_puff = LastPuff { let_go_at: @lake.ice.now, spent: @lake.ice.spent() }
  @journal.note_puff(@dragon.mouth(), aim.at)
}

// ## Taking back

// A pane is for good, and so are its walls, so it's too late once one rests on the puff.
spec fn Game.offers_take_back(self) -> Bool {
  last = @last_puff else return false
  is_in_time = @lake.ice.now < last.let_go_at + 2 * ticks_per_second
  is_in_time and @outcome == :playing and not @lake.has_a_wall_from(@puff_count)
}

pub fn Game.can_take_back(self) -> Bool {
  claim result == @offers_take_back()

  @outcome == :playing
    and @last_puff is some(last)
    and @lake.ice.now - last.let_go_at < ticks_to_take_back
    and not @lake.rests_on(@puff_count)
}

// Takes back the latest puff, if that can be done.
pub fn Game.take_back(edit self) {
  spec latest = old @puff_count
  claim if not (old self).offers_take_back() { identical(self, old self) }
  claim if (old self).offers_take_back() {
    @lake.ice.breath == old @lake.ice.breath + cost_of(latest, old @lake.ice.needles)
      and loses_only(latest, old @lake.ice.needles, @lake.ice.needles, @lake.ice.now)
      and @falling == (old @falling).filter(seed => seed.puff != latest)
      and @puff_count == latest - 1
  }

  // It never leaves more breath than there was when the puff was let go.
  claim if old @last_puff is some(last) { @lake.ice.spent() >= last.spent }
  claim if (old self).offers_take_back() { @last_puff is none }

  // Nothing is wound back.
  claim @lake.ice.now == old @lake.ice.now and identical(@seconds, old @seconds)
  claim identical(@fox, old @fox) and identical(@reins, old @reins)

  if not @can_take_back() { return }
  (number, earlier) = (@puff_count, copy @lake.ice)
  @journal.note_taking_back(number, @dragon.mouth(), @lake.ice, @falling)
  @lake.take_back(number)
  @falling.retain(seed => seed.puff != number)
  @puff_count -= 1
  @last_puff = none
  @journal.note_lake(earlier, @lake)
}

// ## Passing time

pub fn Game.step(edit self, seconds: F32) {
  claim @lake.ice.now == puff.ticks_in(old @seconds + F64(seconds))

  @seconds += seconds
  @journal.turn_to(@time())
  @reins.step(seconds)
  @fly_dragon(seconds)
  @grow_ice()
  @walk_fox(seconds)
  if @outcome == :playing { @outcome = @judge() }
  if @fox.errand == :home and @home_at is none { @begin_finale() }
}

fn Game.fly_dragon(edit self, seconds: F32) {
  reins = if @home_at is not none and @falling.first() is some(next) {
    Reins { target: finale.flight_path(@chart, next, @time()) }
  } else {
    @reins
  }

  @dragon.step(reins, @figure_of_eight(), seconds)
}

fn Game.figure_of_eight(self) -> Vec2 {
  @chart.half_size * vec2(sin(@time() * 0.25 + 0.3), sin(@time() * 0.5 - 1)) * 0.85
}

// The lake's clock catches up with the total time, so that short frames lose nothing to rounding.
fn Game.grow_ice(edit self) {
  claim @lake.ice.now == puff.ticks_in(old @seconds)
  claim every seed in @falling { seed.lands_at > @lake.ice.now }

  earlier = copy @lake.ice
  duds = puff.let_fall(edit @lake, edit @falling, puff.ticks_in(@seconds) - @lake.ice.now)
  proof others_cost_no_less(earlier, @lake.ice, @puff_count)
  @journal.note_duds(duds)
  @journal.note_lake(earlier, @lake)
}

fn Game.walk_fox(edit self, seconds: F32) {
  earlier = Progress.of(@fox)
  @fox.step(@lake.panes[..@solid_count()], @chart, seconds)
  @journal.note_walk(earlier, @fox)
}

// How many of the lake's panes the fox can walk on.
fn Game.solid_count(self) -> Int {
  @journal.froze_at.count(time => time + seconds_to_set <= @time())
}

// The night is won once the fox is home, and lost once nothing more can get her there.
fn Game.judge(self) -> Outcome {
  if @fox.errand == :home {
    stars = scores.stars_for(@lake.ice.breath, @lake.ice.full_breath)
    return :home(if @was_helped { none } else { stars }, @breath_feet())
  }

  is_stuck = @fox.errand == :waiting and @is_still() and @breath_feet() == 0
  if is_stuck and @solid_count() == @lake.panes.size { :stranded } else { :playing }
}

fn Game.begin_finale(edit self) {
  proved require @fox.errand == :home

  @home_at = @time()
  @journal.note_homecoming(@chart.den)
  @lake.inhale(finale.breath)
  @falling.append(finale.seeds(@chart, @lake))
}
