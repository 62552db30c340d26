// All the needles on a lake, and the breath that they're made of. Other modules can change them
// only by the methods here, so the claims on `Ice` hold whatever those modules do.
import ./circle { edge_grains }
import ./geometry { Line }
import ./geyser { Geyser, catches, first_catch }
import ./needle { End, Needle, Tip }
import ./pool { Pool, Side, is_in }
import ./spring { Spring }

part ice_laws
part ice_strikes
part proofs/ice

// `full_breath` is all that's been inhaled, and `breath` is what's left of it, in grains. `now` is
// in ticks.
pub type Ice {
  pub readonly needles: List<Needle>,
  pub readonly springs: List<Spring>,
  pub readonly geysers: List<Geyser>,
  pub readonly full_breath: Size,
  pub readonly breath: Size,
  pub readonly now: Int = 0,
}
  // The breath that's been spent is the length of needle that's been laid, and not taken back.
  claim @full_breath - @breath == @needles.sum(laid)
  // Every tip has kept pace with the clock until it stopped.
  claim every needle in @needles { keeps_pace(needle, @now) }
  // No tip has gone past, or is still growing from, a place that other ice got to first.
  claim none_overshoots(@needles)
  // A tip that has struck ice is exactly on a needle that got there no later.
  claim none_stops_short(@needles)
  // A needle melts at the very tick that one of its tips reaches its `warm_at`.
  claim every needle in @needles { melts_when_warm(needle) }
  // That place is at the edge of the first spring in the tip's way.
  claim every needle in @needles { heeds_springs(needle, @springs) }
  // It also melts at the first tick that a geyser scalds it, unless it had stopped before then.
  claim every needle in @needles { heeds_geysers(needle, @geysers) }
  // Nothing else melts a needle.
  claim every needle in @needles { melts_for_a_reason(needle, @geysers) }
  // A capped geyser never wakes again, and so swallows nothing.
  claim every geyser in @geysers { not geyser.is_capped() or geyser.sleeps_from(@now) }
  // Ancient ice is never taken back, and a needle that has been grows no further.
  claim every needle in @needles { stops_when_taken_back(needle, @now) }
  // No needle is ever lost or moved, unless it's taken back.
  claim every method except [take_back] { keeps_course(old @needles, @needles) }
  // Nor is a spring or a geyser.
  claim every method {
    @springs == old @springs and keeps_geysers(old @geysers, @geysers)
  }

// Each ancient side has to begin or end at its line's origin, as a coast's do.
pub fn Ice.new(ancient: [Side], springs: [Spring], breath: Size, geysers: [Geyser] = []) -> Ice {
  require not geysers.any(geyser => geyser.is_capped())
  claim result.springs == springs and result.geysers == geysers and result.now == 0
  claim result.breath == breath and result.full_breath == breath
  claim is_laid_along(ancient, result.needles)

  var needles = List<Needle>()
  for side in ancient {
    needles.push(Needle {
      line: side.line,
      born: -max(side.from.abs(), side.to.abs()),
      front: Tip { reach: side.high(), fate: :ancient },
      back: Tip { reach: -side.low(), fate: :ancient },
    })
  }

  Ice { needles, springs, geysers, full_breath: breath, breath }
}

pub fn Ice.spent(self) -> Int { @full_breath - @breath }

pub fn Ice.is_growing(self) -> Bool { @needles.any(needle => needle.growing_tips() > 0) }

pub fn Ice.inhale(edit self, grains: Size) {
  claim @needles == old @needles and @geysers == old @geysers and @now == old @now
  claim @breath == old @breath + grains

  @full_breath += grains
  @breath += grains
}

// A puff's needles vanish, and the breath that they cost comes back.
pub fn Ice.take_back(edit self, puff: Int) {
  claim loses_only(puff, old @needles, @needles, @now)
  claim @breath == old @breath + cost_of(puff, old @needles)
  claim @full_breath == old @full_breath and @geysers == old @geysers and @now == old @now

  own = @needles.filter(needle => needle.is_from(puff))
  @breath += own.sum(needle => needle.front.reach + needle.back.reach)
  @needles = @needles.map(needle => {
    if needle.is_from(puff) { needle.taken_back(@now) } else { needle }
  })
}

// Caps each geyser whose middle is in a pool that's freezing.
pub fn Ice.cap_geysers_in(edit self, pool: Pool) {
  // A pool only freezes while its geysers sleep.
  proved require every geyser in @geysers {
    not (is_in(pool, geyser.circle.center) and geyser.erupts(@now))
  }

  claim every i, geyser in old @geysers {
    @geysers[i].is_capped() == (geyser.is_capped() or is_in(pool, geyser.circle.center))
  }

  claim @needles == old @needles and @now == old @now
  claim @breath == old @breath and @full_breath == old @full_breath

  @geysers = @geysers.map(geyser => {
    if pool.contains(geyser.circle.center.point()) { geyser.capped(@now) } else { geyser }
  })
}

// Starts a needle at the line's origin, unless there's ice or warm water there.
pub fn Ice.sow(edit self, line: Line, puff: Int? = none) -> Bool {
  claim result == (old self).is_cold_and_clear(line)
  claim @needles.size == old @needles.size + (if result { 1 } else { 0 })
  claim every i, needle in old @needles { @needles[i] == needle }
  claim if result { @has_just_sprouted(line, puff) }
  claim @now == old @now and @breath == old @breath and @geysers == old @geysers

  if @springs.any(spring => spring.circle.contains(line.origin)) { return false }
  if @geysers.any(geyser => geyser.is_awake(@now) and geyser.circle.contains(line.origin)) {
    return false
  }

  if @needles.any(needle => needle.blocks(line, 0, @now)) { return false }
  (front, back) = (new_tip(line, :front, @springs), new_tip(line, :back, @springs))
  @needles.push(Needle { line, born: @now, front, back, puff })
  true
}

fn new_tip(line: Line, end: End, springs: [Spring]) -> Tip {
  proved require every spring in springs { not spring.circle.holds(line, 0) }
  claim result.reach == 0 and result.fate == :growing and not result.is_warm()
  claim is_first_warmth(line, end, result.warm_at, springs)

  var warm_at: Int? = none
  for done, spring in springs {
    invariant is_first_warmth(line, end, warm_at, springs[..done])

    distance = spring.circle.distance_along(line, end) else continue
    warm_at = min(warm_at else distance, distance)
  }

  Tip { warm_at }
}

// Lets time pass. It goes from one strike to the next and never steps over one, so it makes no
// difference how the time is divided among calls.
pub fn Ice.advance(edit self, ticks: Size) {
  claim @now == old @now + ticks
  claim keeps_course(old @needles, @needles)
  claim halts_only_when_spent(old @needles, @needles, @breath)
  claim @full_breath == old @full_breath and @geysers == old @geysers

  until = @now + ticks
  while @now < until { @step(until - @now) }
}

// Grows the needles until something stops one, or for `most` ticks if nothing does.
fn Ice.step(edit self, most: Size) {
  claim old @now <= @now <= old @now + most
  claim keeps_course(old @needles, @needles)
  claim halts_only_when_spent(old @needles, @needles, @breath)
  claim @breath <= old @breath and @full_breath == old @full_breath and @geysers == old @geysers

  tips = growing_tips(@needles)
  if tips > @breath {
    @run_out_of_breath()
  } else {
    quiet = quiet_ticks(@needles, if tips == 0 { most } else { min(most, @breath / tips) })
    @grow(unscalded_ticks(@needles, @geysers, @now, quiet))
  }
}

fn Ice.run_out_of_breath(edit self) {
  proved require @breath < 2 * @needles.size
  claim @now == old @now and keeps_course(old @needles, @needles)
  claim @needles.size == old @needles.size
    and @breath == old @breath
    and @full_breath == old @full_breath
    and @geysers == old @geysers

  halted = @needles.map(needle => needle.halted(:breathless))
  proof halting_keeps_the_rules(@needles, halted, @now)
  @needles = halted
}

fn Ice.grow(edit self, ticks: Size) {
  proved require every i in 0..@needles.size {
    has_room(@needles, i, :front, ticks) and has_room(@needles, i, :back, ticks)
  }

  proved require every needle in @needles { is_spared(needle, @geysers, @now, ticks) }

  claim @now == old @now + ticks and keeps_course(old @needles, @needles)
  claim halts_only_when_spent(old @needles, @needles, @breath)
  claim @breath <= old @breath and @full_breath == old @full_breath and @geysers == old @geysers

  later = @now + ticks
  grown = @needles.map(needle => needle.grown(ticks))
  checked = all_stopped(grown, @geysers, later)
  proof growing_keeps_the_rules(@needles, grown, checked, @geysers, @now, ticks)
  @breath -= ticks * growing_tips(@needles)
  @needles = checked
  @now = later
}
