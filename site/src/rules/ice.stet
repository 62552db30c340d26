// All the needles on a lake, and the breath that they're made of. Other modules can change them
// only by `sow` and `advance`, so the claims on `Ice` hold whatever those modules do.
import ./geometry { Line }
import ./needle { End, Needle, Tip }
import ./pool { Side }
import ./spring { Spring }

part proofs/ice

// `full_breath` is all that's been inhaled, and `breath` is what's left of it, in grains. `now` is
// in ticks.
pub type Ice {
  pub readonly needles: List<Needle>,
  pub readonly springs: List<Spring>,
  pub readonly full_breath: Size,
  pub readonly breath: Size,
  pub readonly now: Int = 0,
}
  // The breath that's been spent is the length of needle that's been laid.
  claim @full_breath - @breath == @needles.sum(laid)
  // Every tip has kept pace with the clock until it stopped.
  claim every needle in @needles { keeps_pace(needle, @now) }
  // No tip has gone past, or is still growing from, a place that other ice got to first.
  claim none_overshoots(@needles)
  // A tip that has struck ice is exactly on a needle that got there no later.
  claim none_stops_short(@needles)
  // A needle has melted if, and only if, one of its tips has reached warm water.
  claim every needle in @needles { melts_when_warm(needle) }

spec fn laid(needle: Needle) -> Int {
  if needle.is_ancient() { 0 } else { needle.front.reach + needle.back.reach }
}

spec fn keeps_pace(needle: Needle, now: Int) -> Bool {
  is_on_time(needle.front, now - needle.born) and is_on_time(needle.back, now - needle.born)
}

spec fn is_on_time(tip: Tip, age: Int) -> Bool {
  if tip.fate == :growing { tip.reach == age } else { tip.reach <= age }
}

spec fn melts_when_warm(needle: Needle) -> Bool {
  is_warm = needle.front.is_warm() or needle.back.is_warm()
  is_swallowed = needle.front.fate == :swallowed or needle.back.fate == :swallowed
  if needle.melted_at is none {
    not is_warm and not is_swallowed
  } else {
    is_warm and needle.is_settled()
  }
}

spec fn none_overshoots(needles: [Needle]) -> Bool {
  every i, needle in needles {
    every j, other in needles { i == j or stays_clear(needle, other) }
  }
}

spec fn stays_clear(needle: Needle, other: Needle) -> Bool {
  every along: Int {
    if has_passed(needle.front, along) or has_passed(needle.back, -along) {
      not other.has_blocked(needle.line, along, needle.born + max(along, -along))
    }
  }
}

spec fn has_passed(tip: Tip, distance: Int) -> Bool {
  match tip.fate {
    :ancient => false
    :growing => 0 < distance <= tip.reach
    else => 0 < distance < tip.reach
  }
}

spec fn none_stops_short(needles: [Needle]) -> Bool {
  every i, needle in needles {
    every end: End {
      if needle.tip(end).fate == :struck { is_against_ice(needles, i, end) }
    }
  }
}

spec fn is_against_ice(needles: [Needle], index: Int, end: End) -> Bool {
  require 0 <= index < needles.size

  needle = needles[index]
  any j, other in needles {
    j != index
      and other.has_blocked(needle.line, needle.along(end), needle.born + needle.tip(end).reach)
  }
}

// A needle that has settled is the same afterward.
pub spec fn keeps_settled(earlier: [Needle], later: [Needle]) -> Bool {
  earlier.size <= later.size
    and every i, needle in earlier { not needle.is_settled() or later[i] == needle }
}

// A tip only runs out of breath when there's less than a grain left for each.
spec fn halts_only_when_spent(earlier: [Needle], later: [Needle], breath: Int) -> Bool {
  earlier.size == later.size
    and (breath < 2 * later.size
      or every i, needle in later { not is_breathless(needle) or is_breathless(earlier[i]) })
}

spec fn is_breathless(needle: Needle) -> Bool {
  needle.front.fate == :breathless or needle.back.fate == :breathless
}

// Each ancient side has to begin or end at its line's origin, as a coast's do.
pub fn Ice.new(ancient: [Side], springs: [Spring], breath: Size) -> Ice {
  var needles = List<Needle>()
  for side in ancient {
    invariant needles.sum(laid) == 0
    invariant every needle in needles {
      needle.is_ancient() and keeps_pace(needle, 0) and melts_when_warm(needle)
    }

    needles.push(Needle {
      line: side.line,
      born: -max(side.from.abs(), side.to.abs()),
      front: Tip { reach: side.high(), fate: :ancient },
      back: Tip { reach: -side.low(), fate: :ancient },
    })
  }

  Ice { needles, springs, full_breath: breath, breath }
}

pub fn Ice.is_growing(self) -> Bool { @needles.any(needle => needle.growing_tips() > 0) }

pub fn Ice.inhale(edit self, grains: Size) {
  claim @needles == old @needles

  @full_breath += grains
  @breath += grains
}

// Starts a needle at the line's origin, unless there's ice or warm water there.
pub fn Ice.sow(edit self, line: Line) -> Bool {
  spec is_icy = any needle in old @needles { needle.has_blocked(line, 0, old @now) }
  claim result == not (is_icy or @springs.any(spring => spring.warms(line.origin)))
  claim @needles.size == old @needles.size + (if result { 1 } else { 0 })
  claim every i, needle in old @needles { @needles[i] == needle }

  if @springs.any(spring => spring.warms(line.origin)) { return false }
  if @needles.any(needle => needle.blocks(line, 0, @now)) { return false }
  (front, back) = (new_tip(line, :front, @springs), new_tip(line, :back, @springs))
  @needles.push(Needle { line, born: @now, front, back })
  true
}

fn new_tip(line: Line, end: End, springs: [Spring]) -> Tip {
  claim result.reach == 0 and result.fate == :growing and not result.is_warm()

  nearest = springs.filter_map(spring => spring.distance_along(line, end.sign)).min()
  Tip { warm_at: nearest.map(distance => max(distance, 1)) }
}

// Lets time pass. It goes from one strike to the next and never steps over one, so it makes no
// difference how the time is divided among calls.
pub fn Ice.advance(edit self, ticks: Size) {
  claim @now == old @now + ticks
  claim keeps_settled(old @needles, @needles)
  claim halts_only_when_spent(old @needles, @needles, @breath)
  claim @full_breath == old @full_breath

  until = @now + ticks
  while @now < until {
    invariant @now <= until and keeps_settled(old @needles, @needles)

    invariant halts_only_when_spent(old @needles, @needles, @breath)
    invariant @full_breath == old @full_breath

    @step(until - @now)
  }
}

// Grows the needles until something stops one, or for `most` ticks if nothing does.
fn Ice.step(edit self, most: Size) {
  claim old @now <= @now <= old @now + most
  claim keeps_settled(old @needles, @needles)
  claim halts_only_when_spent(old @needles, @needles, @breath)
  claim @breath <= old @breath and @full_breath == old @full_breath

  tips = growing_tips(@needles)
  if tips > @breath {
    @run_out_of_breath()
  } else {
    @grow(quiet_ticks(@needles, if tips == 0 { most } else { min(most, @breath / tips) }))
  }
}

fn Ice.run_out_of_breath(edit self) {
  proved require @breath < 2 * @needles.size
  claim @now == old @now and keeps_settled(old @needles, @needles)
  claim @needles.size == old @needles.size
    and @breath == old @breath
    and @full_breath == old @full_breath

  halted = @needles.map(needle => needle.halted(:breathless))
  proof halting_keeps_the_rules(@needles, halted, @now)
  @needles = halted
}

fn Ice.grow(edit self, ticks: Size) {
  proved require every i in 0..@needles.size {
    has_room(@needles, i, :front, ticks) and has_room(@needles, i, :back, ticks)
  }

  claim @now == old @now + ticks and keeps_settled(old @needles, @needles)
  claim halts_only_when_spent(old @needles, @needles, @breath)
  claim @breath <= old @breath and @full_breath == old @full_breath

  later = @now + ticks
  grown = @needles.map(needle => needle.grown(ticks))
  checked = all_stopped(grown, later)
  proof growing_keeps_the_rules(@needles, grown, checked, @now, ticks)
  @breath -= ticks * growing_tips(@needles)
  @needles = checked
  @now = later
}

fn growing_tips(needles: [Needle]) -> Int {
  claim result == needles.sum(tip_count) and 0 <= result <= 2 * needles.size

  var tips = 0
  for index, needle in needles {
    invariant tips == needles[..index].sum(tip_count) and 0 <= tips <= 2 * index

    tips += needle.growing_tips()
  }

  tips
}

// How long it is until the next tip has to stop, or `most` if that's sooner.
fn quiet_ticks(needles: [Needle], most: Size) -> Size {
  claim result <= most
  claim every i in 0..needles.size {
    has_room(needles, i, :front, result) and has_room(needles, i, :back, result)
  }

  var ticks = most
  for index in 0..needles.size {
    invariant ticks <= most
    invariant every i in 0..index {
      has_room(needles, i, :front, ticks) and has_room(needles, i, :back, ticks)
    }

    ticks = room_ahead(needles, index, :front, ticks)
    ticks = room_ahead(needles, index, :back, ticks)
  }

  ticks
}

// How long it is until one tip has to stop, or `most` if that's sooner.
fn room_ahead(needles: [Needle], index: Int, end: End, most: Size) -> Size {
  require 0 <= index < needles.size
  claim result <= most and has_room(needles, index, end, result)

  needle = needles[index]
  tip = needle.tip(end)
  if tip.fate != :growing { return most }

  var ticks = if tip.warm_at is some(limit) { min(most, limit - tip.reach) } else { most }
  for j, other in needles {
    invariant ticks <= most
    invariant every k in 0..j { k == index or needle.is_clear_of(needles[k], end, ticks) }

    if j != index and needle.room_before(end, other) is some(room) { ticks = min(ticks, room) }
  }

  ticks
}

fn all_stopped(needles: [Needle], now: Int) -> List<Needle> {
  claim result.size == needles.size
  claim every i, needle in result { is_outcome(needles, i, now, needle) }

  var outcomes = List<Needle>()
  for index in 0..needles.size {
    invariant outcomes.size == index
    invariant every i, needle in outcomes { is_outcome(needles, i, now, needle) }

    outcomes.push(stopped(needles, index, now))
  }

  outcomes
}

// The needle as it is once it has met whatever its tips are touching.
fn stopped(needles: [Needle], index: Int, now: Int) -> Needle {
  require 0 <= index < needles.size
  claim is_outcome(needles, index, now, result)

  needle = needles[index]
  if needle.is_settled() { return needle }
  if needle.front.is_warm() or needle.back.is_warm() {
    return Needle { ..needle.halted(:swallowed), melted_at: now }
  }

  Needle {
    ..needle,
    front: checked_tip(needles, index, :front),
    back: checked_tip(needles, index, :back),
  }
}

fn checked_tip(needles: [Needle], index: Int, end: End) -> Tip {
  tip = needles[index].tip(end)
  if tip.fate == :growing and touches_ice(needles, index, end) {
    Tip { ..tip, fate: :struck }
  } else {
    tip
  }
}

fn touches_ice(needles: [Needle], index: Int, end: End) -> Bool {
  require 0 <= index < needles.size
  claim result == is_against_ice(needles, index, end)

  needle = needles[index]
  time = needle.born + needle.tip(end).reach
  for j, other in needles {
    if j != index and other.blocks(needle.line, needle.along(end), time) { return true }
  }

  false
}
