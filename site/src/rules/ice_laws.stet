// What the claims in ice.stet mean. None of this runs.
part of ice

spec fn laid(needle: Needle) -> Int {
  is_free = needle.is_ancient() or needle.taken_back_at is not none
  if is_free { 0 } else { needle.front.reach + needle.back.reach }
}

// The breath that a puff has cost so far, counting any of its needles that have melted.
pub spec fn cost_of(puff: Int, needles: [Needle]) -> Int {
  needles.sum(needle => if needle.puff == puff { laid(needle) } else { 0 })
}

spec fn stops_when_taken_back(needle: Needle, now: Int) -> Bool {
  if needle.puff is not none and needle.is_ancient() { return false }
  time = needle.taken_back_at
    else return needle.front.fate != :taken_back and needle.back.fate != :taken_back
  needle.puff is not none and needle.is_settled() and grew_until(needle) <= time <= now
}

// One puff's needles are gone after `now`, and every other needle is just as it was.
pub spec fn loses_only(puff: Int, earlier: [Needle], later: [Needle], now: Int) -> Bool {
  earlier.size == later.size and every i, needle in earlier {
    if needle.puff == puff and needle.taken_back_at is none {
      later[i].taken_back_at == now and has_only_stopped(needle, later[i])
    } else {
      later[i] == needle
    }
  }
}

spec fn has_only_stopped(earlier: Needle, later: Needle) -> Bool {
  later.line == earlier.line
    and later.born == earlier.born
    and later.puff == earlier.puff
    and later.melted_at == earlier.melted_at
    and every end: End {
      tip = earlier.tip(end)
      later.tip(end).reach == tip.reach
        and later.tip(end).warm_at == tip.warm_at
        and later.tip(end).fate == if tip.fate == :growing { :taken_back } else { tip.fate }
    }
}

// There's one ancient needle for each side, which runs from end to end of it.
pub spec fn is_laid_along(sides: [Side], needles: [Needle]) -> Bool {
  needles.size == sides.size and every i, side in sides {
    needles[i].line == side.line
      and needles[i].is_ancient()
      and needles[i].front.reach == max(side.from, side.to)
      and -needles[i].back.reach == min(side.from, side.to)
  }
}

spec fn keeps_pace(needle: Needle, now: Int) -> Bool {
  is_on_time(needle.front, now - needle.born) and is_on_time(needle.back, now - needle.born)
}

spec fn is_on_time(tip: Tip, age: Int) -> Bool {
  if tip.fate == :growing { tip.reach == age } else { tip.reach <= age }
}

spec fn melts_when_warm(needle: Needle) -> Bool {
  is_warm = needle.front.is_warm() or needle.back.is_warm()
  is_swallowed = needle.front.fate == :swallowed or needle.back.fate == :swallowed
  time = needle.melted_at else return not is_warm and not is_swallowed
  age = time - needle.born
  needle.is_settled() and melts_at(needle.front, age) and melts_at(needle.back, age)
}

spec fn melts_at(tip: Tip, age: Int) -> Bool {
  (not tip.is_warm() or (tip.warm_at is some(limit) and limit == age))
    and if tip.fate == :swallowed { tip.reach == age } else { tip.reach <= age }
}

spec fn heeds_springs(needle: Needle, springs: [Spring]) -> Bool {
  if needle.is_ancient() { return needle.melted_at is none }
  is_first_warmth(needle.line, :front, needle.front.warm_at, springs)
    and is_first_warmth(needle.line, :back, needle.back.warm_at, springs)
}

// `warm_at` is in a spring, and the water is cold all the way to within a 25th of an inch of it.
spec fn is_first_warmth(line: Line, end: End, warm_at: Int?, springs: [Spring]) -> Bool {
  opaque

  (if warm_at is some(limit) {
    any spring in springs { spring.circle.holds(line, limit * end.sign) }
  }) and every spring in springs { spring.circle.is_clear_until(line, end, warm_at) }
}

// The tick at which a needle's last tip stopped, or the present one if it's still growing.
spec fn grew_until(needle: Needle) -> Int {
  needle.born + max(needle.front.reach, needle.back.reach)
}

spec fn heeds_geysers(needle: Needle, geysers: [Geyser]) -> Bool {
  needle.is_ancient() or every geyser in geysers {
    every time: Int {
      if time <= grew_until(needle) and geyser.scalds(needle, time) { needle.melted_at == time }
    }
  }
}

spec fn any_scalds(geysers: [Geyser], needle: Needle, time: Int) -> Bool {
  any geyser in geysers { geyser.scalds(needle, time) }
}

spec fn melts_for_a_reason(needle: Needle, geysers: [Geyser]) -> Bool {
  time = needle.melted_at else return true
  time == grew_until(needle)
    and (needle.front.is_warm() or needle.back.is_warm() or any_scalds(geysers, needle, time))
}

// These three say what the claims about melting come to, without `warm_at` or `scalds`.
pub proof fn only_springs_and_geysers_melt_needles(ice: Ice, needle: Needle) {
  require ice.needles.has(needle)
  claim if needle.melted_at is some(time) {
    is_at_spring = any end: End {
      needle.born + needle.tip(end).reach == time
        and any spring in ice.springs { spring.circle.holds(needle.line, needle.along(end)) }
    }

    is_in_geyser = any geyser in ice.geysers {
      geyser.erupts(time) and any along: Int {
        needle.covers(along) and geyser.circle.holds(needle.line, along)
      }
    }

    is_at_spring or (is_in_geyser and time == grew_until(needle))
  }
}

pub proof fn no_needle_grows_on_in_a_geyser(
  ice: Ice,
  needle: Needle,
  geyser: Geyser,
  time: Int,
  along: Int,
) {
  require ice.needles.has(needle) and not needle.is_ancient() and ice.geysers.has(geyser)
  require needle.born <= time <= grew_until(needle) and geyser.erupts(time)
  require geyser.circle.holds(needle.line, along)

  spec front = min(needle.front.reach, time - needle.born)
  spec back = min(needle.back.reach, time - needle.born)
  claim if along == 0 or 0 < along <= front - edge_grains or 0 < -along <= back - edge_grains {
    needle.melted_at == time
  }

  // On its way to `along`, the tip passed the first place at which the circle catches it.
  end: End = if along >= 0 { :front } else { :back }
  if first_catch(geyser.circle, needle.line, end) is some(distance) {
    spec caught = if along == 0 { 0 } else if along > 0 { distance } else { -distance }
    prove catches(geyser.circle, needle.line, caught)
  }
}

pub proof fn no_needle_crosses_a_spring(ice: Ice, needle: Needle, spring: Spring) {
  require ice.needles.has(needle) and not needle.is_ancient() and ice.springs.has(spring)
  claim every along: Int {
    if edge_grains - needle.back.reach <= along <= needle.front.reach - edge_grains {
      not spring.circle.holds(needle.line, along)
    }
  }
}

spec fn none_overshoots(needles: [Needle]) -> Bool {
  every i, needle in needles {
    every j, other in needles { i == j or stays_clear(needle, other) }
  }
}

spec fn stays_clear(needle: Needle, other: Needle) -> Bool {
  every along: Int {
    if has_passed(needle.front, along) or has_passed(needle.back, -along) {
      not other.has_blocked(needle.line, along, needle.born + max(along, -along))
    }
  }
}

spec fn has_passed(tip: Tip, distance: Int) -> Bool {
  match tip.fate {
    :ancient => false
    :growing => 0 < distance <= tip.reach
    else => 0 < distance < tip.reach
  }
}

spec fn none_stops_short(needles: [Needle]) -> Bool {
  every i, needle in needles {
    every end: End {
      if needle.tip(end).fate == :struck { is_against_ice(needles, i, end) }
    }
  }
}

spec fn is_against_ice(needles: [Needle], index: Int, end: End) -> Bool {
  require 0 <= index < needles.size

  needle = needles[index]
  any j, other in needles {
    j != index
      and other.has_blocked(needle.line, needle.along(end), needle.born + needle.tip(end).reach)
  }
}

// Whether there's neither ice nor warm water at a line's origin.
pub spec fn Ice.is_cold_and_clear(self, line: Line) -> Bool {
  is_icy = any needle in @needles { needle.has_blocked(line, 0, @now) }
  is_warm = any spring in @springs { spring.circle.holds(line, 0) }
  is_scalding = any geyser in @geysers { geyser.erupts(@now) and geyser.circle.holds(line, 0) }
  not (is_icy or is_warm or is_scalding)
}

pub spec fn Ice.has_just_sprouted(self, line: Line, puff: Int?) -> Bool {
  @needles.last() is some(sown)
    and sown.line == line
    and sown.born == @now
    and sown.puff == puff
    and sown.growing_tips() == 2
}

// No needle moves or passes itself off as ancient ice, and a tip that has stopped never changes.
pub spec fn keeps_course(earlier: [Needle], later: [Needle]) -> Bool {
  earlier.size <= later.size and every i, needle in earlier { is_same_needle(needle, later[i]) }
}

pub spec fn keeps_geysers(earlier: [Geyser], later: [Geyser]) -> Bool {
  earlier.size == later.size and every i, geyser in earlier { later[i].carries_on_from(geyser) }
}

spec fn is_same_needle(earlier: Needle, later: Needle) -> Bool {
  if earlier.is_settled() { return later == earlier }
  later.line == earlier.line
    and later.born == earlier.born
    and later.puff == earlier.puff
    and later.taken_back_at == earlier.taken_back_at
    and is_same_tip(earlier.front, later.front)
    and is_same_tip(earlier.back, later.back)
}

spec fn is_same_tip(earlier: Tip, later: Tip) -> Bool {
  if earlier.fate != :growing { return later == earlier }
  later.reach >= earlier.reach and later.fate != :ancient
}

// A tip only runs out of breath when there's less than a grain left for each.
pub spec fn halts_only_when_spent(earlier: [Needle], later: [Needle], breath: Int) -> Bool {
  earlier.size == later.size
    and (breath < 2 * later.size
      or every i, needle in later { not is_breathless(needle) or is_breathless(earlier[i]) })
}

spec fn is_breathless(needle: Needle) -> Bool {
  needle.front.fate == :breathless or needle.back.fate == :breathless
}
