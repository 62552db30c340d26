// Why a step of time keeps the claims on `Ice`. The idea is that nothing changes the past: where
// there was ice at an earlier time is the same after the step as it was before.
part of ice

spec fn tip_count(needle: Needle) -> Int {
  (if needle.front.fate == :growing { 1 } else { 0 })
    + (if needle.back.fate == :growing { 1 } else { 0 })
}

// Whether a tip, if it's growing, has cold, open water for this many ticks.
spec fn has_room(needles: [Needle], index: Int, end: End, ticks: Int) -> Bool {
  require 0 <= index < needles.size

  tip = needles[index].tip(end)
  if tip.fate != :growing { return true }
  not (tip.warm_at is some(limit) and tip.reach + ticks > limit)
    and every j, other in needles { j == index or needles[index].is_clear_of(other, end, ticks) }
}

// Whether a needle, if it's growing, has this many ticks before any geyser scalds it.
spec fn is_spared(needle: Needle, geysers: [Geyser], now: Int, ticks: Int) -> Bool {
  needle.is_settled() or every geyser in geysers {
    every time: Int {
      if now < time < now + ticks { not geyser.scalds(needle, time) }
    }
  }
}

// Whether `outcome` is the needle after it has met whatever its tips are touching.
spec fn is_outcome(
  needles: [Needle],
  geysers: [Geyser],
  index: Int,
  now: Int,
  outcome: Needle,
) -> Bool {
  require 0 <= index < needles.size

  needle = needles[index]
  melts = not needle.is_settled()
    and (needle.front.is_warm() or needle.back.is_warm() or any_scalds(geysers, needle, now))
  outcome.line == needle.line
    and outcome.born == needle.born
    and outcome.puff == needle.puff
    and outcome.taken_back_at == needle.taken_back_at
    and (if melts {
      outcome.melted_at is some(time) and time == now
    } else {
      outcome.melted_at == needle.melted_at
    })
    and is_tip_outcome(needle.front, melts, is_against_ice(needles, index, :front), outcome.front)
    and is_tip_outcome(needle.back, melts, is_against_ice(needles, index, :back), outcome.back)
}

spec fn is_tip_outcome(tip: Tip, melts: Bool, touches: Bool, outcome: Tip) -> Bool {
  outcome.reach == tip.reach
    and outcome.warm_at == tip.warm_at
    and if tip.fate != :growing {
      outcome.fate == tip.fate
    } else if melts {
      outcome.fate == :swallowed
    } else if touches {
      outcome.fate == :struck
    } else {
      outcome.fate == :growing
    }
}

spec fn has_same_past(a: Needle, b: Needle, now: Int) -> Bool {
  a.line == b.line
    and a.born == b.born
    and (a.melted_at == b.melted_at
      or (a.melted_at is none and b.melted_at is some(time) and time >= now))
    and (a.taken_back_at == b.taken_back_at
      or (a.taken_back_at is none and b.taken_back_at is some(taken) and taken >= now))
    and extent(a.front, now - a.born) == extent(b.front, now - a.born)
    and extent(a.back, now - a.born) == extent(b.back, now - a.born)
}

spec fn extent(tip: Tip, age: Int) -> Int {
  if tip.fate == :growing { age } else { min(tip.reach, age) }
}

proof fn past_is_fixed(a: Needle, b: Needle, now: Int, line: Line, along: Int, time: Int) {
  require has_same_past(a, b, now)
  claim if time <= now {
    a.has_blocked(line, along, time) == b.has_blocked(line, along, time)
  }
}

// Whether a tip has gone no more than `ticks` further, and only if it was growing.
spec fn moves_on(tip: Tip, later: Tip, ticks: Int) -> Bool {
  if tip.fate == :growing {
    later.reach == tip.reach + ticks and later.fate != :ancient
  } else {
    later == tip
  }
}

spec fn moves_clear(a: Needle, a_later: Needle, end: End, b: Needle, ticks: Int) -> Bool {
  moves_on(a.tip(end), a_later.tip(end), ticks)
    and (a.tip(end).fate != :growing or a.is_clear_of(b, end, ticks))
    and (a_later.tip(end).fate != :growing
      or not b.has_blocked(a.line, a_later.along(end), a.born + a_later.tip(end).reach))
}

proof fn pair_stays_clear(
  a: Needle,
  a_later: Needle,
  b: Needle,
  b_later: Needle,
  now: Int,
  ticks: Int,
) {
  require ticks >= 0 and keeps_pace(a, now) and stays_clear(a, b)
  require a_later.line == a.line and a_later.born == a.born
  require moves_clear(a, a_later, :front, b, ticks) and moves_clear(a, a_later, :back, b, ticks)
  require has_same_past(b, b_later, now + ticks)
  claim stays_clear(a_later, b_later)
}

proof fn lengths_add_up(needles: [Needle], later: [Needle], ticks: Int) {
  require later.size == needles.size
  require every i, needle in needles { laid(later[i]) == laid(needle) + ticks * tip_count(needle) }
  claim later.sum(laid) == needles.sum(laid) + ticks * needles.sum(tip_count)

  if needles.size > 0 {
    lengths_add_up(needles[..needles.size - 1], later[..needles.size - 1], ticks)
  }
}

proof fn halting_keeps_the_rules(needles: [Needle], halted: [Needle], now: Int) {
  require halted.size == needles.size
  require every i, needle in needles {
    halted[i] == needle.halted(:breathless) and keeps_pace(needle, now)
  }

  require none_overshoots(needles) and none_stops_short(needles)
  claim none_overshoots(halted) and none_stops_short(halted)
  claim halted.sum(laid) == needles.sum(laid)
}

proof fn growing_keeps_the_rules(
  needles: [Needle],
  grown: [Needle],
  checked: [Needle],
  geysers: [Geyser],
  now: Int,
  ticks: Size,
) {
  require grown.size == needles.size and checked.size == needles.size
  require every i, needle in needles {
    is_grown(needle, grown[i], ticks) and keeps_pace(needle, now) and melts_when_warm(needle)
  }

  require every needle in needles { stops_when_taken_back(needle, now) }

  require every i in 0..needles.size {
    has_room(needles, i, :front, ticks) and has_room(needles, i, :back, ticks)
  }

  require every i, needle in checked { is_outcome(grown, geysers, i, now + ticks, needle) }
  require none_overshoots(needles) and none_stops_short(needles)
  claim none_overshoots(checked) and none_stops_short(checked)
  claim checked.sum(laid) == needles.sum(laid) + ticks * needles.sum(tip_count)

  prove every i, needle in needles {
    moves_on(needle.front, checked[i].front, ticks)
      and moves_on(needle.back, checked[i].back, ticks)
  }

  lengths_add_up(needles, checked, ticks)
  prove every i, needle in needles { has_same_past(needle, checked[i], now + ticks) }
  prove every i, needle in checked {
    every j, other in checked {
      if i != j { stays_clear(needle, other) }
    }
  } by {
    prove every end: End { moves_clear(needles[i], needle, end, needles[j], ticks) } by {
      past_is_fixed(
        needles[j],
        grown[j],
        now + ticks,
        needle.line,
        needle.along(end),
        needle.born + needle.tip(end).reach,
      )
    }

    pair_stays_clear(needles[i], needle, needles[j], other, now, ticks)
  }

  prove every i, needle in checked {
    every end: End {
      if needle.tip(end).fate == :struck { is_against_ice(checked, i, end) }
    }
  } by {
    prove if needles[i].tip(end).fate == :struck {
      is_against_ice(needles, i, end)
    } else {
      is_against_ice(grown, i, end)
    }
  }
}

spec fn is_grown(needle: Needle, later: Needle, ticks: Int) -> Bool {
  later.line == needle.line
    and later.born == needle.born
    and later.melted_at == needle.melted_at
    and later.puff == needle.puff
    and later.taken_back_at == needle.taken_back_at
    and is_tip_grown(needle.front, later.front, ticks)
    and is_tip_grown(needle.back, later.back, ticks)
}

spec fn is_tip_grown(tip: Tip, later: Tip, ticks: Int) -> Bool {
  later.fate == tip.fate and later.warm_at == tip.warm_at and moves_on(tip, later, ticks)
}

// Needles only grow, so what's been spent on all but one puff never falls.
pub proof fn others_cost_no_less(earlier: Ice, later: Ice, puff: Int) {
  require keeps_course(earlier.needles, later.needles)
  claim earlier.full_breath - earlier.breath - cost_of(puff, earlier.needles)
    <= later.full_breath - later.breath - cost_of(puff, later.needles)

  others_are_no_shorter(earlier.needles, later.needles, puff)
}

proof fn others_are_no_shorter(earlier: [Needle], later: [Needle], puff: Int) {
  require keeps_course(earlier, later)
  claim earlier.sum(laid) - cost_of(puff, earlier) <= later.sum(laid) - cost_of(puff, later)

  if later.size > 0 {
    spec last = later.size - 1
    others_are_no_shorter(earlier[..min(earlier.size, last)], later[..last], puff)
  }
}
