// All the needles on a lake, and the breath that they're made of. Other modules can change them
// only by `sow` and `advance`, so the claims on `Ice` hold whatever those modules do.
import ./geometry { Line }
import ./needle { End, Fate, Needle, Tip }

// `breath` is what's left of `full_breath`, and both are in grains. `now` is in ticks.
pub type Ice {
  pub readonly needles: List<Needle>,
  pub readonly full_breath: Size,
  pub readonly breath: Size,
  pub readonly now: Int = 0,
}
  // The breath that's been spent is the length of needle that's been laid.
  claim @full_breath - @breath == @needles.sum(laid)
  // Every tip has kept pace with the clock until it stopped.
  claim every needle in @needles { keeps_pace(needle, @now) }
  // No tip has gone past, or is still growing from, a place that other ice got to first.
  claim every i, needle in @needles {
    every j, other in @needles { i == j or stays_clear(needle, other) }
  }
  // A tip that has struck ice is exactly on a needle that got there no later.
  claim every i, needle in @needles {
    every end: End {
      if needle.tip(end).fate == :struck { is_against_ice(@needles, i, end) }
    }
  }
  // A tip only runs out of breath when there isn't a grain left for each.
  claim every needle in @needles {
    if needle.front.fate == :breathless or needle.back.fate == :breathless {
      @breath < 2 * @needles.size
    }
  }

spec fn laid(needle: Needle) -> Int {
  if needle.is_ancient() { 0 } else { needle.front.reach + needle.back.reach }
}

spec fn keeps_pace(needle: Needle, now: Int) -> Bool {
  is_on_time(needle.front, now - needle.born) and is_on_time(needle.back, now - needle.born)
}

spec fn is_on_time(tip: Tip, age: Int) -> Bool {
  if tip.fate == :growing { tip.reach == age } else { tip.reach <= age }
}

spec fn stays_clear(needle: Needle, other: Needle) -> Bool {
  every along: Int {
    if has_passed(needle.front, along) or has_passed(needle.back, -along) {
      not other.has_blocked(needle.line, along, needle.born + max(along, -along))
    }
  }
}

spec fn has_passed(tip: Tip, distance: Int) -> Bool {
  match tip.fate {
    :ancient => false
    :growing => 0 < distance <= tip.reach
    else => 0 < distance < tip.reach
  }
}

spec fn is_against_ice(needles: [Needle], index: Int, end: End) -> Bool {
  require 0 <= index < needles.size

  needle = needles[index]
  any j, other in needles {
    j != index
      and other.has_blocked(needle.line, needle.along(end), needle.born + needle.tip(end).reach)
  }
}

// A straight piece of ancient ice, which runs from its line's origin to `along`.
pub data Ledge { line: Line, along: Int }

pub fn Ice.new(ledges: [Ledge], breath: Size) -> Ice {
  var needles = List<Needle>()
  for ledge in ledges {
    invariant needles.sum(laid) == 0
    invariant every needle in needles { needle.is_ancient() and keeps_pace(needle, 0) }

    needles.push(Needle {
      line: ledge.line,
      born: -ledge.along.abs(),
      front: Tip { reach: max(ledge.along, 0), fate: :ancient },
      back: Tip { reach: max(-ledge.along, 0), fate: :ancient },
    })
  }

  Ice { needles, full_breath: breath, breath }
}

pub fn Ice.is_growing(self) -> Bool { @needles.any(needle => needle.growing_tips() > 0) }

// Starts a needle at the line's origin, unless there's ice there already.
pub fn Ice.sow(edit self, line: Line) -> Bool {
  claim result == not (any needle in old @needles { needle.has_blocked(line, 0, @now) })
  claim @needles == if result { old @needles + [Needle { line, born: @now }] } else { old @needles }

  if @needles.any(needle => needle.blocks(line, 0, @now)) { return false }
  @needles.push(Needle { line, born: @now })
  true
}

// Lets time pass. It goes from one strike to the next and never steps over one, so it makes no
// difference how the time is divided among calls.
pub fn Ice.advance(edit self, ticks: Size) {
  claim @now == old @now + ticks

  until = @now + ticks
  while @now < until {
    invariant @now <= until

    @step(until - @now)
  }
}

// Grows the needles until something stops one, or for `most` ticks if nothing does.
fn Ice.step(edit self, most: Size) {
  claim old @now <= @now <= old @now + most

  tips = @needles.sum(needle => needle.growing_tips())
  if tips > @breath {
    @needles = @needles.map(without_breath)
    return
  }

  ticks = quiet_ticks(@needles, if tips == 0 { most } else { min(most, @breath / tips) })
  grown = @needles.map(needle => needle.grown(ticks))
  @needles = List.filled_by(grown.size, index => stopped(grown, index))
  @breath -= ticks * tips
  @now += ticks
}

// How long it is until the next tip has to stop, or `most` if that's sooner.
fn quiet_ticks(needles: [Needle], most: Size) -> Size {
  var ticks = most
  for index, needle in needles {
    for end in End.all {
      if needle.tip(end).fate != :growing { continue }
      for j, other in needles {
        if j != index and needle.room_before(end, other) is some(room) { ticks = min(ticks, room) }
      }
    }
  }

  ticks
}

fn stopped(needles: [Needle], index: Int) -> Needle {
  Needle {
    ..needles[index],
    front: checked_tip(needles, index, :front),
    back: checked_tip(needles, index, :back),
  }
}

fn checked_tip(needles: [Needle], index: Int, end: End) -> Tip {
  tip = needles[index].tip(end)
  if tip.fate == :growing and touches_ice(needles, index, end) {
    Tip { ..tip, fate: :struck }
  } else {
    tip
  }
}

fn touches_ice(needles: [Needle], index: Int, end: End) -> Bool {
  require 0 <= index < needles.size
  claim result == is_against_ice(needles, index, end)

  needle = needles[index]
  time = needle.born + needle.tip(end).reach
  for j, other in needles {
    if j != index and other.blocks(needle.line, needle.along(end), time) { return true }
  }

  false
}

fn without_breath(needle: Needle) -> Needle {
  Needle {
    ..needle,
    front: halted(needle.front, :breathless),
    back: halted(needle.back, :breathless),
  }
}

fn halted(tip: Tip, fate: Fate) -> Tip {
  if tip.fate == :growing { Tip { ..tip, fate } } else { tip }
}
