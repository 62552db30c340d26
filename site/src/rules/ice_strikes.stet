// Finds when the next tip has to stop, and stops those that have met something.
part of ice

fn growing_tips(needles: [Needle]) -> Int {
  claim result == needles.sum(tip_count) and 0 <= result <= 2 * needles.size

  var tips = 0
  for needle in needles { tips += needle.growing_tips() }

  tips
}

// How long it is until the next tip has to stop, or `most` if that's sooner.
fn quiet_ticks(needles: [Needle], most: Size) -> Size {
  claim result <= most
  claim every i in 0..needles.size {
    has_room(needles, i, :front, result) and has_room(needles, i, :back, result)
  }

  var ticks = most
  for index in 0..needles.size {
    ticks = room_ahead(needles, index, :front, ticks)
    ticks = room_ahead(needles, index, :back, ticks)
  }

  ticks
}

// How long it is until one tip has to stop, or `most` if that's sooner.
fn room_ahead(needles: [Needle], index: Int, end: End, most: Size) -> Size {
  require 0 <= index < needles.size
  claim result <= most and has_room(needles, index, end, result)

  needle = needles[index]
  tip = needle.tip(end)
  if tip.fate != :growing { return most }

  var ticks = if tip.warm_at is some(limit) { min(most, limit - tip.reach) } else { most }
  for j, other in needles {
    if j != index and needle.room_before(end, other) is some(room) { ticks = min(ticks, room) }
  }

  ticks
}

// How long it is until a geyser scalds a needle that's growing, or `most` if that's sooner.
fn unscalded_ticks(needles: [Needle], geysers: [Geyser], now: Int, most: Size) -> Size {
  claim result <= most
  claim every needle in needles { is_spared(needle, geysers, now, result) }

  var ticks = most
  for needle in needles {
    if needle.is_settled() { continue }
    for geyser in geysers {
      if geyser.first_scald(needle, now + 1) is some(time) { ticks = min(ticks, time - now) }
    }
  }

  ticks
}

fn all_stopped(needles: [Needle], geysers: [Geyser], now: Int) -> List<Needle> {
  claim result.size == needles.size
  claim every i, needle in result { is_outcome(needles, geysers, i, now, needle) }

  var outcomes = List<Needle>()
  for index in 0..needles.size { outcomes.push(stopped(needles, geysers, index, now)) }

  outcomes
}

// The needle as it is once it has met whatever its tips are touching.
fn stopped(needles: [Needle], geysers: [Geyser], index: Int, now: Int) -> Needle {
  require 0 <= index < needles.size
  claim is_outcome(needles, geysers, index, now, result)

  needle = needles[index]
  if needle.is_settled() { return needle }
  if needle.front.is_warm() or needle.back.is_warm() or is_scalded(needle, geysers, now) {
    return Needle { ..needle.halted(:swallowed), melted_at: now }
  }

  Needle {
    ..needle,
    front: checked_tip(needles, index, :front),
    back: checked_tip(needles, index, :back),
  }
}

fn is_scalded(needle: Needle, geysers: [Geyser], now: Int) -> Bool {
  claim result == any_scalds(geysers, needle, now)

  geysers.any(geyser => geyser.first_scald(needle, now) == now)
}

fn checked_tip(needles: [Needle], index: Int, end: End) -> Tip {
  tip = needles[index].tip(end)
  if tip.fate == :growing and touches_ice(needles, index, end) {
    Tip { ..tip, fate: :struck }
  } else {
    tip
  }
}

fn touches_ice(needles: [Needle], index: Int, end: End) -> Bool {
  require 0 <= index < needles.size
  claim result == is_against_ice(needles, index, end)

  needle = needles[index]
  time = needle.born + needle.tip(end).reach
  for j, other in needles {
    if j != index and other.blocks(needle.line, needle.along(end), time) { return true }
  }

  false
}
