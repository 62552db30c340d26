// A geyser, which is a spring for part of each round, and plain water for the rest.
import ./circle { Circle, edge_grains }
import ./geometry { Line }
import ./needle { End, Needle, ticks_per_second }

// A round is a sleep, and then a spell awake.
pub const sleep_ticks = 4 * ticks_per_second
pub const round_ticks = 7 * ticks_per_second

// A number of ticks into a round.
pub type Phase = Int where 0 <= it < round_ticks

// `head_start` is its phase when the night begins. `capped_in` is the round in whose sleep it was
// capped, so a capped geyser still knows when it used to be awake.
pub data Geyser { circle: Circle, head_start: Phase = 0, capped_in: Int? = none }

pub fn Geyser.is_capped(self) -> Bool { @capped_in is not none }

pub fn Geyser.phase(self, time: Int) -> Phase { (time + @head_start).floor_mod(round_ticks) }

fn Geyser.round(self, time: Int) -> Int { (time + @head_start).floor_div(round_ticks) }

// It sleeps for 4 seconds of every 7, and is awake for the other 3, until it's capped.
pub spec fn Geyser.erupts(self, time: Int) -> Bool {
  opaque

  seconds = (time + @head_start).floor_div(ticks_per_second)
  seconds.floor_mod(7) >= 4 and not (@capped_in is some(last) and seconds >= last * 7)
}

pub fn Geyser.is_awake(self, time: Int) -> Bool {
  claim result == @erupts(time)

  @first_awake(time) == time
}

// The first tick at which it's awake, from `time` on.
pub fn Geyser.first_awake(self, time: Int) -> Int? {
  claim if result is some(first) { first >= time and @erupts(first) }
  claim every tick: Int {
    if tick >= time and @erupts(tick) { result is some(first) and first <= tick }
  }

  if @capped_in is some(last) and @round(time) >= last { return none }
  time + max(sleep_ticks - @phase(time), 0)
}

// The first tick after `time` at which a round begins, and so a sleep.
pub fn Geyser.next_round(self, time: Int) -> Int { time + round_ticks - @phase(time) }

// The first tick after `time` at which it wakes.
pub fn Geyser.next_waking(self, time: Int) -> Int? {
  claim if result is some(next) { next > time and @erupts(next) and not @erupts(next - 1) }
  claim every tick: Int {
    if tick > time and @erupts(tick) and not @erupts(tick - 1) {
      result is some(next) and next <= tick
    }
  }

  @first_awake(if @is_awake(time) { @next_round(time) } else { time })
}

// The first tick from `time` on at which the geysers are all asleep. Three may never be.
pub fn first_lull(geysers: [Geyser], time: Int) -> Int? {
  claim if result is some(lull) { lull >= time and are_asleep(geysers, lull) }
  claim if are_asleep(geysers, time) { result == time }

  // A later lull begins as one of them falls asleep, and comes again in every round.
  starts = [time] + geysers.map(geyser => geyser.next_round(time))
  starts.filter(start => not geysers.any(geyser => geyser.is_awake(start))).min()
}

spec fn are_asleep(geysers: [Geyser], time: Int) -> Bool {
  every geyser in geysers { not geyser.erupts(time) }
}

// Whether the geyser is awake at some time, with part of the needle in its circle.
pub spec fn Geyser.scalds(self, needle: Needle, time: Int) -> Bool {
  @erupts(time) and any along: Int {
    catches(@circle, needle.line, along) and needle.has_reached(along, time)
  }
}

// The first tick at which it scalds the needle, from `time` on, if nothing else stops the tips.
pub fn Geyser.first_scald(self, needle: Needle, time: Int) -> Int? {
  claim if result is some(first) { first >= time and @scalds(needle, first) }
  claim every tick: Int {
    if tick >= time and @scalds(needle, tick) { result is some(first) and first <= tick }
  }

  (front, back) = (@entered_at(needle, :front), @entered_at(needle, :back))
  entered = if front is some(tick) { min(tick, back else tick) } else { try back }
  first = try @first_awake(max(time, entered))
  if needle.is_gone_by(first) { none } else { first }
}

// The tick at which one end of a needle got into the circle, or will if nothing stops it.
fn Geyser.entered_at(self, needle: Needle, end: End) -> Int? {
  (distance, tip) = (try first_catch(@circle, needle.line, end), needle.tip(end))
  if distance <= tip.reach or tip.fate == :growing { needle.born + distance } else { none }
}

// Whether a place is in a geyser's circle, and is a whole number of 25ths of an inch along its
// line.
pub spec fn catches(circle: Circle, line: Line, along: Int) -> Bool {
  opaque

  along % edge_grains == 0 and circle.holds(line, along)
}

// This is `Circle.distance_along` for a line whose origin may be in the circle, since a seed can
// sprout in a geyser that's asleep.
pub fn first_catch(circle: Circle, line: Line, end: End) -> Int? {
  claim if result is some(distance) {
    distance >= 0 and catches(circle, line, if end == :front { distance } else { -distance })
  }

  claim every along: Int {
    out = if end == :front { along } else { -along }
    if out >= 0 and catches(circle, line, along) { result is some(distance) and distance <= out }
  }

  claim circle.is_clear_until(line, end, result)

  if circle.contains(line.origin) { 0 } else { circle.distance_along(line, end) }
}

pub spec fn Geyser.sleeps_from(self, now: Int) -> Bool {
  every time: Int { time < now or not @erupts(time) }
}

pub fn Geyser.capped(self, now: Int) -> Geyser {
  proved require not @erupts(now)
  claim result.is_capped() and result.carries_on_from(self)
  claim @is_capped() or result.sleeps_from(now)
  claim every time: Int {
    if time <= now { result.erupts(time) == @erupts(time) }
  }

  Geyser { ..self, capped_in: @capped_in else @round(now) }
}

// A geyser keeps its place and its rhythm, and a cap never comes off.
pub spec fn Geyser.carries_on_from(self, earlier: Geyser) -> Bool {
  @circle == earlier.circle
    and @head_start == earlier.head_start
    and (earlier.capped_in is none or @capped_in == earlier.capped_in)
}
