// One needle of ice, and when it would strike another.
//
// Time is counted in ticks, and a growing tip moves one grain in each. So the ice that's n grains
// from a needle's seed was laid n ticks after the needle was born.
import ./geometry { Line, Point, coincide, grains_per_inch, meeting }

pub const needle_inches_per_second = 110
pub const ticks_per_second = needle_inches_per_second * grains_per_inch

pub table End | sign: Int {
  front       | 1
  back        | -1
}

pub fn End.other(self) -> End {
  if self == :front { :back } else { :front }
}

// An ancient tip belongs to the ice that was there before the dragon came, such as the shore.
pub type Fate = growing | struck | swallowed | breathless | taken_back | ancient

// `reach` is how many grains the tip is from the seed, and `warm_at` is the reach at which it would
// enter a spring.
pub data Tip { reach: Int = 0, fate: Fate = :growing, warm_at: Int? = none } where reach >= 0

// A needle that has been swallowed is gone from end to end after the tick `melted_at`, and one
// whose `puff` has been taken back is gone after `taken_back_at`. Both are still listed, since they
// are why any tips that struck them stopped.
pub data Needle {
  line: Line,
  born: Int,
  front: Tip,
  back: Tip,
  melted_at: Int? = none,
  puff: Int? = none,
  taken_back_at: Int? = none,
}

pub fn Needle.tip(self, end: End) -> Tip {
  if end == :front { @front } else { @back }
}

// How far along the needle's line a tip is.
pub fn Needle.along(self, end: End) -> Int {
  if end == :front { @front.reach } else { -@back.reach }
}

pub fn Needle.point(self, end: End) -> Point { @line.at(@along(end)) }

pub fn Needle.covers(self, along: Int) -> Bool { -@back.reach <= along <= @front.reach }

pub fn Needle.growing_tips(self) -> Int {
  (if @front.fate == :growing { 1 } else { 0 }) + (if @back.fate == :growing { 1 } else { 0 })
}

// A settled needle never grows or melts again.
pub fn Needle.is_settled(self) -> Bool { @growing_tips() == 0 }

pub fn Needle.is_standing(self) -> Bool { @melted_at is none and @taken_back_at is none }

// A firm needle can be the side of a pane, and is then there for good.
pub fn Needle.is_firm(self) -> Bool { @is_settled() and @is_standing() }

pub fn Needle.is_gone_by(self, time: Int) -> Bool {
  (@melted_at is some(gone) and gone < time) or (@taken_back_at is some(taken) and taken < time)
}

// A puff's number is used again once it's been taken back, so the needles that went then don't
// count.
pub fn Needle.is_from(self, puff: Int) -> Bool { @puff == puff and @taken_back_at is none }

pub fn Needle.is_ancient(self) -> Bool { @front.fate == :ancient and @back.fate == :ancient }

pub fn Needle.grown(self, ticks: Size) -> Needle {
  Needle { ..self, front: @front.grown(ticks), back: @back.grown(ticks) }
}

fn Tip.grown(self, ticks: Size) -> Tip {
  if @fate == :growing { Tip { ..self, reach: @reach + ticks } } else { self }
}

// The needle with any tips that were growing stopped where they are.
pub fn Needle.halted(self, fate: Fate) -> Needle {
  Needle { ..self, front: @front.halted(fate), back: @back.halted(fate) }
}

pub fn Needle.taken_back(self, now: Int) -> Needle {
  Needle { ..@halted(:taken_back), taken_back_at: now }
}

fn Tip.halted(self, fate: Fate) -> Tip {
  if @fate == :growing { Tip { ..self, fate } } else { self }
}

pub fn Tip.is_warm(self) -> Bool { @warm_at is some(limit) and @reach >= limit }

// Whether the needle's ice has got to a place on its line by a given time. For a time that's still
// to come, this supposes that nothing stops the tips that are growing.
pub spec fn Needle.has_reached(self, along: Int, time: Int) -> Bool {
  @born + max(along, -along) <= time
    and not (@melted_at is some(gone) and gone < time)
    and not (@taken_back_at is some(taken) and taken < time)
    and (along <= @front.reach or @front.fate == :growing)
    and (-along <= @back.reach or @back.fate == :growing)
}

fn Needle.reaches(self, along: Int, time: Int) -> Bool {
  claim result == @has_reached(along, time)

  if @is_gone_by(time) { return false }
  tip = if along >= 0 { @front } else { @back }
  @born + along.abs() <= time and (along.abs() <= tip.reach or tip.fate == :growing)
}

// Whether the needle's ice has got to a place on some other line by a given time.
pub spec fn Needle.has_blocked(self, line: Line, along: Int, time: Int) -> Bool {
  any own: Int {
    coincide(line, along, @line, own) and @has_reached(own, time)
  }
}

pub fn Needle.blocks(self, line: Line, along: Int, time: Int) -> Bool {
  claim result == @has_blocked(line, along, time)

  match meeting(line, @line) {
    :crossing(theirs, own) => along == theirs and @reaches(own, time)
    :same(offset) => @reaches(along - offset, time)
    :apart => false
  }
}

// Whether a tip would meet none of `other` before it had grown by `room`.
pub spec fn Needle.is_clear_of(self, other: Needle, end: End, room: Int) -> Bool {
  every along: Int {
    ahead = (if end == :front { along } else { -along }) - @tip(end).reach
    if 0 < ahead < room {
      not other.has_blocked(@line, along, @born + max(along, -along))
    }
  }
}

// How many grains a tip can grow before it strikes `other`, or none if it never would.
pub fn Needle.room_before(self, end: End, other: Needle) -> Int? {
  claim if result is some(room) { room >= 1 and @is_clear_of(other, end, room) }
  claim if result is none {
    every room: Int { @is_clear_of(other, end, room) }
  }

  reach = @tip(end).reach
  (distance, on_other) = match meeting(@line, other.line) {
    :apart => return none
    :crossing(own, theirs) => (own * end.sign, theirs)
    :same(offset) => {
      head_on = max(@head_on_distance(end, other, offset * end.sign), reach + 1)
      (head_on, head_on * end.sign - offset)
    }
  }

  if distance <= reach or not other.reaches(on_other, @born + distance) { return none }
  distance - reach
}

// How far from the seed a tip meets a needle on the same line, whose seed is `gap` grains ahead.
fn Needle.head_on_distance(self, end: End, other: Needle, gap: Int) -> Int {
  facing = other.tip(end.other())
  if_both_grow = (gap + other.born - @born).ceil_div(2)
  if facing.fate == :growing { if_both_grow } else { max(if_both_grow, gap - facing.reach) }
}
