// A pool that has frozen. The survey proposes pools, and `Pane.of` decides which can be panes.
import ./geometry { coincide, meeting, point_scale }
import ./needle { Needle }
import ./pool { Pool, Side, square_inch }

pub const largest_square_inches = 7500

pub type Pane { pub readonly pool: Pool }
  claim is_closed(@pool.rim)
  claim is_small(@pool)

spec fn is_small(pool: Pool) -> Bool {
  0 < pool.doubled_area() <= 2 * 7500 * point_scale * point_scale
}

// Each side ends exactly where the next begins, and the last where the first begins.
spec fn is_closed(rim: [Side]) -> Bool {
  rim.size >= 3 and every i, side in rim {
    next = rim[if i + 1 < rim.size { i + 1 } else { 0 }]
    coincide(side.line, side.to, next.line, next.from)
  }
}

// There's firm ice along the whole of every side.
pub spec fn is_walled(pool: Pool, needles: [Needle]) -> Bool {
  every side in pool.rim + pool.islands {
    any needle in needles { is_wall(needle, side) }
  }
}

pub fn is_wall(needle: Needle, side: Side) -> Bool {
  needle.line == side.line
    and needle.is_firm()
    and needle.covers(side.from)
    and needle.covers(side.to)
}

pub fn Pane.of(pool: Pool, needles: [Needle]) -> Pane? {
  claim (result is not none)
    == (is_small(pool) and is_closed(pool.rim) and is_walled(pool, needles))
  claim if result is some(pane) { pane.pool == pool }

  if not (0 < pool.area() <= largest_square_inches * square_inch) or pool.rim.size < 3 {
    return none
  }

  for i, side in pool.rim {
    if not leads_to(side, pool.rim[if i + 1 < pool.rim.size { i + 1 } else { 0 }]) { return none }
  }

  for side in pool.sides() {
    if not needles.any(needle => is_wall(needle, side)) { return none }
  }

  Pane { pool }
}

fn leads_to(side: Side, next: Side) -> Bool {
  claim result == coincide(side.line, side.to, next.line, next.from)

  match meeting(side.line, next.line) {
    :crossing(own, theirs) => side.to == own and next.from == theirs
    :same(offset) => side.to == next.from + offset
    :apart => false
  }
}

// Whether some length of needle, and not just a corner, is a side of both.
pub spec fn share_an_edge(a: Pane, b: Pane) -> Bool {
  any own in a.pool.rim + a.pool.islands {
    any theirs in b.pool.rim + b.pool.islands { own.overlaps(theirs) }
  }
}

// A stretch of needle that's a side of both panes.
pub fn Pane.shared_edge(self, other: Pane) -> Side? {
  claim (result is not none) == share_an_edge(self, other)

  their_sides = other.pool.sides()
  for own in @pool.sides() {
    if their_sides.first_where(side => own.overlaps(side)) is some(theirs) {
      return Side {
        line: own.line,
        from: max(own.low(), theirs.low()),
        to: min(own.high(), theirs.high()),
      }
    }
  }

  none
}
