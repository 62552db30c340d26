// A pool that has frozen. The survey proposes pools, and `Pane.of` decides which can be panes.
import ./geometry { point_scale }
import ./needle { Needle }
import ./pool { Pool, Side, square_inch }
import ./shape { is_well_formed }

pub const largest_square_inches = 7500

pub type Pane { pub readonly pool: Pool }
  claim is_well_formed(@pool)
  claim is_small(@pool)

spec fn is_small(pool: Pool) -> Bool {
  0 < pool.doubled_area() <= 2 * 7500 * point_scale * point_scale
}

// There's firm ice along the whole of every side.
pub spec fn is_walled(pool: Pool, needles: [Needle]) -> Bool {
  every side in pool.boundary() {
    any needle in needles { is_wall(needle, side) }
  }
}

pub fn is_wall(needle: Needle, side: Side) -> Bool {
  spec has_stopped = needle.front.fate != :growing and needle.back.fate != :growing
  spec has_no_gap =
    -needle.back.reach <= min(side.from, side.to) and max(side.from, side.to) <= needle.front.reach
  spec is_there = needle.melted_at is none and needle.taken_back_at is none
  claim result == (needle.line == side.line and has_stopped and is_there and has_no_gap)

  needle.line == side.line
    and needle.is_firm()
    and needle.covers(side.from)
    and needle.covers(side.to)
}

pub fn Pane.of(pool: Pool, needles: [Needle]) -> Pane? {
  claim (result is not none)
    == (is_small(pool) and is_well_formed(pool) and is_walled(pool, needles))
  claim if result is some(pane) { pane.pool == pool }

  if not (0 < pool.area() <= largest_square_inches * square_inch) { return none }
  if not shape.is_sound(pool) { return none }
  for side in pool.sides() {
    if not needles.any(needle => is_wall(needle, side)) { return none }
  }

  Pane { pool }
}

// Whether some length of needle, and not just a corner, is a side of both.
pub spec fn share_an_edge(a: Pane, b: Pane) -> Bool {
  any own in a.pool.boundary() {
    any theirs in b.pool.boundary() { own.overlaps(theirs) }
  }
}

// Whether `edge` has some length, and all of it is along one of the pane's sides.
pub spec fn is_edge_of(pane: Pane, edge: Side) -> Bool {
  edge.from != edge.to and any side in pane.pool.boundary() {
    side.line == edge.line and side.spans(edge.from) and side.spans(edge.to)
  }
}

// A stretch of needle that's a side of both panes.
pub fn Pane.shared_edge(self, other: Pane) -> Side? {
  claim (result is not none) == share_an_edge(self, other)
  claim if result is some(edge) { is_edge_of(self, edge) and is_edge_of(other, edge) }

  their_sides = other.pool.sides()
  for own in @pool.sides() {
    if their_sides.first_where(side => own.overlaps(side)) is some(theirs) {
      return Side {
        line: own.line,
        from: max(own.low(), theirs.low()),
        to: min(own.high(), theirs.high()),
      }
    }
  }

  none
}
