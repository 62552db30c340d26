// Whether a pool is a closed shape with proper holes in it, so that its area means something.
import ./geometry { coincide, meeting }
import ./pool { Pool, Side, encloses, goes_round, shoelace, signed_area }

// Islands count against a pool's area, so each has to be a hole of its own inside the rim.
pub spec fn is_well_formed(pool: Pool) -> Bool {
  is_closed(pool.rim) and every i, island in pool.islands {
    is_hole_in(pool.rim, island)
      and every j, other in pool.islands { i == j or is_outside(other, island) }
  }
}

// Each side ends exactly where the next begins, and the last where the first begins.
spec fn is_closed(outline: [Side]) -> Bool {
  outline.size >= 3 and every i, side in outline {
    next = outline[if i + 1 < outline.size { i + 1 } else { 0 }]
    coincide(side.line, side.to, next.line, next.from)
  }
}

spec fn is_hole_in(rim: [Side], island: [Side]) -> Bool {
  is_closed(island)
    and shoelace(island) < 0
    and every side in island { starts_inside(rim, side) and is_clear_of(rim, side) }
}

spec fn is_outside(outline: [Side], island: [Side]) -> Bool {
  every side in island {
    not starts_inside(outline, side) and is_clear_of(outline, side)
  }
}

spec fn starts_inside(outline: [Side], side: Side) -> Bool {
  encloses(outline, side.line.x_at(side.from), side.line.y_at(side.from))
}

spec fn is_clear_of(outline: [Side], side: Side) -> Bool {
  every other in outline { not share_a_point(side, other) }
}

spec fn share_a_point(a: Side, b: Side) -> Bool {
  any on_a: Int {
    any on_b: Int {
      coincide(a.line, on_a, b.line, on_b) and a.spans(on_a) and b.spans(on_b)
    }
  }
}

pub fn is_sound(pool: Pool) -> Bool {
  claim result == is_well_formed(pool)

  if not closes(pool.rim) { return false }
  for i, island in pool.islands {
    if not floats_in(pool.rim, island) { return false }
    for j, other in pool.islands {
      if i != j and not floats_beside(other, island) { return false }
    }
  }

  true
}

fn closes(outline: [Side]) -> Bool {
  claim result == is_closed(outline)

  for i, side in outline {
    if not leads_to(side, outline[if i + 1 < outline.size { i + 1 } else { 0 }]) { return false }
  }

  outline.size >= 3
}

fn leads_to(side: Side, next: Side) -> Bool {
  claim result == coincide(side.line, side.to, next.line, next.from)

  match meeting(side.line, next.line) {
    :crossing(own, theirs) => side.to == own and next.from == theirs
    :same(offset) => side.to == next.from + offset
    :apart => false
  }
}

fn floats_in(rim: [Side], island: [Side]) -> Bool {
  claim result == is_hole_in(rim, island)

  closes(island)
    and signed_area(island) < 0
    and island.all(side => goes_round(rim, side.start()) and misses(rim, side))
}

fn floats_beside(outline: [Side], island: [Side]) -> Bool {
  claim result == is_outside(outline, island)

  island.all(side => not goes_round(outline, side.start()) and misses(outline, side))
}

fn misses(outline: [Side], side: Side) -> Bool {
  claim result == is_clear_of(outline, side)

  not outline.any(other => touch(side, other))
}

fn touch(a: Side, b: Side) -> Bool {
  claim result == share_a_point(a, b)

  match meeting(a.line, b.line) {
    :crossing(on_a, on_b) => {
      prove coincide(a.line, on_a, b.line, on_b)
      a.low() <= on_a <= a.high() and b.low() <= on_b <= b.high()
    }
    :same(offset) => {
      first = max(a.low(), b.low() + offset)
      prove coincide(a.line, first, b.line, first - offset) or not b.spans(first - offset)
      first <= min(a.high(), b.high() + offset)
    }
    :apart => false
  }
}
