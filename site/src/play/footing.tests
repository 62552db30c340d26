import shading { vec2 }
import ../rules/coast
import ../rules/geometry { Point, Spot, point_scale }

test "the way across an L goes round its corner" {
  corners = [(0, 0), (100, 0), (100, 10), (10, 10), (10, 100), (0, 100)]
  pool = Pool { rim: coast.ring(corners.map(((x, y)) => Spot { x, y })) }
  expect way_across(pool, vec2(100, 5), vec2(0, 5)) == [vec2(0, 5)]
  expect way_across(pool, vec2(100, 5), vec2(5, 100)) == [vec2(0, 0), vec2(5, 100)]
  expect seat(pool) == vec2(0, 0)
}

test "the way along a long pane goes round a narrow inlet" {
  corners = [(0, 0), (101, 0), (101, 17), (109, 17), (109, 0), (320, 0), (320, 20), (0, 20)]
  pool = Pool { rim: coast.ring(corners.map(((x, y)) => Spot { x, y })) }
  expect way_across(pool, vec2(0, 10), vec2(320, 10)).any(at => at.y >= 17)
}

// A pane like a comb, with sloping teeth of any width and length, and inlets between them.
fn comb(teeth: [(u8, u8)]) -> Pool {
  var corners: List<Spot> = [Spot { x: 0, y: 300 }], x = 0
  for (width, top) in teeth {
    corners.push(Spot { x, y: top })
    x += 1 + Int(width)
    corners.push(Spot { x, y: Int(top) + width % 4 * 10 })
  }

  Pool { rim: coast.ring(corners + [Spot { x, y: 300 }]) }
}

fn is_underfoot(pool: Pool, at: Vec2) -> Bool {
  (x, y) = (F64(at.x) * F64(point_scale), F64(at.y) * F64(point_scale))
  pool.contains(Point { x: x.to_int_clamped(), y: y.to_int_clamped() })
    or pool.rim.any(side => (Edge.of(side).nearest(at) - at).length() < 0.05)
}

test "there's a way from any side to any other, or to the seat, and all of it is on the pane" (
  teeth: [(u8, u8); 6],
  start: u8,
) {
  pool = comb(teeth)
  places = pool.rim.map(place.middle_of) + [seat(pool)]
  for goal in places {
    var from = places[start % places.size]
    for to in way_across(pool, copy from, goal) {
      expect 200.all_below(k => is_underfoot(pool, from.mix(to, F32(k) / 200)))
      from = to
    }

    expect from == goal
  }
}
