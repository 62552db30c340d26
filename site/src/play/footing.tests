import shading { vec2 }
import ../rules/coast
import ../rules/geometry { Spot }

test "the way across an L goes round its corner" {
  corners = [(0, 0), (100, 0), (100, 10), (10, 10), (10, 100), (0, 100)]
  pool = Pool { rim: coast.ring(corners.map(((x, y)) => Spot { x, y })) }
  expect way_across(pool, vec2(100, 5), vec2(0, 5)) == [vec2(0, 5)]
  expect way_across(pool, vec2(100, 5), vec2(5, 100)) == [vec2(0, 0), vec2(5, 100)]
  expect seat(pool) == vec2(0, 0)
}

test "the way along a long pane goes round a narrow inlet" {
  corners = [(0, 0), (101, 0), (101, 17), (109, 17), (109, 0), (320, 0), (320, 20), (0, 20)]
  pool = Pool { rim: coast.ring(corners.map(((x, y)) => Spot { x, y })) }
  expect way_across(pool, vec2(0, 10), vec2(320, 10)).any(at => at.y >= 17)
}
