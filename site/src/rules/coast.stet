// Lays ancient ice along a path of spots, for a shore or a floe.
import ./geometry { Axis, Line, Spot, meeting }
import ./pool { Side }

// The sides that go from each spot to the next.
pub fn path(spots: [Spot]) -> List<Side> {
  var sides = List<Side>()
  for k in 1..spots.size { sides.extend(legs(spots[k - 1], spots[k])) }
  sides
}

// The same, and then back to the first.
pub fn ring(spots: [Spot]) -> List<Side> { path(spots + spots[..1]) }

// Ice only runs along the axes, so the way between two spots bends once, and follows the axes on
// either side of the straight way.
fn legs(from: Spot, to: Spot) -> List<Side> {
  angle = F64(to.y - from.y).atan2(F64(to.x - from.x))
  axis = Axis.nearest(angle)
  (x, y) = (to.x - from.x, to.y - from.y)
  is_clockwise = (axis.x * y - axis.y * x > 0) == (axis.x * x + axis.y * y > 0)
  first = Line { origin: from, axis }
  second = Line { origin: to, axis: axis.turned(if is_clockwise { 1 } else { -1 }) }
  :crossing(out, back) = meeting(first, second) else panic("different axes always cross")
  both = [Side { line: first, from: 0, to: out }, Side { line: second, from: back, to: 0 }]
  both.filter(side => side.from != side.to)
}
