// A circle, such as a spring's or a geyser's, and where a line runs into it.
import ./geometry { Line, Spot, axis_length, grains_per_inch, point_scale }
import ./needle { End }

part proofs/circle

pub type Radius = Int where 1 <= it <= 500

pub data Circle { center: Spot, radius: Radius }

// A circle's edge needn't fall on a whole number of grains, so it's found to a 25th of an inch.
pub const edge_grains = grains_per_inch / 25

// Whether the point that's this many grains along a line is in the circle, or on its edge.
pub spec fn Circle.holds(self, line: Line, along: Int) -> Bool {
  opaque

  x = (line.origin.x - @center.x) * point_scale + line.axis.x * along
  y = (line.origin.y - @center.y) * point_scale + line.axis.y * along
  x * x + y * y <= @radius * @radius * point_scale * point_scale
}

// Whether one half of a line stays out of the circle, until it's within `edge_grains` of `limit`.
pub spec fn Circle.is_clear_until(self, line: Line, end: End, limit: Int?) -> Bool {
  every along: Int {
    if along * end.sign >= 0 and @holds(line, along) {
      limit is some(distance) and along * end.sign > distance - edge_grains
    }
  }
}

pub fn Circle.contains(self, spot: Spot) -> Bool {
  claim every line: Line {
    if line.origin == spot { result == @holds(line, 0) }
  }

  (x, y) = (spot.x - @center.x, spot.y - @center.y)
  x * x + y * y <= @radius * @radius
}

// How many grains it is from a line's origin to the circle, going toward one `end`. That's none if
// the line misses it, and is good to a 25th of an inch.
pub fn Circle.distance_along(self, line: Line, end: End) -> Int? {
  proved require not @holds(line, 0)
  claim if result is some(distance) { distance >= 1 and @holds(line, distance * end.sign) }
  claim @is_clear_until(line, end, result)

  (x, y) = (@center.x - line.origin.x, @center.y - line.origin.y)
  ahead = (x * line.axis.x + y * line.axis.y) * end.sign
  aside = x * line.axis.y - y * line.axis.x
  reach = @radius * axis_length
  chord = reach * reach - aside * aside
  root = max(chord, 0).isqrt()
  proof finds_the_edge(self, line, end.sign, ahead, chord, root)
  if ahead <= 0 or chord < 0 { return none }
  (ahead - root) * edge_grains
}
