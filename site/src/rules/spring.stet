// A warm spring, which swallows any needle that grows into its circle.
import ./geometry { Line, Spot, axis_length, grains_per_inch, point_scale }
import ./needle { End }

part proofs/spring

pub type Radius = Int where 1 <= it <= 500

pub data Spring { center: Spot, radius: Radius }

// A circle's edge needn't fall on a whole number of grains, so it's found to a 25th of an inch.
pub const edge_grains = grains_per_inch / 25

// Whether the point that's this many grains along a line is in the circle, or on its edge.
pub spec fn Spring.holds(self, line: Line, along: Int) -> Bool {
  opaque

  x = (line.origin.x - @center.x) * point_scale + line.axis.x * along
  y = (line.origin.y - @center.y) * point_scale + line.axis.y * along
  x * x + y * y <= @radius * @radius * point_scale * point_scale
}

// Whether one half of a line stays out of the circle, until it's within `edge_grains` of `limit`.
pub spec fn Spring.is_cold_until(self, line: Line, sign: Int, limit: Int?) -> Bool {
  every along: Int {
    if along * sign >= 0 and @holds(line, along) {
      limit is some(distance) and along * sign > distance - edge_grains
    }
  }
}

pub fn Spring.warms(self, spot: Spot) -> Bool {
  claim every line: Line {
    if line.origin == spot { result == @holds(line, 0) }
  }

  (x, y) = (spot.x - @center.x, spot.y - @center.y)
  x * x + y * y <= @radius * @radius
}

// How many grains it is from a line's origin to the circle, going forward if `sign` is 1 and
// backward if it's -1. That's none if the line misses it, and is good to a 25th of an inch.
pub fn Spring.distance_along(self, line: Line, sign: Int) -> Int? {
  proved require (sign == 1 or sign == -1) and not @holds(line, 0)
  claim if result is some(distance) { distance >= 1 and @holds(line, distance * sign) }
  claim @is_cold_until(line, sign, result)

  (x, y) = (@center.x - line.origin.x, @center.y - line.origin.y)
  ahead = (x * line.axis.x + y * line.axis.y) * sign
  aside = x * line.axis.y - y * line.axis.x
  reach = @radius * axis_length
  chord = reach * reach - aside * aside
  root = max(chord, 0).isqrt()
  proof finds_the_edge(self, line, sign, ahead, chord, root)
  if ahead <= 0 or chord < 0 { return none }
  (ahead - root) * edge_grains
}

// Whether a place is in the circle, and is a whole number of 25ths of an inch along its line.
pub spec fn Spring.catches(self, line: Line, along: Int) -> Bool {
  opaque

  along % edge_grains == 0 and @holds(line, along)
}

// This is `distance_along` for a line whose origin may be in the circle.
pub fn Spring.first_catch(self, line: Line, end: End) -> Int? {
  claim if result is some(distance) {
    distance >= 0 and @catches(line, if end == :front { distance } else { -distance })
  }

  claim every along: Int {
    out = if end == :front { along } else { -along }
    if out >= 0 and @catches(line, along) { result is some(distance) and distance <= out }
  }

  claim @is_cold_until(line, end.sign, result)

  if @warms(line.origin) { 0 } else { @distance_along(line, end.sign) }
}
