// A warm spring, which swallows any needle that grows into its circle.
import ./geometry { Line, Spot, axis_length, grains_per_inch }

pub type Radius = Int where 1 <= it <= 500

pub data Spring { center: Spot, radius: Radius }

pub fn Spring.warms(self, spot: Spot) -> Bool {
  (x, y) = (spot.x - @center.x, spot.y - @center.y)
  x * x + y * y <= @radius * @radius
}

// How many grains it is from a line's origin to the circle, going forward if `sign` is 1 and
// backward if it's -1. That's none if the line misses it, and is good to a 25th of an inch.
pub fn Spring.distance_along(self, line: Line, sign: Int) -> Int? {
  (x, y) = (@center.x - line.origin.x, @center.y - line.origin.y)
  ahead = (x * line.axis.x + y * line.axis.y) * sign
  aside = x * line.axis.y - y * line.axis.x
  reach = @radius * axis_length
  if ahead <= 0 or aside.abs() > reach { return none }
  (ahead - (reach * reach - aside * aside).isqrt()) * (grains_per_inch / axis_length)
}
