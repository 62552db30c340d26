// Exact geometry, in whole numbers.
//
// Ice grows along ten crystal axes. Each is a whole-number vector that's exactly 25 long, so a
// length along one needs no square root. Lengths are counted in grains, which are so fine that any
// two lines cross a whole number of grains along each. So no crossing is ever rounded.
import math { pi }

part proofs/geometry

pub const axis_length = 25

// This is the least number that the cross product of any two different axes divides.
pub const point_scale = 47_477_430_000

pub const grains_per_inch = point_scale / axis_length

// Each axis is named for its angle in degrees.
pub table Axis | x: Int | y: Int {
  deg0         | 25     | 0
  deg16        | 24     | 7
  deg37        | 20     | 15
  deg53        | 15     | 20
  deg74        | 7      | 24
  deg90        | 0      | 25
  deg106       | -7     | 24
  deg127       | -15    | 20
  deg143       | -20    | 15
  deg164       | -24    | 7
}

// The axes are all within two degrees of being evenly spaced.
pub fn Axis.nearest(radians: F64) -> Axis {
  Axis.deg0.turned((radians / pi * 10.0).round().to_int_clamped())
}

// The axis that's this many further round, clockwise.
pub fn Axis.turned(self, steps: Int) -> Axis { Axis.all[(Int(self) + steps).floor_mod(10)] }

pub type Inches = Int where -2000 <= it <= 2000

// A place where a seed can fall, in inches from the middle of the lake.
pub data Spot { x: Inches, y: Inches }

// A place on a line. There are `point_scale` of its units to the inch.
pub data Point { x: Int, y: Int }

pub fn Spot.point(self) -> Point { Point { x: @x * point_scale, y: @y * point_scale } }

pub data Line { origin: Spot, axis: Axis }

// The point that's this many grains along the line from its origin.
pub fn Line.at(self, grains: Int) -> Point {
  claim result.x == @x_at(grains) and result.y == @y_at(grains)

  Point {
    x: @origin.x * point_scale + @axis.x * grains,
    y: @origin.y * point_scale + @axis.y * grains,
  }
}

// The same for claims, whose numbers can't overflow.
pub spec fn Line.x_at(self, grains: Int) -> Int { @origin.x * point_scale + @axis.x * grains }
pub spec fn Line.y_at(self, grains: Int) -> Int { @origin.y * point_scale + @axis.y * grains }

// Whether `along_a` grains along one line is the very same point as `along_b` along the other.
pub spec fn coincide(a: Line, along_a: Int, b: Line, along_b: Int) -> Bool {
  opaque

  a.origin.x * point_scale + a.axis.x * along_a == b.origin.x * point_scale + b.axis.x * along_b
    and a.origin.y * point_scale + a.axis.y * along_a
      == b.origin.y * point_scale + b.axis.y * along_b
}

// Two lines cross once, or never meet, or are one line whose second origin is `offset` grains along
// from the first.
pub type Meeting = crossing(along_a: Int, along_b: Int) | same(offset: Int) | apart

pub fn meeting(a: Line, b: Line) -> Meeting {
  claim every along_a: Int {
    every along_b: Int {
      coincide(a, along_a, b, along_b) == match result {
        :crossing(on_a, on_b) => along_a == on_a and along_b == on_b
        :same(offset) => along_a == along_b + offset
        :apart => false
      }
    }
  }

  (x, y) = (b.origin.x - a.origin.x, b.origin.y - a.origin.y)
  turn = a.axis.x * b.axis.y - a.axis.y * b.axis.x
  if turn != 0 {
    scale = point_scale / turn
    proof cross_once(a, b, scale)
    return :crossing((x * b.axis.y - y * b.axis.x) * scale, (x * a.axis.y - y * a.axis.x) * scale)
  }

  proof run_parallel(a, b)
  if x * a.axis.y != y * a.axis.x { return :apart }
  :same((x * a.axis.x + y * a.axis.y) * (grains_per_inch / axis_length))
}
