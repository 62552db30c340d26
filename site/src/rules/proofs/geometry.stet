// The algebra behind `meeting`.
part of geometry

spec fn turn_of(a: Axis, b: Axis) -> Int { a.x * b.y - a.y * b.x }

// This is why crossings fall on whole numbers: dividing by a cross product leaves nothing over.
proof fn turns_divide_the_scale(a: Axis, b: Axis) {
  claim turn_of(a, b) == 0 or point_scale / turn_of(a, b) * turn_of(a, b) == point_scale
}

// Cramer's rule, for s * (a_x, a_y) - u * (b_x, b_y) == point_scale * (x, y).
proof fn cramer(
  a_x: Int,
  a_y: Int,
  b_x: Int,
  b_y: Int,
  x: Int,
  y: Int,
  s: Int,
  u: Int,
  scale: Int,
) {
  require scale * (a_x * b_y - a_y * b_x) == point_scale
  claim (a_x * s - b_x * u == x * point_scale and a_y * s - b_y * u == y * point_scale)
    == (s == (x * b_y - y * b_x) * scale and u == (x * a_y - y * a_x) * scale)
}

proof fn cross_once(a: Line, b: Line, scale: Int) {
  require turn_of(a.axis, b.axis) != 0 and scale == point_scale / turn_of(a.axis, b.axis)

  spec x = b.origin.x - a.origin.x
  spec y = b.origin.y - a.origin.y
  claim every s: Int {
    every u: Int {
      coincide(a, s, b, u)
        == (s == (x * b.axis.y - y * b.axis.x) * scale
          and u == (x * a.axis.y - y * a.axis.x) * scale)
    }
  } by {
    // The scale is exact, as Cramer's rule needs it to be.
    turns_divide_the_scale(a.axis, b.axis)
    cramer(a.axis.x, a.axis.y, b.axis.x, b.axis.y, x, y, s, u, scale)
  }
}

proof fn run_parallel(a: Line, b: Line) {
  require turn_of(a.axis, b.axis) == 0

  spec x = b.origin.x - a.origin.x
  spec y = b.origin.y - a.origin.y
  claim every s: Int {
    every u: Int {
      coincide(a, s, b, u)
        == (x * a.axis.y == y * a.axis.x
          and s == u + (x * a.axis.x + y * a.axis.y) * (grains_per_inch / axis_length))
    }
  }
}
