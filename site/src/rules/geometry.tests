test "every axis has the same length, so a grain is as long on each" {
  axis = each(Axis.all)
  expect axis.x * axis.x + axis.y * axis.y == axis_length * axis_length
}

test "an angle snaps to the nearest axis, whichever way it points" {
  expect Axis.nearest(0.1) == :deg0
  expect Axis.nearest(0.65) == :deg37
  expect Axis.nearest(-0.3) == :deg164
  expect Axis.nearest(pi * 1.5) == :deg90
}

test "a 3-4-5 triangle's sides meet where they should" {
  slope = Line { origin: Spot { x: 0, y: 0 }, axis: :deg37 }
  upright = Line { origin: Spot { x: 40, y: 0 }, axis: :deg90 }
  expect meeting(slope, upright) == :crossing(50 * grains_per_inch, 30 * grains_per_inch)
  expect meeting(slope, Line { ..slope, origin: Spot { x: 4, y: 3 } }) == :same(5 * grains_per_inch)
  expect meeting(slope, Line { ..slope, origin: Spot { x: 4, y: 4 } }) == :apart
}

test "lines meet at exactly the same point of each" (a: Line, b: Line) {
  match meeting(a, b) {
    :crossing(along_a, along_b) => expect a.at(along_a) == b.at(along_b)
    :same(offset) => expect a.at(offset) == b.origin.point()
    :apart => expect a.axis == b.axis
  }
}
