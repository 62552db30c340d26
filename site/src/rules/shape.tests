import ./helpers { box }

fn hole(left: Int, top: Int, right: Int, bottom: Int) -> List<Side> {
  box(left, top, right, bottom).reversed().map(side => side.reversed())
}

fn can_float(islands: List<List<Side>>) -> Bool {
  is_sound(Pool { rim: box(0, 0, 100, 100), islands })
}

test "an island has to be closed, go counterclockwise, and lie inside the rim" {
  expect can_float([hole(10, 10, 70, 70)])
  expect not can_float([hole(10, 10, 70, 70)[..3]])
  expect not can_float([box(10, 10, 70, 70)])
  expect not can_float([hole(110, 10, 170, 70)])
  expect not can_float([hole(each(-10, 0), 10, 70, 70)])
}

test "no ice is counted as two islands" {
  first = hole(30, 30, 60, 60)
  expect can_float([first, hole(61, 30, 90, 60)])
  expect not can_float([first, first])
  expect not can_float([first, each(hole(40, 40, 50, 50), hole(20, 20, 70, 70))])

  // These two cross, though neither has a corner inside the other.
  expect not can_float([first, hole(10, 40, 90, 50)])
}
