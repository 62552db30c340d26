test "the dragon comes to face its target from a breath away, at the angle that's asked for" {
  angle = F32(each(0, 2, -3))
  var dragon = Dragon(vec2(-300, -200))
  for _ in 0..180 {
    dragon.step(Reins { target: vec2(100, 50), angle }, vec2(0, 0), 1.0 / 60.0)
  }

  expect (dragon.joints[0] + direction(angle) * 150 - vec2(100, 50)).length() < 2
  expect turn_between(dragon.heading, angle).abs() < 0.02
}
