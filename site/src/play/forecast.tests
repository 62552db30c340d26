import shading { vec2 }

test "a forecast comes true, even while an earlier puff is still racing" {
  var game = Game(2)
  game.blow(Aim { at: vec2(-250, 0), angle: 0, seed_count: 9 })
  game.step(F32(each(0.1, 1.0)))
  aim = Aim { at: vec2(-140, 30), angle: 0.3, seed_count: 7 }
  forecast = Forecast(game, aim)
  expect forecast.needles(game).size >= 6
  game.blow(aim)
  for _ in 0..150 { game.step(0.1) }
  expect game.lake.ice.needles == forecast.lake.ice.needles
  expect game.lake.ice.breath == forecast.lake.ice.breath
  expect game.lake.panes.size == forecast.lake.panes.size
}

test "a forecast follows the aim" {
  var game = Game(1), forecast: Forecast? = none
  refresh(edit forecast, game)
  expect forecast is none
  game.reins.point(vec2(0, 0))
  refresh(edit forecast, game)
  expect forecast?.lines.size == 3
  game.reins.press()
  game.step(2)
  refresh(edit forecast, game)
  expect forecast?.lines.size == 9
}
