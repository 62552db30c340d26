import shading { vec2 }
import ./reins { Reins }

test "a forecast comes true, even while an earlier puff is still racing" {
  var game = Game(2)
  game.blow(Aim { at: vec2(-250, 0), angle: 0, seed_count: 9 })
  game.step(F32(each(0.1, 1.0)))
  aim = Aim { at: vec2(-140, 30), angle: 0.3, seed_count: 7 }
  forecast = Forecast(game, aim)
  expect forecast.needles(game).size >= 6
  game.blow(aim)
  for _ in 0..150 { game.step(0.1) }
  expect game.lake.ice.needles == forecast.lake.ice.needles
  expect game.lake.ice.breath == forecast.lake.ice.breath
  expect game.lake.panes.size == forecast.lake.panes.size
}

test "a forecast follows the aim" {
  var game = Game(1), forecast: Forecast? = none
  refresh(edit forecast, game)
  expect forecast is none
  game.reins.point(vec2(0, 0))
  refresh(edit forecast, game)
  expect forecast?.lines.size == 3
  game.reins.draw_breath()
  game.step(2)
  refresh(edit forecast, game)
  expect forecast?.lines.size == 9
}

fn melted_count(lake: Lake) -> Int {
  lake.ice.needles.count(needle => needle.melted_at is not none)
}

test "a forecast keeps up with a geyser while the aim is held still, and comes true at any time" {
  var game = Game(8), forecast: Forecast? = none, melted = List<Int>(), costs = Set<Int>()
  game.reins = Reins { target: vec2(-125, 100), held: 2, angle: 0 }
  for _ in 0..28 {
    refresh(edit forecast, game)
    foreseen = forecast?.lake else panic("a breath is being held")
    melted.push(melted_count(foreseen))
    _ = costs.add(foreseen.ice.breath)

    var puffed = copy game
    puffed.release()
    for _ in 0..30 { puffed.step(1) }
    expect puffed.lake.ice == foreseen.ice and puffed.lake.panes.size == foreseen.panes.size
    game.step(0.5)
  }

  one_round = [0, 0, 1, 1, 1, 1, 1, 1, 1, 1, 1, 1, 1, 0]
  expect melted == one_round[..] + one_round
  expect costs.size > 1
}
