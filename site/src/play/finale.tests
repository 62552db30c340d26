import ./game { Game }
import ./instinct { Instinct }

test "the finale freezes most of the lake, and leaves the score as it was" {
  var game = Game(each(1, 7, 9, 10)), instinct = Instinct(7)
  while game.outcome == :playing {
    instinct.steer(edit game, 0.2)
    game.step(0.2)
  }

  outcome = game.outcome
  for _ in 0..40 { game.step(0.5) }
  expect game.is_still() and game.outcome == outcome
  expect game.lake.panes.sum(pane => pane.pool.area()) * 100 / game.lake.shore.area() >= 70
}
