import ../rules/circle { Circle }
import ../rules/helpers { sown_needles }
import ../rules/needle { Needle }
import ./finale
import ./game { Outcome, unhelped }

fn gap_to(needle: Needle, circle: Circle) -> F32 {
  center = place.of_spot(circle.center)
  (Edge.along(needle).nearest(center) - center).length() - F32(circle.radius)
}

// A place is rounded to an inch here, so on the very edge of a pane it may seem to be just off it.
fn is_dry(game: Game, at: Vec2) -> Bool {
  not game.lake.is_open_water(place.nearest_spot(at).point())
    or game.lake.panes
      .flat_map(pane => pane.pool.sides())
      .any(side => (Edge.of(side).nearest(at) - at).length() < 1)
}

fn has_dry_feet(game: Game) -> Bool {
  kits = game.fox.lost_kits + game.fox.found_kits
  is_dry(game, game.fox.body.at) and kits.all(kit => is_dry(game, kit.body.at))
}

fn are_kits_within(game: Game, inches: Int) -> Bool {
  game.fox.found_kits.all(kit => place.inches_between(kit.body.at, game.fox.body.at) < inches)
}

// She's drawn on the last pane of her trail, or on the one before while she walks to their edge.
fn is_on_her_trail(game: Game) -> Bool {
  if game.fox.errand is :going_in | :home {
    return game.fox.pane() == game.chart.pane_at(game.chart.home)
  }

  (at, footholds) = (game.fox.body.at, game.fox.trail.footholds)
  footholds[max(footholds.size - 2, 0)..].any(foothold => {
    pool = foothold.pane.pool
    pool.contains(place.nearest_spot(at).point())
      or pool.sides().any(side => (Edge.of(side).nearest(at) - at).length() < 1)
  })
}

test "the dragon can win each night, and the rules hold when they're measured in inches" {
  set_time_limit(2m)
  number = each(1..=20)
  var game = Game(number, is_upright: each(false, true)), instinct = Instinct(number)
  var players_outcome = Outcome.playing
  while game.fox.errand != :home and game.time() < 200 {
    instinct.steer(edit game, 0.1)
    if game.fox.errand == :going_in {
      var twin = unhelped(game)
      twin.step(0.1)
      players_outcome = twin.outcome
    }

    game.step(0.1)
    expect has_dry_feet(game)
    expect is_on_her_trail(game)
    expect are_kits_within(game, 200)
  }

  visited = game.fox.trail.footholds.map(foothold => foothold.position)
  expect game.chart.kits.all(at => visited.has(game.chart.pane_at(at)))
  spare = game.lake.ice.breath - finale.breath
  share = F64(spare) / F64(game.chart.lake.ice.breath)
  stars = if share >= 0.4 { 3 } else if share >= 0.2 { 2 } else { 1 }
  expect players_outcome == :home(stars, spare / grains_per_foot)
  expect game.outcome == :home(none, spare / grains_per_foot)
  ice = game.lake.ice
  springs = ice.springs.map(spring => spring.circle)
  var laid: F32 = 0
  for needle in sown_needles(ice) {
    laid += (Edge.along(needle).to - Edge.along(needle).from).length()
    expect springs.all(circle => gap_to(needle, circle) > -0.05)
    if needle.melted_at is some(time) {
      awake = ice.geysers.filter(geyser => geyser.is_awake(time)).map(geyser => geyser.circle)
      expect (springs + awake).any(circle => gap_to(needle, circle) < 0.05)
    }
  }

  expect (F64(laid) / 12.0 - F64(ice.full_breath - ice.breath) / F64(grains_per_foot)).abs() < 0.01

  for _ in 0..20 {
    game.step(0.1)
    expect has_dry_feet(game)
  }

  expect are_kits_within(game, 35)
}

// Hasty puffs near springs leave loose ends, bent panes and floating rings, which careful play
// doesn't.
test "however wildly the dragon puffs, every fox keeps its feet dry and the night ends" {
  set_time_limit(2m)
  seed = each(0..88)
  var game = Game(2 + seed % 11), rng = random.new(seed)
  while game.outcome == :playing and game.time() < 600 {
    game.reins.point(game.fox.body.at + direction(F32(rng.normal())) * F32(rng.between(0, 260)))
    game.reins.draw_breath()
    if rng.chance(0.2) { game.release() }
    game.step(0.1)
    expect has_dry_feet(game)
    expect is_on_her_trail(game)
  }

  expect game.outcome != :playing
}

test "the kits don't take a short cut over the water to join the line" {
  var game = Game(7, is_upright: true), instinct = Instinct(8)
  while game.outcome == :playing {
    instinct.steer(edit game, 0.033)
    game.step(0.033)
    expect game.fox.found_kits.all(kit => is_dry(game, kit.body.at))
  }
}

test "among geysers the dragon holds its breath until a puff will be as good as it imagined" {
  set_time_limit(2m)
  var game = Game(9), instinct = Instinct(each(0..3)), longest_wait: F32 = 0
  while game.outcome == :playing and game.time() < 200 {
    (before, best) = (copy game, copy instinct.ideas.max_by(idea => idea.worth))
    longest_wait = max(longest_wait, instinct.flown)
    instinct.steer(edit game, 0.1)
    if game.puff_count > before.puff_count and best is some(idea) {
      frontier = frontier_of(before.lake, before.chart) else panic("the floor isn't finished")
      expect frontier.worth_of(idea.aim, before, 0) >= idea.worth
      expect before.aim()?.seed_count == idea.aim.seed_count
    }

    game.step(0.1)
  }

  expect game.outcome is :home(_, _) and longest_wait > 2.5
}
