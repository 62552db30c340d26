import random
import shading { Vec2, vec2 }
import ../rules/geyser { Geyser }
import ../rules/helpers { box, geyser_at, inch, line, second, sown_needles }
import ../rules/needle { Needle }
import ./happening { Kind }
import ./place

// `time` has to be a whole number of frames.
fn pass_time(edit game: Game, time: Duration, frame_rate: Int = 16) {
  expect time.ms() * frame_rate % 1000 == 0
  for _ in 0..time.ms() * frame_rate / 1000 { game.step(1 / F32(frame_rate)) }
}

// Holds a breath for a while, and then blows it eastward.
fn blow(edit game: Game, at: Vec2, held: Duration = 2s, frame_rate: Int = 16) {
  game.reins.point(at)
  game.reins.draw_breath()
  game.reins.point(at + vec2(100, 0))
  pass_time(edit game, held, frame_rate)
  game.release()
}

test "a tap drops three seeds, and a held breath nine, round the place that was pressed" {
  (held, count) = each((0s, 3), (2s, 9))
  var game = Game(1)
  blow(edit game, vec2(-100, 40), held)
  expect game.falling.size == count
  offsets = game.falling.map(seed => (place.of_spot(seed.line.origin) - vec2(-100, 40)).abs())
  expect offsets.all(offset => offset.x < 104 and offset.y < 62)
}

test "letting go without pressing doesn't puff" {
  var game = Game(1)
  game.reins.point(vec2(0, 0))
  game.release()
  expect game.falling.is_empty()
}

test "the same puffs make the same ice at any frame rate" {
  night = each(2, 9, 10)
  var ices = [4, 64].map(rate => {
    var game = Game(night)
    for x in [-300.0, -120.0, 150.0] { blow(edit game, vec2(F32(x), -90), frame_rate: rate) }
    pass_time(edit game, 8s, rate)
    (game.lake.ice, game.lake.panes.size)
  })

  expect ices[0] == ices[1]
  expect ices[0].1 > 10
}

// Where README.md tells a newcomer to puff, which is two of the fox's lengths ahead of her.
pub fn ahead_of_the_fox(game: Game) -> Vec2 { game.fox.body.at + vec2(110, 0) }

// Lets a puff freeze, and the fox walk as far as she can. Returns how long that took.
pub fn wait_for_the_fox(edit game: Game) -> Duration {
  var waited = 0s
  while game.outcome == :playing and (waited < 5s or game.fox.errand != :waiting) {
    pass_time(edit game, 1s, frame_rate: 10)
    waited += 1s
  }

  waited
}

test "README.md's way wins the first night, even with an unsteady hand" {
  var game = Game(1), rng = random.new(each(0..100))
  while game.outcome == :playing and game.puff_count < 30 {
    slip = vec2(F32(rng.between(-20, 20)), F32(rng.between(-20, 20)))
    blow(edit game, ahead_of_the_fox(game) + slip)
    _ = wait_for_the_fox(edit game)
  }

  expect game.outcome is :home(some(_), _)
}

test "the fox is stranded once the breath is gone, and no more seeds fall" {
  var game = Game(1)
  for k in 0..60 {
    blow(edit game, vec2(F32(k % 10 * 60 - 150), F32(k / 10 * 70 - 175)), frame_rate: 2)
  }

  pass_time(edit game, 20s)
  expect game.outcome == :stranded
  blow(edit game, vec2(-350, 0))
  expect game.falling.is_empty()
}

test "each tip that strikes, each needle that melts and each pane is noted once" {
  var game = Game(2), noted = Map<Int, Kind>()
  blow(edit game, vec2(-150, 10))
  for _ in 0..10 {
    pass_time(edit game, 1s)
    for recent in game.journal.happenings { noted[recent.serial] = recent.kind }
  }

  needles = game.lake.ice.needles
  melted_count = needles.count(needle => needle.melted_at is not none)
  expect melted_count > 0 and noted.count((_, kind) => kind == :melted) == melted_count
  tips = needles.flat_map(needle => [needle.front, needle.back])
  expect noted.count((_, kind) => kind == :struck) == tips.count(tip => tip.fate == :struck)
  expect noted.count((_, kind) => kind is :froze(_)) == game.lake.panes.size - 2
}

// There's an 80-inch square of water between the fox and her home. The last of the breath closes it
// at 5 seconds.
fn last_gap(geysers: [Geyser]) -> Game {
  ledges = box(-120, -40, -40, 40) + box(40, -40, 120, 40)
  lake = Lake(box(-200, -200, 200, 200), ledges, [], 160 * inch, geysers: geysers)
  chart = Chart {
    lake,
    half_size: vec2(200, 200),
    start: vec2(-80, 0),
    home: vec2(80, 0),
    den: vec2(100, 0),
    kits: [],
  }

  falling = [-40, 40].map(y => Seed { line: line(0, y, :deg0), lands_at: 5 * second - 40 * inch })
  Game { ..Game(1), chart, lake, fox: Fox(chart), falling }
}

// These three are in the last gap, and never all sleep.
fn restless_geysers() -> List<Geyser> {
  [0, 2, 4].map(k => geyser_at(k * 5, 0, 5, head_start: k * second))
}

test "a night isn't lost while a pool is still going to freeze" {
  rate = each(1, 16, 64)
  var game = last_gap([geyser_at(0, 0, 30)])
  while game.outcome == :playing and game.time() < 30 {
    expect (game.lake.ice.breath == 0) == (game.time() >= 5)
    expect game.lake.panes.size == if game.time() < 7 { 2 } else { 3 }
    game.step(1 / F32(rate))
  }

  expect game.outcome == :home(1, 0)
}

test "a night is lost if its last pool's geysers never all sleep" {
  var game = last_gap(restless_geysers())
  pass_time(edit game, 5s)
  expect game.outcome == :stranded
}

test "a night earns stars just when it's won, and the dragon has made no puff of its own by then" {
  (puffer, is_taken_back, is_late) =
    (each(Puffer.player, :dragon), each(true, false), each(true, false))
  var game = last_gap([])
  if is_late { pass_time(edit game, 30s) }

  // These seeds fall on land.
  game.blow(Aim { at: vec2(900, 0), angle: 0, seed_count: 3 }, puffer: puffer)
  if is_taken_back { game.take_back() }
  expect is_late or game.outcome == :playing
  pass_time(edit game, 30s)
  expect game.outcome == :home(if puffer == :player or is_late { some(1) } else { none }, 0)
}

// The same game, as if the player had made all its puffs.
pub fn unhelped(game: Game) -> Game { Game { ..game, was_helped: false } }

// Each happening of some kind in the next while, by the second in which it came.
fn seconds_of(kind: Kind, take game: Game, seconds: Int) -> List<Int> {
  var noted = Map<Int, Int>()
  for _ in 0..seconds {
    pass_time(edit game, 1s)
    for recent in game.journal.happenings.filter(recent => recent.kind == kind) {
      noted[recent.serial] = recent.time.to_int_clamped()
    }
  }

  noted.values()
}

test "each eruption and each cap is noted once, and a capped geyser is quiet" {
  game = last_gap([geyser_at(0, 0, 30), geyser_at(0, 150, 30, head_start: 2 * second)])
  expect seconds_of(:erupted, game, 10) == [2, 4, 9]
  alone = last_gap([geyser_at(0, 0, 30)])
  expect seconds_of(:erupted, alone, 20) == [4]
  expect seconds_of(:capped, alone, 20) == [7]
}

test "a needle that two geysers swallow at once is noted once" {
  twins = [-5, 5].map(x => geyser_at(x, 40, 20, head_start: 6 * second + 20 * inch))
  expect seconds_of(:melted, last_gap(twins), 20) == [4]
}

// Puffs in quick succession all the way across a lake. This gives the grains of breath that are
// left, how many needles were sown and how many melted, and the area of all the panes.
fn hasty_night(night: Int) -> (Int, Int, Int, Int) {
  var game = Game(night)
  for k in 0..12 {
    game.blow(Aim {
      at: vec2(F32(k * 60 - 330), F32(k % 3 * 50 - 50)),
      angle: F32(k),
      seed_count: 3 + k % 7,
    })

    pass_time(edit game, 1s)
  }

  pass_time(edit game, 10s)
  sown = sown_needles(game.lake.ice)
  melted_count = sown.count(needle => needle.melted_at is not none)
  (game.lake.ice.breath, sown.size, melted_count, game.lake.panes.sum(pane => pane.pool.area()))
}

// These figures were recorded from the game, so any change to how ice grows shows up here.
test "twelve hasty puffs leave the recorded breath, needles and panes on each of five nights" {
  expect hasty_night(1) == (4, 67, 0, 13203887384952418)
  expect hasty_night(2) == (812167760022, 56, 4, 11131580033988062)
  expect hasty_night(7) == (5365555884741, 64, 13, 10275515022756244)
  expect hasty_night(9) == (2533802884939, 63, 9, 6429122266765028)
  expect hasty_night(10) == (6987380095022, 57, 13, 5789826443835200)
}

// ## Taking back

fn tap(edit game: Game, x: F32, y: F32 = 0) {
  game.blow(Aim { at: vec2(x, y), angle: 0, seed_count: 3 })
}

// The needles that have been sown, and are still there.
fn standing(game: Game) -> List<Needle> {
  sown_needles(game.lake.ice).filter(needle => needle.is_standing())
}

fn racing_count(game: Game) -> Int { standing(game).count(needle => not needle.is_settled()) }

test "a puff that's taken back at once never lands" {
  var game = Game(1)
  tap(edit game, 0)
  pass_time(edit game, 200ms, frame_rate: 10)
  game.take_back()
  pass_time(edit game, 10s)
  expect game.lake.ice.needles == game.chart.lake.ice.needles
  expect game.lake.ice.breath == 750 * grains_per_foot
}

test "racing needles vanish with all their cost, and the same tap then comes to the same" {
  var game = Game(1), first_time = Game(1)
  tap(edit game, 0)
  pass_time(edit game, 1500ms, frame_rate: 10)

  // One of the three has already struck the others.
  expect standing(game).size == 3 and racing_count(game) == 2 and game.breath_feet() == 702
  game.take_back()
  for _ in 0..2 {
    expect standing(game).is_empty() and game.lake.panes == game.chart.lake.panes
    expect game.lake.ice.breath == 750 * grains_per_foot
    pass_time(edit game, 10s)
  }

  tap(edit game, 0)
  tap(edit first_time, 0)
  pass_time(edit game, 10s)
  pass_time(edit first_time, 10s)
  expect standing(game).size == 3 and game.lake.panes.size == 3 and game.breath_feet() == 664
  expect standing(game).map(needle => Needle { ..needle, born: 0 })
    == standing(first_time).map(needle => Needle { ..needle, born: 0 })
  expect game.lake.panes == first_time.lake.panes
}

test "a puff can be taken back until just before 2 seconds have passed" {
  (seconds, is_in_time) = each((0.0, true), (1.9, true), (1.999999, true), (2.0, false))
  var game = Game(1)
  pass_time(edit game, each(0s, 5s))
  expect not game.can_take_back()
  tap(edit game, 0)
  game.step(F32(seconds))
  expect game.can_take_back() == is_in_time
  game.take_back()
  expect (game.breath_feet() == 750 and game.is_still()) == is_in_time
}

test "taking back leaves an earlier puff's needles and panes as they were" {
  var game = Game(1)
  blow(edit game, vec2(-300, 0))
  pass_time(edit game, 10s)
  (needles, panes) = (standing(game), copy game.lake.panes)
  expect game.breath_feet() == 617
  tap(edit game, 200)
  pass_time(edit game, 1s)
  expect game.breath_feet() < 617
  for _ in 0..2 {
    game.take_back()
    expect standing(game) == needles and game.lake.panes == panes and game.breath_feet() == 617
  }
}

test "an earlier puff that's still falling lands, and isn't opened up" {
  var game = Game(1)
  tap(edit game, -200)
  pass_time(edit game, each(0s, 200ms), frame_rate: 10)
  var alone = copy game
  tap(edit game, 200)
  pass_time(edit game, 100ms, frame_rate: 10)
  pass_time(edit alone, 100ms, frame_rate: 10)
  game.take_back()
  expect not game.can_take_back()
  game.take_back()
  pass_time(edit game, 10s)
  pass_time(edit alone, 10s)
  expect game.lake == alone.lake and standing(game).size == 3
}

test "the breath of needles that a spring has swallowed comes back" {
  var game = Game(2)
  tap(edit game, -90, 15)
  pass_time(edit game, 1500ms, frame_rate: 10)
  expect game.lake.ice.needles.count(needle => needle.melted_at is not none) == 3
  expect game.breath_feet() == 778
  game.take_back()
  expect game.lake.ice.breath == 800 * grains_per_foot
}

test "a geyser keeps its time when a puff is taken back" {
  var game = Game(8)
  pass_time(edit game, 2800ms, frame_rate: 10)
  tap(edit game, -250)
  pass_time(edit game, 1s, frame_rate: 10)
  expect game.breath_feet() < 700
  game.take_back()
  expect game.breath_feet() == 700
  expect game.lake.ice.geysers[0].next_waking(game.lake.ice.now) == 4 * second
  expect seconds_of(:erupted, game, 1) == [4]
}

test "it's too late to take back a puff once a pane has frozen along it" {
  var game = Game(1)
  blow(edit game, vec2(-300, 0))
  while game.lake.panes.size == 2 {
    expect game.can_take_back()
    game.step(0.05)
  }

  expect game.time() < 4 and not game.can_take_back()
  lake = copy game.lake
  game.take_back()
  expect game.lake == lake
}

test "a puff can't be taken back once the night is won or lost" {
  is_won = each(true, false)
  var game = last_gap(if is_won { [] } else { restless_geysers() })
  while game.outcome == :playing {
    // These seeds fall on land. The night can't be lost until the last of them is down.
    if is_won or game.time() <= 4 { tap(edit game, 900) }
    expect game.can_take_back()
    game.step(0.25)
  }

  expect (game.outcome == :stranded) != is_won
  expect not game.can_take_back()
}

test "however puffs and take-backs are mixed, none gains breath, and every pane keeps its walls" {
  set_time_limit(2m)
  seed = each(0..30)
  var game = Game(1 + seed % 10), rng = random.new(seed), taken_count = 0
  while game.outcome == :playing and game.time() < 30 {
    (breath, first) = (game.lake.ice.breath, game.lake.ice.needles.size)
    at = game.fox.body.at + vec2(F32(rng.between(0, 300)), F32(rng.between(-90, 90)))
    aim = Aim { at, angle: F32(rng.normal()), seed_count: rng.between(3, 9) }
    seeds = game.seeds_for(aim).map(own => (own.line, own.lands_at))
    game.blow(aim)
    pass_time(edit game, 100ms * rng.below(21), frame_rate: 10)
    if rng.chance(0.3) or not game.can_take_back() { continue }

    own = game.lake.ice.needles[first..].filter(needle => seeds.has((needle.line, needle.born)))
    expected = game.lake.ice.breath + own.sum(needle => needle.front.reach + needle.back.reach)
    game.take_back()
    taken_count += 1
    expect game.lake.ice.breath == expected and expected <= breath
    expect game.seeds_for(aim).map(again => again.line) == seeds.map(((drop, _)) => drop)
    walls = game.lake.ice.needles.filter(needle => needle.is_firm()).map(needle => needle.line)
    expect game.lake.panes.all(pane => pane.pool.sides().all(side => walls.has(side.line)))
  }

  expect taken_count > 0
}

test "a take-back is noted once, with each needle and falling seed that vanishes" {
  var game = Game(1)
  tap(edit game, 0)
  game.step(F32(each(0.2, 0.41, 1.5)))
  for _ in 0..2 { game.take_back() }
  expect game.journal.happenings.count(recent => recent.kind == :took_back) == 1
  expect game.journal.happenings.count(recent => recent.kind is :vanished(_)) == 3
}

test "a pane and a cap that a take-back lets freeze are noted" {
  var game = Game { ..last_gap([geyser_at(0, 0, 30)]), falling: [] }
  game.lake.inhale(10_000 * inch)
  for y in [-40, 40] {
    game.falling.push(Seed { line: line(0, y, :deg0), lands_at: 0 })
  }

  game.falling.push(Seed { line: line(-35, 10, :deg0), lands_at: 0, puff: 1 })
  (game.puff_count, game.last_puff) = (1, LastPuff { let_go_at: 0, spent: 0 })
  game.step(0.5)
  expect game.lake.panes.size == 2
  game.take_back()
  expect game.lake.panes.size == 3 and game.journal.froze_at.size == 3
  expect game.journal.happenings.count(recent => recent.kind == :capped) == 1
}
