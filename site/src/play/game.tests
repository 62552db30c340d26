import shading { Vec2, vec2 }
import ../rules/geyser { Geyser }
import ../rules/helpers { box, geyser_at, inch, line, second }
import ./place

fn pass_time(edit game: Game, seconds: Int, frame_rate: Int = 16) {
  for _ in 0..seconds * frame_rate { game.step(1 / F32(frame_rate)) }
}

// Holds a breath for some seconds, and then blows it eastward.
fn blow(edit game: Game, at: Vec2, seconds: Int = 2, frame_rate: Int = 16) {
  game.reins.point(at)
  game.reins.press()
  game.reins.point(at + vec2(100, 0))
  pass_time(edit game, seconds, frame_rate)
  game.release()
}

test "a tap drops three seeds, and a held breath nine, round the place that was pressed" {
  (seconds, count) = each((0, 3), (2, 9))
  var game = Game(1)
  blow(edit game, vec2(-100, 40), seconds)
  expect game.falling.size == count
  offsets = game.falling.map(seed => (place.of_spot(seed.line.origin) - vec2(-100, 40)).abs())
  expect offsets.all(offset => offset.x < 104 and offset.y < 62)
}

test "letting go without pressing doesn't puff" {
  var game = Game(1)
  game.reins.point(vec2(0, 0))
  game.release()
  expect game.falling.is_empty()
}

test "the same puffs make the same ice at any frame rate" {
  night = each(2, 9, 10)
  var ices = [4, 64].map(rate => {
    var game = Game(night)
    for x in [-300.0, -120.0, 150.0] { blow(edit game, vec2(F32(x), -90), frame_rate: rate) }
    pass_time(edit game, 8, rate)
    (game.lake.ice, game.lake.panes.size)
  })

  expect ices[0] == ices[1]
  expect ices[0].1 > 10
}

test "the fox is stranded once the breath is gone, and no more seeds fall" {
  var game = Game(1)
  for k in 0..60 {
    blow(edit game, vec2(F32(k % 10 * 60 - 150), F32(k / 10 * 70 - 175)), frame_rate: 2)
  }

  pass_time(edit game, 20)
  expect game.outcome == :stranded
  blow(edit game, vec2(-350, 0))
  expect game.falling.is_empty()
}

test "each tip that strikes, each needle that melts and each pane is noted once" {
  var game = Game(2), noted = Map<Int, Kind>()
  blow(edit game, vec2(-150, 10))
  for _ in 0..10 {
    pass_time(edit game, 1)
    for recent in game.happenings { noted[recent.serial] = recent.kind }
  }

  needles = game.lake.ice.needles
  melted_count = needles.count(needle => needle.melted_at is not none)
  expect melted_count > 0 and noted.count((_, kind) => kind == :melted) == melted_count
  tips = needles.flat_map(needle => [needle.front, needle.back])
  expect noted.count((_, kind) => kind == :struck) == tips.count(tip => tip.fate == :struck)
  expect noted.count((_, kind) => kind is :froze(_)) == game.lake.panes.size - 2
}

// There's an 80-inch square of water between the fox and her home. The last of the breath closes it
// at 5 seconds.
fn last_gap(geysers: [Geyser]) -> Game {
  ledges = box(-120, -40, -40, 40) + box(40, -40, 120, 40)
  lake = Lake(box(-200, -200, 200, 200), ledges, [], 160 * inch, geysers: geysers)
  chart = Chart {
    lake,
    half_size: vec2(200, 200),
    start: vec2(-80, 0),
    home: vec2(80, 0),
    den: vec2(100, 0),
    kits: [],
  }

  falling = [-40, 40].map(y => Seed { line: line(0, y, :deg0), lands_at: 5 * second - 40 * inch })
  Game { ..Game(1), chart, lake, fox: Fox(chart), falling }
}

test "a night isn't lost while a pool is still going to freeze" {
  rate = each(1, 16, 64)
  var game = last_gap([geyser_at(0, 0, 30)])
  while game.outcome == :playing and game.time() < 30 {
    expect (game.lake.ice.breath == 0) == (game.time() >= 5)
    expect game.lake.panes.size == if game.time() < 7 { 2 } else { 3 }
    game.step(1 / F32(rate))
  }

  expect game.outcome == :home(1, 0)
}

test "a night is lost if its last pool's geysers never all sleep" {
  var game = last_gap([0, 2, 4].map(k => geyser_at(k * 5, 0, 5, head_start: k * second)))
  pass_time(edit game, 5)
  expect game.outcome == :stranded
}

// Each happening of some kind in the next while, by the second in which it came.
fn seconds_of(kind: Kind, take game: Game, seconds: Int) -> List<Int> {
  var noted = Map<Int, Int>()
  for _ in 0..seconds {
    pass_time(edit game, 1)
    for recent in game.happenings.filter(recent => recent.kind == kind) {
      noted[recent.serial] = recent.time.to_int_clamped()
    }
  }

  noted.values()
}

test "each eruption and each cap is noted once, and a capped geyser is quiet" {
  game = last_gap([geyser_at(0, 0, 30), geyser_at(0, 150, 30, head_start: 2 * second)])
  expect seconds_of(:erupted, game, 10) == [2, 4, 9]
  alone = last_gap([geyser_at(0, 0, 30)])
  expect seconds_of(:erupted, alone, 20) == [4]
  expect seconds_of(:capped, alone, 20) == [7]
}

test "a needle that two geysers swallow at once is noted once" {
  twins = [-5, 5].map(x => geyser_at(x, 40, 20, head_start: 6 * second + 20 * inch))
  expect seconds_of(:melted, last_gap(twins), 20) == [4]
}

// Puffs in quick succession all the way across a lake. This gives the grains of breath that are
// left, how many needles were sown and how many melted, and the area of all the panes.
fn hasty_night(night: Int) -> (Int, Int, Int, Int) {
  var game = Game(night)
  for k in 0..12 {
    game.blow(Aim {
      at: vec2(F32(k * 60 - 330), F32(k % 3 * 50 - 50)),
      angle: F32(k),
      seed_count: 3 + k % 7,
    })

    pass_time(edit game, 1)
  }

  pass_time(edit game, 10)
  sown = game.lake.ice.needles.filter(needle => not needle.is_ancient())
  melted_count = sown.count(needle => needle.melted_at is not none)
  (game.lake.ice.breath, sown.size, melted_count, game.lake.panes.sum(pane => pane.pool.area()))
}

// These figures were recorded before a puff could be taken back.
test "a night in which nothing is taken back plays as it always has" {
  expect hasty_night(1) == (4, 67, 0, 13203887384952418)
  expect hasty_night(2) == (812167760022, 56, 4, 11131580033988062)
  expect hasty_night(7) == (5365555884741, 64, 13, 10275515022756244)
  expect hasty_night(9) == (2533802884939, 63, 9, 6429122266765028)
  expect hasty_night(10) == (6987380095022, 57, 13, 5789826443835200)
}
