import ./helpers {
  Near, Sowing, box, geyser_at, inch, line, long_lake, plenty, second, spring_at, square,
}
import ./pool { square_inch }

fn pane_areas(lake: Lake) -> List<Int> {
  lake.panes.map(pane => pane.pool.area() / square_inch).sorted()
}

fn grow(edit lake: Lake, seed: Line) {
  expect lake.sow(seed)
  lake.advance(2000 * inch)
}

test "a pool freezes at the very tick that it's closed" {
  var lake = long_lake()
  _ = lake.sow(line(50, 30, :deg90))
  lake.advance(70 * inch - 1)
  expect pane_areas(lake) == []
  lake.advance(1)
  expect pane_areas(lake) == [5000]
}

test "a pool that's too large stays open until it's divided" {
  var lake = long_lake()
  grow(edit lake, line(76, 50, :deg90))
  expect pane_areas(lake) == []
  grow(edit lake, line(75, 50, :deg90))
  expect pane_areas(lake) == [100, 7500]
}

test "a pool with a spring in it never freezes" {
  var lake = long_lake(springs: [spring_at(30, 50, 10)])
  grow(edit lake, line(60, 50, :deg90))
  grow(edit lake, line(50, 20, :deg0))
  expect pane_areas(lake) == [1200]
}

test "a pool waits for a needle that's still growing in it" {
  var lake = long_lake()
  _ = lake.sow(line(100, 50, :deg90))
  _ = lake.sow(line(5, 40, :deg0))
  lake.advance(60 * inch)
  expect pane_areas(lake) == []
  lake.advance(60 * inch)
  expect pane_areas(lake) == [4000, 6000]
}

test "a needle that's swallowed leaves open the pool that it had closed" {
  var lake = long_lake(springs: [spring_at(600, 50, 10)])
  _ = lake.sow(line(40, 50, :deg0))
  grow(edit lake, line(50, 20, :deg90))
  expect pane_areas(lake) == []
}

test "a pool that a growing needle has entered by a corner isn't frozen twice" {
  var lake = Lake(box(-50, -50, 1000, 50), [], [], plenty)
  for seed in [line(0, 0, :deg90), line(6, 0, :deg0), line(2, -1, :deg16), line(2, 1, :deg164)] {
    _ = lake.sow(seed)
  }

  for _ in 0..100 { lake.advance(20 * inch) }
  expect pane_areas(lake) == [4, 4, 5000]
}

test "a pool freezes round a floe, and shares its edge" {
  var lake = long_lake(floes: box(10, 10, 30, 30))
  grow(edit lake, line(50, 50, :deg90))
  expect pane_areas(lake) == [400, 4600]
  expect lake.panes[0].shared_edge(lake.panes[1]) is not none
}

test "seeds don't sprout on land or on a pane" {
  var lake = long_lake()
  grow(edit lake, line(50, 50, :deg90))
  expect not lake.sow(line(each(-20, 0, 20, 50), 50, :deg16))
}

// Two lakes that get the same seeds. Time passes at one go on the fast one, and in steps on the
// slow one.
data Twins { fast: Lake, slow: Lake }

// Each lake is 500 inches by 16, which is only a little too large to be one pane.
fn Twins.new(springs: [Spring] = [], breath: Int = plenty) -> Twins {
  lake = Lake(box(-8, -8, 492, 8), [], springs, breath)
  Twins { fast: lake, slow: lake }
}

fn Twins.advance(edit self, ticks: Int, step: Int) {
  @fast.advance(ticks)
  for _ in 0..ticks / step { @slow.advance(step) }
}

fn Twins.sow_and_wait(edit self, seed: Sowing, puff: Int? = none) {
  sown = line(seed.x, seed.y, seed.axis)
  expect @fast.sow(sown, puff: puff) == @slow.sow(sown, puff: puff)
  @advance(seed.pause % 8 * inch, inch / 2)
}

// One more cut leaves no pool that's too large.
fn Twins.expect_to_freeze_over(edit self) {
  expect @fast.sow(line(250, 7, :deg90)) == @slow.sow(line(250, 7, :deg90))
  @advance(2000 * inch, 100 * inch)
  expect @fast.ice == @slow.ice and pane_areas(@fast) == pane_areas(@slow)
  expect @slow.panes.sum(pane => pane.pool.area()) == 500 * 16 * square_inch
}

test "a lake that's cut small freezes over, each pool once, at any speed" (seeds: List<Sowing>) {
  var twins = Twins()
  for seed in seeds { twins.sow_and_wait(seed) }
  twins.expect_to_freeze_over()
}

// A short breath leaves rings of needles afloat, and a pane's check of its islands mustn't refuse
// any that are real.
test "a small pool freezes round any floes and rings that float in it" (
  seeds: List<Sowing>,
  breath: u8,
) {
  floes = box(-30, -5, -20, 5) + box(-27, -2, -23, 2) + box(20, -5, 30, 5) + box(30, 5, 35, 10)
  var lake = Lake(box(-40, -40, 1000, 40), floes, [], (80 + Int(breath)) * inch)
  _ = lake.sow(line(50, 0, :deg90))
  lake.advance(40 * inch - 1)
  for seed in seeds { _ = lake.sow(line(seed.x, seed.y, seed.axis)) }
  lake.inhale(2 * seeds.size)
  for _ in 0..30 { lake.advance(5 * inch) }
  expect lake.panes.sum(pane => pane.pool.area()) == 90 * 80 * square_inch
}

test "melting and a short breath leave the same panes at any speed, and miss none" (
  seeds: List<Sowing>,
  breath: u8,
) {
  spring = spring_at(5, 2, 2)
  var twins = Twins(springs: [spring], breath: breath * inch)
  for seed in seeds { twins.sow_and_wait(seed) }
  twins.advance(300 * inch, 3 * inch)
  (fast, slow) = (twins.fast, twins.slow)
  expect fast.ice == slow.ice

  pools = survey.find_pools(fast.ice.needles)
  cold =
    pools.filter(pool => not pool.contains(spring.circle.center.point())).map(pool => pool.area())
  small = cold.filter(area => area <= 7500 * square_inch).sorted()
  for lake in [fast, slow] {
    expect lake.panes.map(pane => pane.pool.area()).sorted() == small
  }
}

// ## Geysers

fn wide_lake(geysers: [Geyser], springs: [Spring] = []) -> Lake {
  Lake(box(-1000, -1000, 1000, 1000), [], springs, plenty, geysers: geysers)
}

fn pass_until(edit lake: Lake, time: Int) { lake.advance(time - lake.ice.now) }

// Sows a square in time for its needles to stop at `closed_at`.
fn sow_square(edit lake: Lake, side: Int, closed_at: Int) {
  pass_until(edit lake, closed_at - side / 2 * inch)
  for seed in square(side) { expect lake.sow(seed) }
}

fn caps(lake: Lake) -> List<Bool> { lake.ice.geysers.map(geyser => geyser.is_capped()) }

test "a pool over a geyser freezes at the first tick that it sleeps, and caps it for good" {
  (closed_at, freezes_at) = each(
    (3 * second, 3 * second),
    (4 * second - 1, 4 * second - 1),
    (4 * second, 7 * second),
    (5 * second, 7 * second),
    (7 * second, 7 * second),
  )

  var lake = wide_lake([geyser_at(0, 0, 30)])
  sow_square(edit lake, 80, closed_at)
  var at_one_go = copy lake
  pass_until(edit lake, freezes_at - 1)
  expect pane_areas(lake) == [] and caps(lake) == [false]
  lake.advance(1)
  expect pane_areas(lake) == [6400] and caps(lake) == [true]
  expect lake.ice.geysers[0].first_awake(freezes_at) is none

  pass_until(edit lake, 12 * second)
  pass_until(edit at_one_go, 12 * second)
  expect at_one_go == lake
}

test "a pool that's too large, or has a spring too, never freezes, and its geyser goes on waking" {
  has_spring = each(false, true)
  springs: List<Spring> = if has_spring { [spring_at(30, 30, 2)] } else { [] }

  var lake = wide_lake([geyser_at(0, 0, 30)], springs)
  sow_square(edit lake, if has_spring { 80 } else { 90 }, each(3, 5) * second)
  for seconds in [5, 11, 18] {
    pass_until(edit lake, seconds * second)
    expect pane_areas(lake) == [] and lake.freezes_at is none
    expect not lake.sow(line(0, 0, :deg0))
  }
}

test "a geyser that's capped just before its waking swallows nothing, in one step or in forty" {
  (steps, is_closed) = (each(1, 40), each(true, false))
  var lake = wide_lake([geyser_at(0, 0, 50)])
  lake.advance(3 * second)
  expect lake.sow(line(0, -35, :deg0))
  if is_closed { sow_square(edit lake, 40, 39 * second / 10) }
  pass_until(edit lake, 38 * second / 10)
  for _ in 0..steps { lake.advance(4 * second / 10 / steps) }
  expect caps(lake) == [is_closed]
  expect lake.ice.needles[4].melted_at == if is_closed { none } else { some(4 * second) }
}

test "a seed that lands in a waiting pool makes it wait for that needle too" {
  var lake = wide_lake([geyser_at(0, 0, 30)])
  sow_square(edit lake, 80, 5 * second)
  pass_until(edit lake, 7 * second - inch)
  expect lake.sow(line(0, 35, :deg0))
  lake.advance(40 * inch - 1)
  expect pane_areas(lake) == []
  lake.advance(1)
  expect pane_areas(lake) == [400, 6000] and caps(lake) == [true]
}

test "a pool with two geysers waits until both sleep, and with three it may wait for ever" {
  two = [geyser_at(-20, 0, 5), geyser_at(0, 0, 5, head_start: 4 * second)]
  var lake = wide_lake(two)
  var restless = wide_lake(two + [geyser_at(20, 0, 5, head_start: 2 * second)])
  sow_square(edit lake, 80, 5 * second)
  pass_until(edit lake, 10 * second - 1)
  expect caps(lake) == [false, false] and lake.freezes_at == 10 * second
  lake.advance(each(1, 2 * second))
  expect caps(lake) == [true, true] and lake.freezes_at is none

  sow_square(edit restless, 80, 5 * second)
  pass_until(edit restless, 30 * second)
  expect pane_areas(restless) == [] and restless.freezes_at is none
}

test "a pane over part of a geyser's circle outlasts its wakings, and doesn't cap it" {
  var lake = wide_lake([geyser_at(30, 0, 50)])
  sow_square(edit lake, 40, 3 * second)
  pass_until(edit lake, 12 * second)
  expect pane_areas(lake) == [1600] and caps(lake) == [false]
  expect lake.ice.needles.all(needle => needle.is_firm())
}

test "a middle that's exactly on a needle belongs to the pool on its right, or below" {
  (x, y, is_held) = each((-20, 0, true), (20, 0, false), (0, -20, true), (0, 20, false))
  var lake = wide_lake([geyser_at(x, y, 50)])
  sow_square(edit lake, 40, 3 * second)
  pass_until(edit lake, 3 * second)
  expect caps(lake) == [is_held]
}

test "a needle that struck one which a geyser then swallows stays where it stopped" {
  var lake = wide_lake([geyser_at(0, 0, 50)])
  for seed in [line(-160, 0, :deg0), line(-150, 30, :deg90)] { _ = lake.sow(seed) }
  pass_until(edit lake, 20 * second)
  expect lake.ice.needles[4].melted_at == 4 * second
  expect lake.ice.needles[5].is_firm() and lake.ice.needles[5].back.reach == 30 * inch
}

// Places and times are in tens of inches, so that tips often stop just as a geyser changes.
const stride = 10 * inch

data Vent { x: Near, y: Near, size: u8, head_start: u8 }

fn Vent.geyser(self) -> Geyser {
  geyser_at(@x * 10, @y * 10, Int(@size % 3 + 1) * 10, head_start: Int(@head_start % 77) * stride)
}

// Each pane's corners. Its sides are also cut wherever other ice touched them when it froze.
fn pane_corners(lake: Lake) -> List<List<(Int, Int)>> {
  outlines = lake.panes.map(pane => {
    sides = pane.pool.sides()
    turning = sides.filter(
      side => sides.any(last => last.end() == side.start() and last.line.axis != side.line.axis)
    )
    turning.map(side => (side.start().x, side.start().y)).sorted()
  })

  outlines.sorted()
}

test "geysers leave the same needles, panes and caps at any speed" (
  seeds: List<Sowing>,
  vents: [Vent; 3],
  breath: u8,
) {
  set_time_limit(2m)
  geysers = vents.map(vent => vent.geyser())
  var fast = Lake(box(-70, -70, 70, 70), [], [], (300 - Int(breath)) * stride, geysers: geysers)
  var slow = copy fast
  for index, seed in seeds {
    sown = line(seed.x * 10, seed.y * 10, seed.axis)
    expect fast.sow(sown) == slow.sow(sown)
    strides = if index + 1 < seeds.size { Int(seed.pause % 100) } else { 200 }
    fast.advance(strides * stride)

    // The slow lake looks for pools after every step, whether or not any is due.
    for _ in 0..strides {
      for ticks in [stride - 1, 1] {
        slow.ice.advance(ticks)
        slow.freeze()
      }
    }

    expect fast.ice == slow.ice
    expect pane_corners(fast) == pane_corners(slow)
  }

  expect fast.freezes_at is none
}

// ## Taking back

test "a pane rests on a puff from the tick that it freezes along one of its needles" {
  var lake = long_lake()
  _ = lake.sow(line(50, 30, :deg90), puff: 1)
  _ = lake.sow(line(80, 50, :deg0), puff: 2)
  lake.advance(70 * inch - 1)
  expect not lake.rests_on(1)
  lake.advance(1)
  expect pane_areas(lake) == [5000]
  expect lake.rests_on(1) and not lake.rests_on(2)
}

test "a needle that's been taken back encloses nothing" {
  var lake = long_lake()
  _ = lake.sow(line(100, 50, :deg90), puff: 1)
  lake.advance(60 * inch)
  lake.take_back(1)
  grow(edit lake, line(150, 50, :deg90))
  expect pane_areas(lake) == []
}

test "a pool that was waiting for a needle freezes as that's taken back" {
  var lake = long_lake()
  _ = lake.sow(line(70, 50, :deg90), puff: 1)
  _ = lake.sow(line(5, 40, :deg0), puff: 2)
  lake.advance(60 * inch)
  expect pane_areas(lake) == []
  lake.take_back(2)
  expect pane_areas(lake) == [7000]
}

test "a pool that's waiting for its geyser to sleep is opened by taking back its walls" {
  var lake = wide_lake([geyser_at(0, 0, 30)])
  pass_until(edit lake, 4 * second)
  for seed in square(80) { _ = lake.sow(seed, puff: 1) }
  lake.advance(second)
  expect lake.freezes_at == 7 * second
  lake.take_back(1)
  expect lake.freezes_at is none
  pass_until(edit lake, 12 * second)
  expect pane_areas(lake) == [] and caps(lake) == [false]
}

test "with puffs taken back, a lake that's cut small still freezes over, each pool once" (
  seeds: List<Sowing>,
) {
  var twins = Twins()
  for puff, seed in seeds {
    twins.sow_and_wait(seed, puff: puff)
    expect twins.fast.rests_on(puff) == twins.slow.rests_on(puff)
    if seed.pause % 3 > 0 or twins.fast.rests_on(puff) { continue }
    twins.fast.take_back(puff)
    twins.slow.take_back(puff)
  }

  twins.expect_to_freeze_over()
}
