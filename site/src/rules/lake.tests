import ./geometry { Spot }
import ./helpers { Seed, box, inch, line, plenty }
import ./pool { square_inch }

fn pane_areas(lake: Lake) -> List<Int> {
  lake.panes.map(pane => pane.pool.area() / square_inch).sorted()
}

fn long_lake(springs: [Spring] = []) -> Lake { Lake(box(0, 0, 1000, 100), [], springs, plenty) }

fn grow(edit lake: Lake, seed: Line) {
  expect lake.sow(seed)
  lake.advance(2000 * inch)
}

test "a pool freezes at the very tick that it's closed" {
  var lake = long_lake()
  _ = lake.sow(line(50, 30, :deg90))
  lake.advance(70 * inch - 1)
  expect pane_areas(lake) == []
  lake.advance(1)
  expect pane_areas(lake) == [5000]
}

test "a pool that's too large stays open until it's divided" {
  var lake = long_lake()
  grow(edit lake, line(76, 50, :deg90))
  expect pane_areas(lake) == []
  grow(edit lake, line(75, 50, :deg90))
  expect pane_areas(lake) == [100, 7500]
}

test "a pool with a spring in it never freezes" {
  var lake = long_lake([Spring { center: Spot { x: 30, y: 50 }, radius: 10 }])
  grow(edit lake, line(60, 50, :deg90))
  grow(edit lake, line(50, 20, :deg0))
  expect pane_areas(lake) == [1200]
}

test "a pool waits for a needle that's still growing in it" {
  var lake = long_lake()
  _ = lake.sow(line(100, 50, :deg90))
  _ = lake.sow(line(5, 40, :deg0))
  lake.advance(60 * inch)
  expect pane_areas(lake) == []
  lake.advance(60 * inch)
  expect pane_areas(lake) == [4000, 6000]
}

test "a needle that's swallowed leaves open the pool that it had closed" {
  var lake = long_lake([Spring { center: Spot { x: 600, y: 50 }, radius: 10 }])
  _ = lake.sow(line(40, 50, :deg0))
  grow(edit lake, line(50, 20, :deg90))
  expect pane_areas(lake) == []
}

test "a pool that a growing needle has entered by a corner isn't frozen twice" {
  var lake = Lake(box(-50, -50, 1000, 50), [], [], plenty)
  for seed in [line(0, 0, :deg90), line(6, 0, :deg0), line(2, -1, :deg16), line(2, 1, :deg164)] {
    _ = lake.sow(seed)
  }

  for _ in 0..100 { lake.advance(20 * inch) }
  expect pane_areas(lake) == [4, 4, 5000]
}

test "a pool freezes round a floe, and shares its edge" {
  var lake = Lake(box(0, 0, 1000, 100), box(10, 10, 30, 30), [], plenty)
  grow(edit lake, line(50, 50, :deg90))
  expect pane_areas(lake) == [400, 4600]
  expect lake.panes[0].shared_edge(lake.panes[1]) is not none
}

test "seeds don't sprout on land or on a pane" {
  var lake = long_lake()
  grow(edit lake, line(50, 50, :deg90))
  expect not lake.sow(line(each(-20, 0, 20, 50), 50, :deg16))
}

test "a lake that's cut small freezes over, each pool once, at any speed" (seeds: List<Seed>) {
  var fast = Lake(box(-8, -8, 492, 8), [], [], plenty), slow = copy fast
  for seed in seeds {
    sown = line(seed.x, seed.y, seed.axis)
    expect fast.sow(sown) == slow.sow(sown)
    fast.advance(seed.pause % 8 * inch)
    for _ in 0..seed.pause % 8 * 2 { slow.advance(inch / 2) }
  }

  // The lake is only a little too large to be one pane, so this leaves no pool that's too large.
  expect fast.sow(line(250, 7, :deg90)) == slow.sow(line(250, 7, :deg90))
  fast.advance(2000 * inch)
  for _ in 0..20 { slow.advance(100 * inch) }
  expect pane_areas(fast) == pane_areas(slow)
  expect slow.panes.sum(pane => pane.pool.area()) == 500 * 16 * square_inch
}

// A short breath leaves rings of needles afloat, and a pane's check of its islands mustn't refuse
// any that are real.
test "a small pool freezes round any floes and rings that float in it" (
  seeds: List<Seed>,
  breath: u8,
) {
  floes = box(-30, -5, -20, 5) + box(-27, -2, -23, 2) + box(20, -5, 30, 5) + box(30, 5, 35, 10)
  var lake = Lake(box(-40, -40, 1000, 40), floes, [], (80 + Int(breath)) * inch)
  _ = lake.sow(line(50, 0, :deg90))
  lake.advance(40 * inch - 1)
  for seed in seeds { _ = lake.sow(line(seed.x, seed.y, seed.axis)) }
  lake.inhale(2 * seeds.size)
  for _ in 0..30 { lake.advance(5 * inch) }
  expect lake.panes.sum(pane => pane.pool.area()) == 90 * 80 * square_inch
}

test "melting and a short breath leave the same panes at any speed, and miss none" (
  seeds: List<Seed>,
  breath: u8,
) {
  spring = Spring { center: Spot { x: 5, y: 2 }, radius: 2 }
  var fast = Lake(box(-8, -8, 492, 8), [], [spring], breath * inch), slow = copy fast
  for seed in seeds {
    sown = line(seed.x, seed.y, seed.axis)
    expect fast.sow(sown) == slow.sow(sown)
    fast.advance(seed.pause % 8 * inch)
    for _ in 0..seed.pause % 8 * 2 { slow.advance(inch / 2) }
  }

  fast.advance(300 * inch)
  for _ in 0..100 { slow.advance(3 * inch) }
  expect fast.ice == slow.ice

  pools = survey.find_pools(fast.ice.needles)
  cold = pools.filter(pool => not pool.contains(spring.center.point())).map(pool => pool.area())
  small = cold.filter(area => area <= 7500 * square_inch).sorted()
  for lake in [fast, slow] {
    expect lake.panes.map(pane => pane.pool.area()).sorted() == small
  }
}
