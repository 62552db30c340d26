import ./coast
import ./geometry { Line, Spot }
import ./helpers { Sowing, box, inch, line, plenty }
import ./ice { Ice }
import ./pool { square_inch }

fn areas(ancient: [Side], seeds: [Line], breath: Int = plenty) -> List<Int> {
  var ice = Ice(ancient, [], breath)
  for seed in seeds { _ = ice.sow(seed) }
  ice.advance(1000 * inch)
  find_pools(ice.needles).map(pool => pool.area() / square_inch)
}

test "needles cut a box into pools" {
  expect areas(box(0, 0, 100, 60), []) == [6000]
  expect areas(box(0, 0, 100, 60), [line(30, 30, :deg90), line(80, 20, :deg0)])
    == [1400, 1800, 2800]
  expect areas(box(0, 0, 100, 60), [line(20, 15, :deg143)]) == [600, 5400]
}

test "the largest lake that there can be is measured without overflow" {
  expect areas(box(-2000, -2000, 2000, 2000), []) == [16_000_000]
}

test "a gap of one grain leaves two pools as one" {
  expect areas(box(0, 0, 100, 60), [line(30, 20, :deg90)], breath: 60 * inch) == [1800, 4200]
  expect areas(box(0, 0, 100, 60), [line(30, 20, :deg90)], breath: 60 * inch - 1) == [6000]
}

test "an island isn't part of the pool that it floats in" {
  nested = box(0, 0, 100, 100) + box(10, 10, 60, 60) + box(20, 20, 30, 30)
  expect areas(nested, []) == [100, 2400, 7500]
}

test "a coast that has to bend still closes" {
  shore = coast.ring([Spot { x: 0, y: 0 }, Spot { x: 101, y: 13 }, Spot { x: 37, y: 95 }])
  expect shore.size == 6
  expect areas(shore, []) == [signed_area(shore) / square_inch]
}

test "the pools cover the lake exactly, and none overlaps another" (seeds: List<Sowing>) {
  var ice = Ice(box(-8, -8, 8, 8), [], plenty)
  for seed in seeds {
    _ = ice.sow(line(seed.x, seed.y, seed.axis))
    ice.advance(seed.pause % 3 * inch + seed.pause % 2)
  }

  ice.advance(100 * inch)
  pools = find_pools(ice.needles)
  expect pools.sum(pool => pool.area()) == 256 * square_inch
  for seed in seeds {
    spot = Spot { x: seed.x, y: seed.y }.point()
    beside = Point { x: spot.x + 1001, y: spot.y + 10_007 }
    expect pools.count(pool => pool.contains(beside)) == 1
  }
}
