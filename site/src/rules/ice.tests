import ./geometry { meeting }
import ./helpers { Sowing, box, geyser_at, inch, line, plenty, second, spring_at }
import ./needle { Fate }

fn sown(lines: [Line], breath: Int = plenty) -> Ice {
  var ice = Ice([], [], breath)
  for seed in lines { _ = ice.sow(seed) }
  ice
}

test "the tip that gets to a crossing second stops on it, and the first runs on" {
  var ice = sown([line(0, 0, :deg0), line(30, -40, :deg90)])
  ice.advance(100 * inch)
  expect ice.needles[0].front == Tip { reach: 100 * inch, fate: :growing }
  expect ice.needles[1].front == Tip { reach: 40 * inch, fate: :struck }
  expect plenty - ice.breath == 340 * inch
}

test "a later seed wins the race if it falls near enough" {
  var ice = sown([line(0, 0, :deg0)])
  ice.advance(20 * inch)
  _ = ice.sow(line(30, -5, :deg90))
  ice.advance(50 * inch)
  expect ice.needles[0].front == Tip { reach: 30 * inch, fate: :struck }
}

test "in a dead heat both tips stop" {
  var ice = sown([line(0, 0, :deg0), each(line(30, 30, :deg90), line(60, 0, :deg0))])
  ice.advance(100 * inch)
  expect ice.needles[0].front == Tip { reach: 30 * inch, fate: :struck }
  expect ice.needles[1].back == Tip { reach: 30 * inch, fate: :struck }
}

test "tips that meet head on in the middle of a grain both finish that grain" {
  var ice = sown([line(0, 0, :deg0)])
  ice.advance(1)
  _ = ice.sow(line(60, 0, :deg0))
  ice.advance(100 * inch)
  expect ice.needles[0].front == Tip { reach: 30 * inch + 1, fate: :struck }
  expect ice.needles[1].back == Tip { reach: 30 * inch, fate: :struck }
}

test "a needle that was stopped short doesn't block what it would have crossed" {
  var ice = sown([line(0, 0, :deg0), line(10, -1, :deg90), line(30, -40, :deg90)])
  ice.advance(100 * inch)
  expect ice.needles[2].front.fate == :growing
}

test "ancient ice stops a needle, and costs no breath" {
  var ice = Ice([Side { line: line(10, 500, :deg90), from: 0, to: -1000 * inch }], [], plenty)
  _ = ice.sow(line(0, 0, :deg0))
  ice.advance(25 * inch)
  expect ice.needles[1].front == Tip { reach: 10 * inch, fate: :struck }
  expect plenty - ice.breath == 35 * inch
}

test "a seed that falls on ice doesn't sprout" {
  var ice = sown([line(0, 0, :deg0)])
  ice.advance(10 * inch)
  expect not ice.sow(line(10, 0, :deg90))
  expect ice.sow(line(11, 0, :deg90))
}

test "when the breath runs out, every tip stops where it is" {
  var ice = sown([line(0, 0, :deg0), line(0, 50, :deg0)], breath: 100 * inch)
  ice.advance(500 * inch)
  expect ice.breath == 0
  expect ice.needles.all(needle => needle.back == Tip { reach: 25 * inch, fate: :breathless })
}

const warm_spot = spring_at(100, 30, 50)

test "a spring swallows the whole needle, and its breath isn't given back" {
  var ice = Ice([], [warm_spot], plenty)
  _ = ice.sow(line(0, 0, :deg0))
  ice.advance(200 * inch)
  expect ice.needles[0].melted_at == 60 * inch
  expect plenty - ice.breath == 120 * inch

  _ = ice.sow(line(-20, -10, :deg90))
  ice.advance(50 * inch)
  expect ice.needles[1].growing_tips() == 2
}

test "a spring leaves alone a needle that passes it or is stopped short" {
  var ice = Ice([], [warm_spot], plenty)
  _ = ice.sow(line(49, 0, :deg90))
  _ = ice.sow(line(0, 30, :deg0))
  ice.advance(200 * inch)
  expect ice.needles.map(needle => needle.melted_at is none) == [true, true]
  expect not ice.sow(line(50, 30, :deg90))
}

test "a needle melts at the first spring that either tip reaches, even if it only grazes it" {
  grazed = spring_at(each(40, -40), -10, 10)
  var ice = Ice([], each([warm_spot, grazed], [grazed, warm_spot]), plenty)
  _ = ice.sow(line(0, 0, :deg0))
  ice.advance(200 * inch)
  expect ice.needles[0].melted_at == 40 * inch
}

// The geyser sleeps until 4 seconds, is awake until 7, and wakes again at 11. This gives the tick
// at which the seed's needle melted and the breath that it cost, once half a minute has passed.
fn past_geyser(
  seed: Line,
  lands_at: Int,
  ancient: [Side] = [],
  breath: Int = plenty,
) -> (Int?, Int) {
  var ice = Ice(ancient, [], breath, geysers: [geyser_at(0, 0, 50)])
  ice.advance(lands_at)
  expect ice.sow(seed)
  ice.advance(30 * second)
  (ice.needles[ancient.size].melted_at, breath - ice.breath)
}

const from_the_west = line(-160, 0, :deg0)

test "a geyser that's awake swallows a needle whose tip grows into it" {
  seed = each(from_the_west, line(160, 0, :deg0), line(30, 150, :deg90))
  expect past_geyser(seed, 5 * second) == (6 * second, 220 * inch)
}

test "a geyser refuses seeds just while it's awake" {
  (time, sprouts) =
    each((4 * second - 1, true), (4 * second, false), (7 * second - 1, false), (7 * second, true))
  var ice = Ice([], [], plenty, geysers: [geyser_at(0, 0, 50)])
  ice.advance(time)
  expect ice.sow(line(each(0, 50), 0, :deg0)) == sprouts
  ice.advance(second)
  expect (ice.breath < plenty) == sprouts
}

test "a waking geyser swallows a needle that has run right through it" {
  expect past_geyser(from_the_west, second) == (4 * second, 660 * inch)
}

test "a needle that lies across a geyser is safe only if it stopped before the waking" {
  walls = box(-380, -100, 60, 100)
  expect past_geyser(from_the_west, second, walls) == (none, 440 * inch)
  expect past_geyser(from_the_west, 2 * second - 1, walls) == (none, 440 * inch)
  expect past_geyser(from_the_west, 2 * second, walls) == (4 * second, 440 * inch)
  expect past_geyser(from_the_west, 6 * second - 1, walls) == (7 * second - 1, 220 * inch)
  expect past_geyser(from_the_west, 6 * second, walls) == (none, 440 * inch)
}

test "a needle that has stopped in a geyser is swallowed if its far end is still growing" {
  expect past_geyser(from_the_west, second, box(-1000, -9, -50, 9)) == (4 * second, 440 * inch)
  expect past_geyser(from_the_west, second, box(-1000, -9, -51, 9)) == (none, 949 * inch)
}

test "a waking geyser swallows a needle that grazes it or is wholly inside it" {
  expect past_geyser(line(-160, 50, :deg0), second).0 == 4 * second
  expect past_geyser(line(-160, 51, :deg0), second).0 is none
  expect past_geyser(line(10, 10, :deg37), 4 * second - 1) == (4 * second, 2)
}

test "a needle whose breath runs out at the very tick of a waking is swallowed" {
  expect past_geyser(from_the_west, second, breath: 660 * inch).0 == 4 * second
  expect past_geyser(from_the_west, second, breath: 660 * inch - 1).0 is none
}

fn played(seeds: [Sowing], breath: Int, frame: Int, springs: [Spring] = []) -> Ice {
  var ice = Ice([], springs, breath)
  for seed in seeds {
    _ = ice.sow(line(seed.x, seed.y, seed.axis))
    pass_time(edit ice, seed.pause % 4 * inch, frame)
  }

  pass_time(edit ice, 40 * inch, frame)
  ice
}

fn pass_time(edit ice: Ice, ticks: Int, frame: Int) {
  for _ in 0..ticks / frame { ice.advance(frame) }
  ice.advance(ticks % frame)
}

test "the ice is the same at any playback speed" (seeds: List<Sowing>, breath: u8, jitter: u32) {
  springs = [spring_at(9, 2, 4)]
  slowly = played(seeds, breath * inch, inch / 3 + jitter, springs)
  expect slowly == played(seeds, breath * inch, plenty, springs)
}

// The plain way to grow needles is to list every arrival at a crossing, and go through them in
// order of time. It doesn't handle needles that share a line.
fn plain_reaches(needles: [Needle], now: Int) -> List<[Int; 2]> {
  var arrivals = List<(Int, Int, Int, Int, Int)>()
  for i, a in needles {
    for j, b in needles {
      :crossing(on_a, on_b) = meeting(a.line, b.line) else continue
      time = a.born + on_a.abs()
      if b.born + on_b.abs() <= time { arrivals.push((time, i, on_a, j, on_b)) }
    }
  }

  var reaches = needles.map(needle => [now - needle.born, now - needle.born])
  for (_, i, on_a, j, on_b) in arrivals.sorted() {
    if on_b.abs() > reaches[j][if on_b > 0 { 0 } else { 1 }] { continue }
    edit reach = reaches[i][if on_a > 0 { 0 } else { 1 }]
    reach = min(reach, on_a.abs())
  }

  reaches
}

test "the needles end where a plain model says" (seeds: List<Sowing>) {
  var apart = List<Sowing>()
  for seed in seeds {
    own = line(seed.x, seed.y, seed.axis)
    if apart.all(other => meeting(own, line(other.x, other.y, other.axis)) is not :same(_)) {
      apart.push(seed)
    }
  }

  ice = played(apart, plenty, 7 * inch)
  expect ice.needles.map(needle => [needle.front.reach, needle.back.reach])
    == plain_reaches(ice.needles, ice.now)
}

// ## Taking back

test "a puff that's taken back stops growing, and returns its own breath, once" {
  var ice = Ice([], [], plenty)
  _ = ice.sow(line(0, 0, :deg0), puff: 1)
  _ = ice.sow(line(0, 50, :deg0), puff: 2)
  ice.advance(30 * inch)
  for _ in 0..each(1, 2) { ice.take_back(2) }
  expect plenty - ice.breath == 60 * inch
  ice.advance(10 * inch)
  expect plenty - ice.breath == 80 * inch
  expect ice.needles[1].front == Tip { reach: 30 * inch, fate: :taken_back }
}

test "a swallowed needle's breath comes back with its puff" {
  var ice = Ice([], [warm_spot], plenty)
  _ = ice.sow(line(0, 0, :deg0), puff: 1)
  ice.advance(200 * inch)
  expect plenty - ice.breath == 120 * inch
  ice.take_back(1)
  expect ice.breath == plenty
}

test "a needle that's taken back stops the tips that had struck it, and no later ones" {
  (taken_at, fate) = each((40 * inch, Fate.struck), (40 * inch - 1, Fate.growing))
  var ice = Ice([], [], plenty)
  _ = ice.sow(line(30, -40, :deg90), puff: 1)
  _ = ice.sow(line(0, 0, :deg0), puff: 2)
  ice.advance(taken_at)
  ice.take_back(2)
  ice.advance(50 * inch)
  expect ice.needles[0].front.fate == fate
  expect ice.sow(line(0, 0, :deg0), puff: 2)
}

test "a geyser doesn't swallow a needle that's been taken back" {
  var ice = Ice([], [], plenty, geysers: [geyser_at(0, 0, 50)])
  _ = ice.sow(from_the_west, puff: 1)
  ice.advance(4 * second - 1)
  ice.take_back(1)
  ice.advance(10 * second)
  expect ice.needles[0].melted_at is none and ice.breath == plenty
}

test "tips that a puff left breathless stay stopped when it's taken back" {
  var ice = Ice([], [], 100 * inch)
  for puff in 1..=2 { _ = ice.sow(line(0, puff, :deg0), puff: puff) }
  ice.advance(50 * inch)
  ice.take_back(2)
  ice.advance(50 * inch)
  expect ice.breath == 50 * inch and not ice.is_growing()
}
