import ../rules/helpers { line, long_lake, sown_needles }

test "seeds land in order of time, the first of a tie wins, and a later one goes on falling" {
  late = Seed { line: line(300, 50, :deg0), lands_at: 101 }
  last = Seed { line: line(200, 50, :deg0), lands_at: 100 }
  first = Seed { line: line(100, 50, :deg0), lands_at: 0 }
  twin = Seed { line: line(100, 50, :deg90), lands_at: 0 }
  ashore = Seed { line: line(-10, 50, :deg0), lands_at: 40 }
  var lake = long_lake()
  var falling: List<Seed> = [late, last, first, ashore, twin]
  expect let_fall(edit lake, edit falling, 100) == [twin, ashore]
  expect falling == [late]
  expect sown_needles(lake.ice).map(needle => (needle.line, needle.front.reach))
    == [(first.line, 100), (last.line, 0)]
}
