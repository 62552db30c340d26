import ./helpers { geyser_at, second }

test "a geyser is awake from the very tick of waking, and asleep from the very tick of sleeping" {
  head_start = each(0, 2, 5)
  geyser = geyser_at(0, 0, 50, head_start: head_start * second)
  for (seconds, wakes) in [(4, true), (7, false), (11, true), (14, false), (7_000_004, true)] {
    change = (seconds - head_start) * second
    expect geyser.is_awake(change) == wakes and geyser.is_awake(change - 1) != wakes
  }
}

test "the next waking is always still to come" {
  geyser = geyser_at(0, 0, 50)
  expect geyser.next_waking(each(0, 4 * second - 1)) == 4 * second
  expect geyser.next_waking(each(4, 6, 7, 10) * second) == 11 * second
}

test "a capped geyser never wakes again, and keeps its past" {
  geyser = geyser_at(0, 0, 50).capped(each(7 * second, 11 * second - 1))
  expect List.filled_by(100, k => k).filter(k => geyser.is_awake(k * second)) == [4, 5, 6]
  expect geyser.next_waking(4 * second) is none
}

type Second = Int where 0 <= it < 7

test "the first lull is the one that trying every second finds" (
  head_starts: List<Second>,
  from: u8,
) {
  geysers = head_starts.map(start => geyser_at(0, 0, 50, head_start: start * second))
  lull = List
    .filled_by(30, k => Int(from) + k)
    .first_where(time => head_starts.all(start => (time + start) % 7 < 4))
  expect first_lull(geysers, Int(from) * second) == lull.map(time => time * second)
}
