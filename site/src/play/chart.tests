test "everyone starts on a pane of their own, and the springs and geysers are in open water" {
  chart = Chart(each(1..=40), each(false, true))
  places = [chart.start, chart.home] + chart.kits
  panes = places.filter_map(at => chart.lake.pane_at(place.nearest_spot(at).point()))
  expect Set.of(panes).size == places.size
  expect chart.lake.panes.size == places.size
  expect chart.lake.ice.springs.all(
    spring => chart.lake.is_open_water(spring.circle.center.point())
  )
  expect chart.lake.ice.geysers.all(
    geyser => chart.lake.is_open_water(geyser.circle.center.point())
  )
  expect not chart.lake.shore.contains(place.nearest_spot(chart.den).point())
}

// Night 66,215 has only three spots, and would like a kit on each.
test "the nights from the eighth on have geysers, which are the same on every try" {
  (night, is_upright) = (each(1, 7, 8, 9, 10, 11, 12, 20, 66_215, 1_000_000), each(false, true))
  geysers = Chart(night, is_upright).lake.ice.geysers
  expect geysers.is_empty() == (night < 8)
  expect geysers == Chart(night, is_upright).lake.ice.geysers
}

test "the eighth night has one geyser alone, and the tenth has some of everything" {
  (eighth, tenth) = (nights.night(8), nights.night(10))
  expect (eighth.geysers.size, eighth.springs.size, eighth.kits.size) == (1, 0, 0)
  expect (tenth.geysers.size, tenth.springs.size, tenth.kits.size) == (2, 3, 2)
}

test "on the ninth night, geysers that wake at different times reach from shore to shore" {
  is_upright = each(false, true)
  lake = Chart(9, is_upright).lake
  geysers = lake.ice.geysers
  expect Set.of(geysers.map(geyser => geyser.head_start)).size == geysers.size

  circles = geysers.map(geyser => (place.of_spot(geyser.circle.center), F32(geyser.circle.radius)))
  for k in 1..circles.size {
    expect (circles[k].0 - circles[k - 1].0).length() < circles[k].1 + circles[k - 1].1
  }

  across = oriented(vec2(0, 1), is_upright)
  for ((center, radius), way) in [(circles[0], -across), (circles[circles.size - 1], across)] {
    expect not lake.shore.contains(place.nearest_spot(center + way * radius).point())
  }
}
