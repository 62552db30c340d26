test "everyone starts on a pane of their own, and the springs are in open water" {
  chart = Chart(each(1..=40), each(false, true))
  places = [chart.start, chart.home] + chart.kits
  panes = places.filter_map(at => chart.lake.pane_at(place.nearest_spot(at).point()))
  expect Set.of(panes).size == places.size
  expect chart.lake.panes.size == places.size
  expect chart.lake.ice.springs.all(spring => chart.lake.is_open_water(spring.center.point()))
  expect not chart.lake.shore.contains(place.nearest_spot(chart.den).point())
}
