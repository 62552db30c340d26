import ../rules/geometry { Axis }
import ../rules/helpers { inch, line }
import ../rules/lake { Lake }

// Freezes a ladder down the middle of the lake, whose rungs go as far east as `end`.
fn ladder(chart: Chart, end: Int) -> Lake {
  var lake = copy chart.lake
  for y in [-25, 10] { _ = lake.sow(line(0, y, :deg0)) }
  lake.advance(2000 * inch)
  for x in -600..=end by 100 { _ = lake.sow(line(x, 0, Axis.deg90)) }
  lake.advance(2000 * inch)
  lake
}

fn walk(edit fox: Fox, lake: Lake, chart: Chart) {
  for _ in 0..600 { fox.step(lake.panes, chart, 0.05) }
}

test "she waits at the end of the floor, and goes home once it's finished" {
  chart = Chart(1, false)
  var fox = Fox(chart), lake = ladder(chart, 0)
  walk(edit fox, lake, chart)
  expect fox.errand == :waiting
  expect (fox.body.at - vec2(-50, -7.5)).length() < 1

  for x in [150, 300] { _ = lake.sow(line(x, 0, :deg90)) }
  lake.advance(100 * inch)
  walk(edit fox, lake, chart)
  expect fox.errand == :home
  expect fox.body.at == chart.doorstep()
}

test "she won't go home without her kit" {
  chart = Chart(3, false)
  var fox = Fox(chart), lake = ladder(chart, 600)
  walk(edit fox, lake, chart)
  expect fox.errand == :waiting

  for x in [-75, -45] { _ = lake.sow(line(x, -60, :deg90)) }
  lake.advance(100 * inch)
  walk(edit fox, lake, chart)
  expect fox.errand == :home
  expect (fox.found_kits[0].body.at - chart.den).length() < 60
}
