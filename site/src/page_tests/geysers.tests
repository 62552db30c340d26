// How a geyser looks, and how the forecast keeps up with it.
import shading { direction, vec2 }
import test_tabs { BrowserTab, css, wait }
import ../play/edge { Edge }
import ../play/place
import ../play/puff as puffs { golden_angle }
import ../rules/geometry { grains_per_inch }
import ../rules/helpers { sown_needles }
import ../rules/needle { Needle, Tip }
import ./harness {
  after_puff, brightness_at, color_at, draw_breath, feet_of_bar, let_go, open_lake, point_away,
  puff, redness_along, redraw,
}

with test_tabs

// With these saved, the page opens on the eighth night. Its lake is the size of the first's, with
// a geyser of radius 90 in its middle that wakes at 4 seconds. Each redraw takes a fifth of a
// second, and so does the one that opens the lake.
const seven_nights: List<(Int, Int)> = List.filled_by(7, k => (k + 1, 1))

// Whether the dial is lit in the middle of each of its quarters, clockwise from the top.
fn lit_quarters(tab: BrowserTab) -> List<Bool> {
  ways = [vec2(1, -1), vec2(1, 1), vec2(-1, 1), vec2(-1, -1)]
  ways.map(way => color_at(tab, way * 63.6).g > 185)
}

fn shows_plume(tab: BrowserTab) -> Bool { brightness_at(tab, vec2(0, -115)) > 500 }

// How many of some places that are well out from the geyser's middle are white.
fn white_specks(tab: BrowserTab) -> Int {
  places = List.filled_by(60, k => direction(F32(k) * golden_angle) * F32(45 + k % 20))
  places.map(at => color_at(tab, at)).count(color => min(color.r, color.b) > 170)
}

test "a geyser counts down, bubbles in its last second of sleep, and erupts" {
  set_time_limit(10m)
  tab = open_lake(stars: seven_nights, is_drawn: true)
  point_away(tab)
  wait(1600ms)
  redraw(tab)
  expect lit_quarters(tab) == [false, false, true, true]
  expect color_at(tab, vec2(11, -7)).g > 150 and white_specks(tab) == 0 and not shows_plume(tab)

  wait(1100ms)
  redraw(tab)
  expect lit_quarters(tab) == [false, false, false, true]
  expect white_specks(tab) > 0 and not shows_plume(tab)

  wait(1300ms)
  redraw(tab)
  expect lit_quarters(tab) == [false, true, true, true]
  expect shows_plume(tab)

  wait(3s)
  redraw(tab)
  expect lit_quarters(tab) == [false, true, true, true]
  expect not shows_plume(tab)
}

test "a geyser's ring shows through the dragon" {
  set_time_limit(10m)
  tab = open_lake(stars: seven_nights, is_drawn: true)

  // Its chest lies across the west of the ring, which is lit until 3 seconds.
  draw_breath(tab, vec2(121, 0))
  wait(700ms)
  redraw(tab)
  way = vec2(-84, -32).normalize_or_zero()
  for inches in [82, 98] {
    scales = color_at(tab, way * F32(inches))
    expect brightness_at(tab, way * F32(inches)) > 450 and scales.b > scales.g
  }

  ring = color_at(tab, way * 90)
  expect ring.g > 185 and ring.g > ring.b
}

test "a capped geyser is a snowflake, with no dial and no plume" {
  set_time_limit(10m)
  tab = open_lake(stars: seven_nights, is_drawn: true)
  puff(tab, vec2(25, 0), held: 6800ms)
  point_away(tab)
  wait(4600ms)
  redraw(tab)
  for k in 0..6 {
    expect brightness_at(tab, direction(F32(k) * 1.047 + 0.524) * 14) > 680
  }

  expect not shows_plume(tab)
}

test "a needle aimed at a geyser turns red and back in each round, and is lost if it's let go red" {
  set_time_limit(10m)
  lets_go_red = each(true, false)
  tab = open_lake(stars: seven_nights, is_drawn: true)
  aimed = vec2(-125, 100)
  sown = sown_needles(after_puff(aimed, night: 8).lake.ice)
  [needle] = sown.filter(needle => Edge.along(needle).nearest(vec2(0, 0)).length() < 90)
    else panic("one needle gets into the geyser")

  // Its line is cut short while it's red, but always has this much.
  stub = Needle { ..needle, front: Tip { reach: 39 * grains_per_inch }, back: Tip {} }

  // The red spell's middle is at 3.5 seconds, and the other's is at 7.
  draw_breath(tab, aimed)
  wait(1600ms)
  var costs = Set<Int>()
  for spell in 0..if lets_go_red { 3 } else { 4 } {
    if spell > 0 { wait(3300ms) }
    redraw(tab)
    seed = color_at(tab, place.of_spot(needle.line.origin))
    expect (seed.r > seed.b) == (spell % 2 == 0)
    expect (redness_along(tab, stub) > 0) == (spell % 2 == 0)
    _ = costs.add(feet_of_bar(tab, ".to-keep"))
  }

  expect costs.size == 2
  let_go(tab)
  point_away(tab)
  wait(if lets_go_red { 4500ms } else { 8s })
  redraw(tab)
  expect (brightness_at(tab, place.of_spot(needle.line.origin)) < 330) == lets_go_red
}

test "the instructions explain geysers" {
  set_time_limit(10m)
  tab = open_lake()
  tab.click("How to play")
  expect tab.has_text(css("dialog"), "A geyser sleeps for 4 seconds and is awake for 3")
  expect tab.has_text(css("dialog"), "Freeze a pane over its middle to cap it")
}
