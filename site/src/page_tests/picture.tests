// What's drawn on the lake.
import shading { Vec2, vec2 }
import test_tabs { BrowserTab, wait }
import ../play/game { Game }
import ../play/place
import ../rules/geometry { grains_per_inch }
import ../rules/helpers { sown_needles }
import ./harness {
  Layout, after_puff, brightness_at, color_at, desktop, draw_breath, feet_left, heading, open_lake,
  puff, redness_along, redraw, second_night, shows_den, shows_fox, spot,
}

with test_tabs

// Puffs, leads the dragon out of the way, and lets everything settle.
fn puff_and_leave(tab: BrowserTab, at: Vec2) {
  puff(tab, at)
  draw_breath(tab, vec2(450, 330))
  wait(7s)
  redraw(tab)
}

test "the lake is dark, its bank is snowy, and the den is lit" {
  set_time_limit(10m)
  tab = open_lake(is_drawn: true)
  expect brightness_at(tab, vec2(200, 0)) < 170
  expect brightness_at(tab, vec2(0, 260)) > 280
  expect heading(tab) == ["Night 1", "First Frost"]
  expect feet_left(tab) == 750
  expect shows_den(tab, Game(1).chart.den)
}

test "the third night shows its spring and its kit, even after the GPU is lost" {
  set_time_limit(10m)
  tab = open_lake(stars: [(1, 3), (2, 1)], is_drawn: true)
  layout = Layout.by_hand(desktop, 850)

  // The bank is painted just once, so drawing has to be on when the GPU comes back.
  tab.lose_gpu(missing_for: 1s)
  tab.set_gpu_drawing(true)
  wait(2300ms)
  tab.set_gpu_drawing(false)
  draw_breath(tab, vec2(546, 364), layout: layout)
  redraw(tab)

  spring = color_at(tab, vec2(170, 70), layout: layout)
  expect spring.r > 200 and spring.r > spring.b + 50
  expect color_at(tab, vec2(250, 70), layout: layout).r < 90
  expect shows_fox(tab, vec2(-60, -140), layout: layout)
  expect shows_den(tab, Game(3).chart.den, layout: layout)
}

test "the dragon flies to a breath's length behind where it's aimed" {
  set_time_limit(10m)
  tab = open_lake(is_drawn: true)
  snout = vec2(121, 60)
  expect brightness_at(tab, snout) < 200
  draw_breath(tab, vec2(251, 60))
  wait(1s)
  redraw(tab)
  expect brightness_at(tab, snout) > 550
}

test "a held breath shows where its seeds would fall, and tints the pools that would freeze" {
  set_time_limit(10m)
  tab = open_lake(is_drawn: true)
  lake = after_puff(vec2(151, 0)).lake
  pool = lake.panes[2..].max_by(pane => pane.pool.area())?.pool else panic("the puff makes panes")
  open_water = color_at(tab, place.center_of(pool))
  draw_breath(tab, vec2(151, 0))
  redraw(tab)
  expect color_at(tab, place.center_of(pool)).b > open_water.b + 35
  for needle in sown_needles(lake.ice) {
    expect color_at(tab, place.of_spot(needle.line.origin)).b > 220
  }
}

test "the forecast's needles that would melt are red, and the others are blue" {
  set_time_limit(10m)
  tab = open_lake(stars: [(1, 3)], is_drawn: true)
  aimed = second_night.place_of(210.0, 160.0)
  draw_breath(tab, aimed, layout: second_night)
  redraw(tab)
  sown = sown_needles(after_puff(aimed, night: 2).lake.ice)
  melts = sown.map(needle => needle.melted_at is not none)
  expect melts.has(true) and melts.has(false)
  expect sown.map(needle => redness_along(tab, needle, layout: second_night) > 0) == melts
}

test "a growing needle is drawn as far as it has got, with a spark at its tip" {
  set_time_limit(10m)
  tab = open_lake(is_drawn: true)
  puff(tab, spot)
  wait(1800ms)
  redraw(tab)

  ice = after_puff(spot, seconds: 2).lake.ice
  racers = ice.needles.filter(needle => needle.front.fate == :growing)
  expect not racers.is_empty()
  for needle in racers {
    beyond = needle.line.at(needle.front.reach + 30 * grains_per_inch)
    expect brightness_at(tab, place.of_point(needle.point(:front))) > 680
    expect brightness_at(tab, place.of_point(beyond)) < 330
  }
}

test "a puff's needles and panes are drawn where the rules put them" {
  set_time_limit(10m)
  tab = open_lake(is_drawn: true)
  puff_and_leave(tab, spot)

  game = after_puff(spot)
  expect feet_left(tab) == game.breath_feet() < 700
  lake = game.lake
  expect lake.panes.size >= 5
  for pane in lake.panes[2..] { expect brightness_at(tab, place.center_of(pane.pool)) > 270 }
  for needle in sown_needles(lake.ice) {
    expect brightness_at(tab, place.of_point(needle.line.at(needle.front.reach / 2))) > 330
  }
}

test "the fox sits on her ledge, and walks out when there's a floor" {
  set_time_limit(10m)
  tab = open_lake(is_drawn: true)
  game = after_puff(vec2(-315, 0))
  expect game.fox.body.at.x > game.chart.start.x + 60
  expect shows_fox(tab, game.chart.start)
  puff_and_leave(tab, vec2(-315, 0))
  expect shows_fox(tab, game.fox.body.at)
  expect not shows_fox(tab, game.chart.start)
}
