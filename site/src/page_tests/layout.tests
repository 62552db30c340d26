// How the lake, the controls and the winning card fit in windows of each size.
import shading { Vec2, vec2 }
import test_tabs { BoundingBox, BrowserTab, css, wait }
import ../play/chart { Chart }
import ../play/nights
import ../play/place
import ../scene/lens { Viewport }
import ./harness {
  Device, Layout, after_puff, choose_night, desktop, draw_breath, feet_left, first_night, lake_view,
  lay_a_floor, let_go, open_lake, phone, point_at, puff, redraw, restart, shows_den, shows_fox,
  take_back_the_dragons_puff, touch, wait_until_home,
}

with test_tabs

// Starts each of the first eleven nights on one phone, and then turns or resizes it to the others.
fn on_each_night(first: Device, others: [(Int, Int)], check: fn(BrowserTab, Chart, Layout)) {
  tab = open_lake(device: first)
  for night in 1..=11 {
    tab.resize(first.width, first.height)
    choose_night(tab, night)
    chart = Chart(night, first.height > first.width)
    check(tab, chart, Layout.fitted(tab, chart))
    for (width, height) in others {
      tab.resize(width, height)
      check(tab, chart, Layout.fitted(tab, chart))
    }
  }
}

// The den is near the picture's edge, so its lit doorway shows whether a layout is the real one.
test "a lake that makes room for the controls is drawn where these tests take it to be" {
  set_time_limit(10m)
  (width, height, night) = each((568, 320, 4), (320, 568, 1))
  tab = open_lake(device: phone(width, height), is_drawn: true)
  if night > 1 {
    tab.set_gpu_drawing(true)
    choose_night(tab, night)
    redraw(tab)
  }

  chart = Chart(night, height > width)
  layout = Layout.fitted(tab, chart)
  uncrowded = lens.camera_for(chart, Viewport { size: vec2(F32(width), F32(height)) })
  expect layout.inches_per_pixel > uncrowded.size.y / F32(height)
  expect shows_den(tab, chart.den, layout: layout)
}

// ## A tall window

// This is the desktop's window on its side, and where the first night's lake is in it.
const tall = Device { width: 350, height: 575 }
const upright = Layout.by_hand(tall, 1350)

test "in a tall window the lake stands upright, and a puff falls where it's aimed" {
  set_time_limit(10m)
  tab = open_lake(device: tall, is_drawn: true)
  aimed = upright.place_of(175.0, 155.0)
  puff(tab, aimed, layout: upright)
  point_at(tab, vec2(380, 300), layout: upright)
  wait(8s)
  redraw(tab)

  game = after_puff(aimed, is_upright: true)
  expect game.chart.start.y < -350 and game.chart.den.y > 450
  expect game.fox.body.at.y > game.chart.start.y + 60
  expect feet_left(tab) == game.breath_feet()
  expect shows_fox(tab, game.fox.body.at, layout: upright)
  expect shows_den(tab, game.chart.den, layout: upright)
}

test "in a tall window the controls fit, and hide neither the fox nor her den" {
  set_time_limit(10m)
  tab = open_lake(device: tall)
  chart = Chart(1, true)
  (_, above_fox) = upright.pixel_of(chart.start - vec2(0, 40))
  (_, below_den) = upright.pixel_of(chart.doorstep())
  for part in ["hgroup", ".breath", "nav", ".hint"] {
    box = tab.bounding_box(css(part))
    (top, bottom) = if part == ".hint" { (below_den, F64(tall.height)) } else { (0.0, above_fox) }
    expect box.x >= 0 and box.x + box.width <= F64(tall.width)
    expect box.y >= top and box.y + box.height <= bottom
  }
}

// ## The buttons

fn is_water(chart: Chart, at: Vec2) -> Bool {
  chart.lake.shore.contains(place.nearest_spot(at).point())
}

test "at any width, the longest name, the breath bar and the buttons each have room" {
  set_time_limit(10m)
  tab = open_lake()
  choose_night(tab, 6)
  expect tab.is_visible("The Steaming Gate")
  for width in 320..=1000 by 20 {
    tab.resize(width, desktop.height)
    parts = css("hgroup, .breath, nav button")
    expect not tab.overflows_horizontally(parts)
    boxes = tab.bounding_boxes(parts)
    expect boxes.size == 9
    for k, box in boxes {
      expect box.x >= 0 and box.width >= 24 and box.x + box.width <= F64(width)
      expect not boxes[..k].any(other => other.overlaps(box))
    }
  }
}

test "no part of a button lies over the water, on any night or however the window is turned" {
  set_time_limit(30m)
  first = each(phone(568, 320), phone(667, 331), phone(320, 568))
  others = [(568, 320), (320, 568), (375, 553), (568, 568), (800, 320), (800, 490)]
  on_each_night(first, others, (tab, chart, layout) => {
    for box in tab.bounding_boxes(css("button")) {
      for k in 0..=8 {
        foot = layout.place_of(box.x + box.width * F64(k) / 8.0, box.y + box.height)
        expect not is_water(chart, foot)
      }
    }
  })
}

test "at 568 by 320, a tap on the water below the restart button puffs there" {
  set_time_limit(10m)
  tab = open_lake(device: phone(568, 320))
  choose_night(tab, 4)
  touch(tab, 110.0, 160.0)
  wait(6s)
  left = feet_left(tab)
  expect left < 900
  touch(tab, 362.0, 53.0)
  wait(1s)
  expect feet_left(tab) < left
  tab.tap(restart)
  expect feet_left(tab) == 900
}

test "the water just inside the shore, below the restart icon, takes a puff where it's touched" {
  set_time_limit(10m)
  tab = open_lake(device: each(phone(568, 320), phone(667, 331)))
  choose_night(tab, 4)
  chart = Chart(4, false)
  layout = Layout.fitted(tab, chart)
  icon = tab.bounding_box(restart)
  x = (icon.x + icon.width / 2.0).round()
  var y = icon.y.round()
  while not is_water(chart, layout.place_of(x, y)) { y += 1.0 }
  aimed = layout.place_of(x, y)
  draw_breath(tab, aimed, hand: :finger, layout: layout)
  let_go(tab, hand: :finger)
  wait(7s)
  expect feet_left(tab) == after_puff(aimed, seconds: 7, night: 4).breath_feet() < 900
}

// ## The hints

// The box that's drawn between two corners.
fn box_between(layout: Layout, from: Vec2, to: Vec2) -> BoundingBox {
  ((x, y), (right, bottom)) = (layout.pixel_of(from), layout.pixel_of(to))
  BoundingBox { x, y, width: right - x, height: bottom - y }
}

// The den reaches from the lantern's branch down to the stump's roots.
fn den_box(chart: Chart, layout: Layout) -> BoundingBox {
  box_between(layout, chart.den + vec2(-47, -67), chart.den + vec2(51, 21))
}

test "at 320 by 568, the first night's hint is below the den" {
  set_time_limit(10m)
  tab = open_lake(device: phone(320, 568))
  chart = Chart(1, true)
  den = den_box(chart, Layout.fitted(tab, chart))
  expect den.y + den.height <= tab.bounding_box(css(".hint")).y
}

test "on any night, the whole hint shows, and neither it nor a button hides the den or the fox" {
  set_time_limit(30m)
  first = each(phone(320, 568), phone(375, 553))
  others = [(360, 700), (410, 568), (567, 568), (768, 1024), (568, 320)]
  on_each_night(first, others, (tab, chart, layout) => {
    (hint, whole) = (tab.bounding_box(css(".hint")), tab.bounding_box(lake_view))
    expect hint.x >= 0 and hint.x + hint.width <= whole.width
    expect hint.y + hint.height <= whole.height and not tab.overflows_horizontally(css(".hint"))
    fox = box_between(layout, chart.start + vec2(-36, -48), chart.start + vec2(22, 3))
    for control in tab.bounding_boxes(css("button")) + [hint] {
      expect not control.overlaps(den_box(chart, layout)) and not control.overlaps(fox)
    }
  })
}

test "the dragon's hint takes the place of the night's, and the lake stays put" {
  set_time_limit(10m)
  tab = open_lake(device: phone(320, 568))
  for night in [1, 6] {
    choose_night(tab, night)
    layout = Layout.fitted(tab, Chart(night, true))
    expect tab.texts(css(".hint")) == [nights.night(night).hint]
    tab.press("w")
    expect tab.texts(css(".hint"))
      == ["The dragon is finding its own way. Touch the lake to lead it again."]
    expect Layout.fitted(tab, Chart(night, true)) == layout
    expect tab.bounding_box(css(".hint")).y >= tab.bounding_box(css(".hints")).y
  }
}

// ## The winning card

fn expect_one_low_row(tab: BrowserTab) {
  card = tab.bounding_box(css(".card"))
  (_, south_shore) = first_night.pixel_of(Chart(1, false).half_size)
  expect card.y >= south_shore and card.y + card.height <= F64(desktop.height)
  expect card.x >= 0 and card.x + card.width <= F64(desktop.width)
  parts = tab.bounding_boxes(css(".card > *"))
  expect parts.size == 4
  for k in 1..parts.size { expect parts[k].x >= parts[k - 1].x + parts[k - 1].width }
}

fn has_its_buttons_together(tab: BrowserTab) -> Bool {
  buttons = tab.bounding_boxes(css(".card button"))
  buttons[0].y == buttons[1].y
}

test "the winning card keeps to one low row, below the lake" {
  set_time_limit(10m)
  tab = open_lake()
  lay_a_floor(tab)
  wait_until_home(tab)
  expect_one_low_row(tab)
}

test "a card with no stars keeps to that row too, and on a phone keeps its buttons together" {
  set_time_limit(10m)
  tab = open_lake()
  take_back_the_dragons_puff(tab)
  lay_a_floor(tab)
  wait_until_home(tab)
  expect tab.is_visible(css(".no-stars"))
  expect_one_low_row(tab)
  for width in [320, 410, 490] {
    tab.resize(width, 568)
    expect has_its_buttons_together(tab)
  }
}

test "at 360 by 700 the winning card is clear of each night's den, and of the buttons" {
  set_time_limit(10m)
  tab = open_lake(device: Device { ..desktop, is_touch: each(false, true) })
  lay_a_floor(tab)
  wait_until_home(tab)
  tab.resize(360, 700)
  card = tab.bounding_box(css(".card"))
  expect card.x >= 0 and card.x + card.width <= 360
  expect tab.bounding_boxes(css("hgroup, nav button")).all(box => box.y + box.height <= card.y)
  expect has_its_buttons_together(tab)
  for night in 1..=11 {
    for is_upright in [true, false] {
      chart = Chart(night, is_upright)
      (_, roof) = Layout.fitted(tab, chart).pixel_of(chart.den - vec2(0, 70))
      expect card.y + card.height <= roof
    }
  }
}
