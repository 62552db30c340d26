// Taking back a puff, by its key and by its button.
import shading { vec2 }
import test_tabs { BrowserTab, css, wait }
import ../play/chart { Chart }
import ./harness {
  Hand, Layout, after_puff, bright_and_dim, brightness_at, draw_breath, feet_left, lake_view,
  let_go, middle_of, open_lake, phone, point_at, point_away, puff, redraw, restart, spot, take_back,
  touch,
}

with test_tabs

// The puff that these tests take back has three seeds, in the middle of the lake. On the first
// night it leaves 702 feet after 1.5 seconds, and 664 in the end.
fn make_a_slip(tab: BrowserTab) { puff(tab, vec2(0, 0), held: 0s) }

// Clicks as a mouse would, whether or not the button is dimmed.
fn click_take_back(tab: BrowserTab) {
  tab.point_at(take_back, 12.0, 12.0)
  tab.pointer_down()
  tab.pointer_up()
}

test "Z takes back a puff before it lands, or its needles until just before 2 seconds" {
  set_time_limit(10m)
  tab = open_lake()
  for (delay, is_in_time) in [(200ms, true), (1900ms, true), (2s, false)] {
    make_a_slip(tab)
    wait(delay)
    expect tab.is_disabled(take_back) != is_in_time
    tab.press("z")
    expect tab.is_disabled(take_back)
    wait(10s)
    expect feet_left(tab) == if is_in_time { 750 } else { 664 }
  }
}

test "at half speed there's twice as long to take a puff back" {
  set_time_limit(10m)
  tab = open_lake()
  for _ in 0..2 { tab.press("s") }
  for (delay, is_in_time) in [(3800ms, true), (4s, false)] {
    make_a_slip(tab)
    wait(delay)
    tab.press("z")
    expect (feet_left(tab) == 750) == is_in_time
  }
}

test "the button leaves a shimmer and then bare water, and gives the lake the keys, dimmed or not" {
  set_time_limit(10m)
  tab = open_lake(is_drawn: true)
  seed = vec2(40, 9)
  make_a_slip(tab)
  point_away(tab)
  wait(1300ms)
  redraw(tab)
  expect feet_left(tab) == 702 and brightness_at(tab, seed) > 330
  tab.focus("Sound")
  tab.click(take_back)
  expect feet_left(tab) == 750 and tab.is_focused(lake_view)
  point_away(tab)
  redraw(tab)
  along_needle = List.filled_by(16, k => seed + vec2(-7, 24) * (F32(k) / 8))
  expect along_needle.any(at => brightness_at(tab, at) > 450)
  wait(10s)
  redraw(tab)
  expect feet_left(tab) == 750 and along_needle.all(at => brightness_at(tab, at) < 330)

  tab.focus("Sound")
  click_take_back(tab)
  expect tab.is_focused(lake_view)
}

test "taking back isn't offered before a puff, after starting again, or while the dragon plays" {
  set_time_limit(10m)
  tab = open_lake()
  expect tab.is_disabled(take_back)
  make_a_slip(tab)
  expect tab.is_enabled(take_back)
  tab.click(restart)
  expect tab.is_disabled(take_back)

  make_a_slip(tab)
  wait(1500ms)
  tab.press("w")
  tab.press("z")
  expect feet_left(tab) == 702
  for _ in 0..10 {
    expect tab.is_disabled(take_back)
    wait(1s)
  }

  // The dragon has puffed in that time, since the slip alone leaves this much.
  expect feet_left(tab) < 664
}

test "the instructions explain taking back, and list its key" {
  set_time_limit(10m)
  tab = open_lake()
  tab.click("How to play")
  expect tab.has_text(css("dialog"), "For 2 seconds after you let go, Z takes back the last puff")
  expect tab.has_text(css("dialog dl"), take_back)
}

// ## While a breath is held

test "a held breath outlasts a take-back, and its forecast is at once that of a first puff" {
  set_time_limit(10m)
  tab = open_lake()
  left = after_puff(spot).breath_feet()
  for is_clicked in [false, true] {
    make_a_slip(tab)
    draw_breath(tab, spot, hand: :space_bar)
    before = tab.attribute(css(".to-keep"), "style")
    if is_clicked { click_take_back(tab) } else { tab.press("z") }
    expect feet_left(tab) == 750

    // The bar slides to its new width, so this reads where it's going.
    at_once = tab.attribute(css(".to-keep"), "style")
    point_at(tab, vec2(25, 0))
    wait(500ms)
    expect bright_and_dim(tab) == (left, 750)
    expect at_once != before and at_once == tab.attribute(css(".to-keep"), "style")
    let_go(tab, hand: :space_bar)
    wait(7s)
    expect feet_left(tab) == left
    tab.press("r")
  }
}

type Presser = z_key | mouse | finger

test "whatever holds a breath, anything else can take back the last puff and leave it held" {
  set_time_limit(10m)
  tab = open_lake()
  (x, y) = middle_of(tab.bounding_box(take_back))
  left = after_puff(spot, seconds: 1).breath_feet()
  for hand in Hand.all {
    for presser in Presser.all {
      if hand == :mouse and presser == :mouse { continue }
      make_a_slip(tab)
      draw_breath(tab, spot, hand: hand)
      expect tab.is_enabled(take_back)
      match presser {
        :z_key => tab.press("z")
        :mouse => click_take_back(tab)
        :finger => touch(tab, x, y, finger: 2)
      }

      expect feet_left(tab) == 750
      let_go(tab, hand: hand)
      wait(1s)
      expect feet_left(tab) == left < 750
      tab.press("r")
    }
  }
}

test "a second finger takes back a slip, while the first goes on holding its breath" {
  set_time_limit(10m)
  tab = open_lake(device: phone(360, 700))
  layout = Layout.fitted(tab, Chart(1, true))
  aimed = layout.place_of(150.0, 250.0)
  touch(tab, 180.0, 350.0)
  wait(500ms)
  draw_breath(tab, aimed, hand: :finger, held: 500ms, layout: layout)
  expect feet_left(tab) < 750
  (x, y) = middle_of(tab.bounding_box(take_back))
  touch(tab, x, y, finger: 2)
  expect feet_left(tab) == 750
  wait(1s)
  expect feet_left(tab) == 750

  let_go(tab, hand: :finger)
  wait(3s)
  expect feet_left(tab) == after_puff(aimed, seconds: 3, is_upright: true).breath_feet() < 750
}

test "a finger that slides onto the take-back button or off it takes nothing back" {
  set_time_limit(10m)
  tab = open_lake(device: phone(360, 700))
  (x, y) = middle_of(tab.bounding_box(take_back))
  touch(tab, 180.0, 350.0)
  wait(800ms)
  tab.finger_down(lake_view, 150.0, 250.0)
  for (from, to) in [(y, 200.0), (200.0, y)] {
    tab.finger_down(css("body"), x, from, finger: 2)
    tab.finger_move(css("body"), x, to, finger: 2)
    tab.finger_up(finger: 2)
    expect feet_left(tab) < 750
  }

  // An unsteady finger still presses it, and the first one still has its breath to puff.
  tab.finger_down(css("body"), x - 10.0, y - 10.0, finger: 2)
  tab.finger_move(css("body"), x + 10.0, y + 10.0, finger: 2)
  tab.finger_up(finger: 2)
  expect feet_left(tab) == 750
  tab.finger_up()
  wait(1s)
  expect feet_left(tab) < 750
}
