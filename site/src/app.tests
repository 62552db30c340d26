// How the page opens. Its other tests are in page_tests/, by subject.
import shading { vec2 }
import test_tabs { css, open_blank_tab, wait }
import ./page_tests/harness { brightness_at, feet_left, open_welcome, point_at, redraw }

with test_tabs

test "the page opens with the dragon at work, and a click on the lake starts the first night" {
  set_time_limit(10m)
  tab = open_welcome(is_drawn: true)
  redraw(tab)
  expect tab.is_visible("The Frost Dragon’s Lake")
  places = List.filled_by(9, k => vec2(-280, F32(k * 20)))
  expect places.count(at => brightness_at(tab, at) > 330) >= 2

  point_at(tab, vec2(0, 0))
  tab.pointer_down()
  tab.pointer_up()
  wait(1s)
  expect tab.texts(css("h1")) == ["First Frost"]
  expect feet_left(tab) == 750
}

test "a browser with no GPU is told why there's no lake" {
  tab = open_blank_tab()
  tab.visit("/")
  wait(100ms)
  expect tab.is_visible("This page needs WebGPU.")
}
