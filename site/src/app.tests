import shading { Vec2, vec2 }
import test_tabs { BrowserTab, TestColor, css, open_blank_tab, wait }

with test_tabs

const lake_view = css("canvas")

// The first night's picture is 1150 by 700 inches, so in this window a pixel is two inches.
const width = 575
const height = 350

fn open_lake() -> BrowserTab {
  tab = open_blank_tab()
  tab.add_gpu()
  tab.resize(width, height)
  tab.set_frame_rate(20)
  tab.visit("/")
  wait(100ms)
  tab.set_gpu_drawing(false)
  tab
}

fn pixel_of(at: Vec2) -> (F64, F64) { (F64(at.x + F32(width)) / 2, F64(at.y + F32(height)) / 2) }

fn color_at(tab: BrowserTab, at: Vec2) -> TestColor {
  (x, y) = pixel_of(at)
  tab.color_at(lake_view, x, y)
}

fn brightness(color: TestColor) -> Int { color.r + color.g + color.b }

test "the lake is dark, and its bank is snowy" {
  set_time_limit(2m)
  tab = open_lake()
  expect brightness(color_at(tab, vec2(-100, -100))) < 170
  expect brightness(color_at(tab, vec2(0, 260))) > 280
}

test "a browser with no GPU is told why there's no lake" {
  tab = open_blank_tab()
  tab.visit("/")
  wait(100ms)
  expect tab.is_visible("This page needs WebGPU.")
}
