import shading { Camera2d, Vec2, direction, vec2 }
import test_tabs { BoundingBox, BrowserTab, TestColor, becomes_true, css, open_blank_tab, wait }

with test_tabs

const lake_view = css("canvas")

// The first night's picture is 1150 by 700 inches, so in this window a pixel is two inches.
const width = 575
const height = 350

// `stars` is what has been saved of earlier nights.
fn open_welcome(
  stars: Str = "[]",
  across: Int = width,
  down: Int = height,
  is_touch: Bool = false,
) -> BrowserTab {
  tab = open_blank_tab()
  tab.add_gpu()
  if is_touch { tab.add_touch_screen() }
  tab.resize(across, down)
  tab.set_frame_rate(10)
  tab.store(:local, "stars", stars)
  tab.visit("/")
  tab
}

fn open_lake(stars: Str = "[]") -> BrowserTab {
  tab = open_welcome(stars: stars)
  tab.click("Lead the dragon")
  redraw(tab)
  tab
}

fn pixel_of(at: Vec2) -> (F64, F64) { (F64(at.x + F32(width)) / 2, F64(at.y + F32(height)) / 2) }

fn color_at(tab: BrowserTab, at: Vec2) -> TestColor {
  (x, y) = pixel_of(at)
  tab.color_at(lake_view, x, y)
}

fn breath(tab: BrowserTab) -> Text { tab.texts(css(".breath b")).join("") }

fn brightness(color: TestColor) -> Int { color.r + color.g + color.b }

// Draws two frames, so that the picture is up to date.
fn redraw(tab: BrowserTab) {
  tab.set_gpu_drawing(true)
  wait(200ms)
  tab.set_gpu_drawing(false)
}

fn point_at(tab: BrowserTab, at: Vec2) {
  (x, y) = pixel_of(at)
  tab.point_at(lake_view, x, y)
}

// Draws a full breath that's aimed eastward, and goes on holding it.
fn draw_breath(tab: BrowserTab, at: Vec2) {
  point_at(tab, at)
  tab.pointer_down()
  point_at(tab, at + vec2(100, 0))
  wait(1500ms)
}

// On the first night, this earns two stars.
fn lay_a_floor(tab: BrowserTab) {
  for x in [-315, -175, -45, 85, 215, 335] {
    draw_breath(tab, vec2(F32(x), 0))
    tab.pointer_up()
  }
}

test "the page opens with the dragon at work, and a touch starts the first night" {
  set_time_limit(10m)
  tab = open_welcome()
  redraw(tab)
  expect tab.is_visible("The Frost Dragon’s Lake")
  icy_places =
    List.filled_by(9, k => vec2(-280, F32(k * 20))).count(at => brightness(color_at(tab, at)) > 330)
  expect icy_places >= 2

  point_at(tab, vec2(0, 0))
  tab.pointer_down()
  tab.pointer_up()
  wait(1s)
  expect tab.texts(css("h1")) == ["First Frost"]
  expect breath(tab) == "750 ft"
}

test "a browser with no GPU is told why there's no lake" {
  tab = open_blank_tab()
  tab.visit("/")
  wait(100ms)
  expect tab.is_visible("This page needs WebGPU.")
}

// ## Small windows

// Starts the first night, on a touch screen.
fn open_phone(across: Int, down: Int) -> BrowserTab {
  tab = open_welcome(across: across, down: down, is_touch: true)
  tab.set_gpu_drawing(false)
  tab.tap("Lead the dragon")
  tab
}

// Taps whatever is at a place in the window.
fn touch(tab: BrowserTab, x: F64, y: F64, finger: Int = 1) {
  tab.finger_down(css("body"), x, y, finger: finger)
  tab.finger_up(finger: finger)
}

// ## Stray touches

const watch = "Let the dragon play"

fn is_leading(tab: BrowserTab) -> Bool { tab.attribute(watch, "aria-pressed") == "false" }

test "a touch on the trees under the title only starts the night" {
  set_time_limit(10m)
  tab = open_welcome(across: 360, down: 700, is_touch: true)
  tab.set_gpu_drawing(false)
  touch(tab, 180.0, 68.0)
  expect tab.texts(css("hgroup > *")) == ["Night 1", "First Frost"] and is_leading(tab)
  wait(8s)
  expect breath(tab) == "750 ft"
}

fn middle_of(box: BoundingBox) -> (F64, F64) { (box.x + box.width / 2.0, box.y + box.height / 2.0) }

// What the buttons have done since the first night began.
fn changes(tab: BrowserTab) -> List<Text> {
  var seen = tab.texts(css("dialog h2"))
  if not tab.texts(css("nav button")).has("1×") { seen.push("faster") }
  if tab.count(css("nav [aria-label^=Let][aria-pressed=true]")) > 0 { seen.push("watching") }
  if tab.count(css("nav [aria-label=Sound][aria-pressed=false]")) > 0 { seen.push("silent") }
  seen
}

test "a touch where any button is about to appear only starts the night, and the next presses it" {
  set_time_limit(10m)
  (across, down) = each((360, 700), (768, 1024))
  tab = open_phone(across, down)
  effects = ["", "", "faster", "watching", "silent", "Choose a night", "How to play"]
  for k, box in tab.bounding_boxes(css("nav button")) {
    (x, y) = middle_of(box)
    tab.reload()
    tab.set_gpu_drawing(false)
    expect tab.is_visible("Lead the dragon")
    touch(tab, x, y)
    expect changes(tab) == [] and tab.is_focused(lake_view)

    // The first two buttons undo this puff.
    touch(tab, F64(across / 2), F64(down / 2))
    wait(800ms)
    touch(tab, x, y)
    expect changes(tab).join("") == effects[k] and (breath(tab) == "750 ft") == (k < 2)
  }
}

test "a finger on the lake doesn't press a button of the winning card that appears under it" {
  set_time_limit(10m)
  tab = open_lake()
  lay_a_floor(tab)
  wait(3s)
  (x, y) = (470.0, 325.0)
  var is_home = false
  while not is_home {
    tab.finger_down(lake_view, x, y)
    wait(100ms)
    is_home = tab.is_visible("The fox is home")
    if not is_home { tab.cancel_touch() }
  }

  expect tab.bounding_box("Next night").overlaps(BoundingBox { x, y, width: 1.0, height: 1.0 })
  tab.finger_up()
  expect tab.texts(css("h1, h2")) == ["First Frost", "The fox is home"]
  touch(tab, x, y)
  expect tab.texts(css("h1, h2")) == ["The Warm Spring"]
}

test "a touch doesn't press a button that a dialog brings or uncovers as it comes and goes" {
  set_time_limit(10m)
  tab = open_phone(360, 700)
  (x, y) = middle_of(tab.bounding_box(watch))
  tab.finger_down(lake_view, 180.0, 350.0)
  tab.press("n")
  tab.finger_up()
  expect changes(tab) == ["Choose a night"]

  // This is just outside the dialog and over the last button, and only closes the dialog.
  list = tab.bounding_box(css("dialog"))
  tab.finger_down(css("dialog"), list.width + 4.0, y - list.y)
  tab.finger_up()
  expect changes(tab) == []

  tab.press("?")
  help = tab.bounding_box(css("dialog"))
  tab.finger_down(css("dialog"), x - help.x, y - help.y)
  tab.press("escape")
  tab.finger_up()
  expect changes(tab) == []

  // The keys and the mouse still press any button.
  tab.press_in(watch, "enter")
  tab.click("Sound")
  expect changes(tab) == ["watching", "silent"]
}
