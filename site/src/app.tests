import shading { Camera2d, Vec2, direction, vec2 }
import test_tabs { BoundingBox, BrowserTab, TestColor, becomes_true, css, open_blank_tab, wait }
import ./play/chart { Chart }
import ./play/game { Game }
import ./play/reins { Reins }
import ./scene/lens { Viewport }

with test_tabs

const lake_view = css("canvas")
const take_back = "Take back the last puff"

// The first night's picture is 1150 by 700 inches, so in this window a pixel is two inches.
const width = 575
const height = 350

// `stars` is what has been saved of earlier nights.
fn open_welcome(
  stars: Str = "[]",
  across: Int = width,
  down: Int = height,
  is_touch: Bool = false,
) -> BrowserTab {
  tab = open_blank_tab()
  tab.add_gpu()
  if is_touch { tab.add_touch_screen() }
  tab.resize(across, down)
  tab.set_frame_rate(10)
  tab.store(:local, "stars", stars)
  tab.visit("/")
  tab
}

fn open_lake(stars: Str = "[]") -> BrowserTab {
  tab = open_welcome(stars: stars)
  tab.click("Lead the dragon")
  redraw(tab)
  tab
}

fn pixel_of(at: Vec2) -> (F64, F64) { (F64(at.x + F32(width)) / 2, F64(at.y + F32(height)) / 2) }

fn color_at(tab: BrowserTab, at: Vec2) -> TestColor {
  (x, y) = pixel_of(at)
  tab.color_at(lake_view, x, y)
}

fn breath(tab: BrowserTab) -> Text { tab.texts(css(".breath b")).join("") }

fn brightness(color: TestColor) -> Int { color.r + color.g + color.b }

// Draws two frames, so that the picture is up to date.
fn redraw(tab: BrowserTab) {
  tab.set_gpu_drawing(true)
  wait(200ms)
  tab.set_gpu_drawing(false)
}

fn point_at(tab: BrowserTab, at: Vec2) {
  (x, y) = pixel_of(at)
  tab.point_at(lake_view, x, y)
}

// Draws a full breath that's aimed eastward, and goes on holding it.
fn draw_breath(tab: BrowserTab, at: Vec2) {
  point_at(tab, at)
  tab.pointer_down()
  point_at(tab, at + vec2(100, 0))
  wait(1500ms)
}

// What that breath comes to, as the first puff of a night.
fn after_puff(at: Vec2, seconds: Int = 20, night: Int = 1, is_upright: Bool = false) -> Game {
  var game = Game(night, is_upright: is_upright)
  game.reins = Reins { target: at, held: 2, angle: 0 }
  game.release()
  for _ in 0..seconds * 10 { game.step(0.1) }
  game
}

// How many of the first night's 750 feet one part of the breath bar covers.
fn feet_of_bar(tab: BrowserTab, part: Str) -> Int {
  (bar, whole) = (tab.bounding_box(css(part)), tab.bounding_box(css("[role=meter]")))
  expect bar.x == whole.x
  (bar.width / whole.width * 750.0).round().to_int_clamped()
}

// The bright part lies over the dim one, so the dim end is the difference between these.
fn bright_and_dim(tab: BrowserTab) -> (Int, Int) {
  (feet_of_bar(tab, ".to-keep"), feet_of_bar(tab, ".to-spend"))
}

// On the first night, this earns two stars.
fn lay_a_floor(tab: BrowserTab) {
  for x in [-315, -175, -45, 85, 215, 335] {
    draw_breath(tab, vec2(F32(x), 0))
    tab.pointer_up()
  }
}

test "the page opens with the dragon at work, and a touch starts the first night" {
  set_time_limit(10m)
  tab = open_welcome()
  redraw(tab)
  expect tab.is_visible("The Frost Dragon’s Lake")
  icy_places =
    List.filled_by(9, k => vec2(-280, F32(k * 20))).count(at => brightness(color_at(tab, at)) > 330)
  expect icy_places >= 2

  point_at(tab, vec2(0, 0))
  tab.pointer_down()
  tab.pointer_up()
  wait(1s)
  expect tab.texts(css("h1")) == ["First Frost"]
  expect breath(tab) == "750 ft"
}

type Holder = mouse | finger | space_bar

// Each of these draws the same breath as `draw_breath` does.
fn Holder.hold(self, tab: BrowserTab, at: Vec2) {
  (x, y) = pixel_of(at)
  match self {
    :mouse => {
      point_at(tab, at)
      tab.pointer_down()
      point_at(tab, at + vec2(100, 0))
    }
    :finger => {
      tab.finger_down(lake_view, x, y)
      tab.finger_move(lake_view, x + 50.0, y)
    }
    :space_bar => {
      point_at(tab, at)
      tab.key_down("space")
      point_at(tab, at + vec2(100, 0))
    }
  }

  wait(1500ms)
}

fn Holder.let_go(self, tab: BrowserTab) {
  match self {
    :mouse => tab.pointer_up()
    :finger => tab.finger_up()
    :space_bar => tab.key_up("space")
  }
}

test "a browser with no GPU is told why there's no lake" {
  tab = open_blank_tab()
  tab.visit("/")
  wait(100ms)
  expect tab.is_visible("This page needs WebGPU.")
}

// ## Taking back

// Puffs three seeds eastward.
fn tap(tab: BrowserTab, at: Vec2) {
  point_at(tab, at)
  tab.pointer_down()
  point_at(tab, at + vec2(100, 0))
  tab.pointer_up()
}

test "Z takes back a puff before it lands, or its needles until just before 2 seconds" {
  set_time_limit(10m)
  tab = open_lake()
  for (delay, is_in_time) in [(200ms, true), (1900ms, true), (2s, false)] {
    tap(tab, vec2(0, 0))
    wait(delay)
    expect tab.is_disabled(take_back) != is_in_time
    tab.press("z")
    expect tab.is_disabled(take_back)
    wait(10s)
    expect breath(tab) == if is_in_time { "750 ft" } else { "664 ft" }
  }
}

test "at half speed there's twice as long to take a puff back" {
  set_time_limit(10m)
  tab = open_lake()
  for _ in 0..2 { tab.press("s") }
  for (delay, is_in_time) in [(3800ms, true), (4s, false)] {
    tap(tab, vec2(0, 0))
    wait(delay)
    tab.press("z")
    expect (breath(tab) == "750 ft") == is_in_time
  }
}

// Clicks as a mouse would, whether or not the button is dimmed.
fn click_take_back(tab: BrowserTab) {
  tab.point_at(take_back, 12.0, 12.0)
  tab.pointer_down()
  tab.pointer_up()
}

test "the button leaves a shimmer and then bare water, and gives the lake the keys, dimmed or not" {
  set_time_limit(10m)
  tab = open_lake()
  seed = vec2(40, 9)
  tap(tab, vec2(0, 0))
  point_at(tab, vec2(-555, -300))
  wait(1300ms)
  redraw(tab)
  expect breath(tab) == "702 ft" and brightness(color_at(tab, seed)) > 330
  tab.focus("Sound")
  tab.click(take_back)
  expect breath(tab) == "750 ft" and tab.is_focused(lake_view)
  point_at(tab, vec2(-555, -300))
  redraw(tab)
  along_needle = List.filled_by(16, k => seed + vec2(-7, 24) * (F32(k) / 8))
  expect along_needle.any(at => brightness(color_at(tab, at)) > 450)
  wait(10s)
  redraw(tab)
  expect breath(tab) == "750 ft" and along_needle.all(at => brightness(color_at(tab, at)) < 330)

  tab.focus("Sound")
  click_take_back(tab)
  expect tab.is_focused(lake_view)
}

test "a held breath outlasts a take-back, and its forecast is at once that of a first puff" {
  set_time_limit(10m)
  tab = open_lake()
  left = after_puff(vec2(-75, 0)).breath_feet()
  for is_clicked in [false, true] {
    tap(tab, vec2(0, 0))
    Holder.space_bar.hold(tab, vec2(-75, 0))
    before = tab.attribute(css(".to-keep"), "style")
    if is_clicked { click_take_back(tab) } else { tab.press("z") }
    expect breath(tab) == "750 ft"

    // The bar slides to its new width, so this reads where it's going.
    at_once = tab.attribute(css(".to-keep"), "style")
    point_at(tab, vec2(25, 0))
    wait(500ms)
    expect bright_and_dim(tab) == (left, 750)
    expect at_once != before and at_once == tab.attribute(css(".to-keep"), "style")
    tab.key_up("space")
    wait(7s)
    expect breath(tab) == "{left} ft"
    tab.press("r")
  }
}

test "taking back isn't offered before a puff, after starting again, or while the dragon plays" {
  set_time_limit(10m)
  tab = open_lake()
  expect tab.is_disabled(take_back)
  tap(tab, vec2(0, 0))
  expect tab.is_enabled(take_back)
  tab.click("Start this night again")
  expect tab.is_disabled(take_back)

  tap(tab, vec2(0, 0))
  wait(1500ms)
  tab.press("w")
  tab.press("z")
  expect breath(tab) == "702 ft"
  for _ in 0..10 {
    expect tab.is_disabled(take_back)
    wait(1s)
  }

  // The dragon has puffed in that time, since the tap alone leaves this much.
  expect breath(tab) != "664 ft"
}

test "the instructions explain taking back, and list its key" {
  set_time_limit(10m)
  tab = open_lake()
  tab.click("How to play")
  expect tab.has_text(css("dialog"), "For 2 seconds after you let go, Z takes back the last puff")
  expect tab.has_text(css("dialog dl"), take_back)
}

// ## Small windows

// Starts the first night, on a touch screen.
fn open_phone(across: Int, down: Int) -> BrowserTab {
  tab = open_welcome(across: across, down: down, is_touch: true)
  tab.set_gpu_drawing(false)
  tab.tap("Lead the dragon")
  tab
}

// Taps whatever is at a place in the window.
fn touch(tab: BrowserTab, x: F64, y: F64, finger: Int = 1) {
  tab.finger_down(css("body"), x, y, finger: finger)
  tab.finger_up(finger: finger)
}

fn feet_left(tab: BrowserTab) -> Int {
  breath(tab).strip_suffix(" ft")?.to_int() else panic("the breath is shown in feet")
}

// Where a night's lake is drawn in a window of `size` pixels.
data Layout { chart: Chart, size: Vec2, camera: Camera2d }

fn layout_of(tab: BrowserTab, chart: Chart) -> Layout {
  whole = tab.bounding_box(lake_view)
  size = vec2(F32(whole.width), F32(whole.height))
  (buttons, hints) = (tab.bounding_box(css("nav")), tab.bounding_box(css(".hints")))
  viewport = Viewport { size, top: F32(buttons.y + buttons.height), foot: size.y - F32(hints.y) }
  Layout { chart, size, camera: lens.camera_for(chart, viewport) }
}

fn Layout.place_of(self, x: F64, y: F64) -> Vec2 {
  @camera.top_left + vec2(F32(x), F32(y)) / @size * @camera.size
}

// ## Stray touches

const watch = "Let the dragon play"

fn is_leading(tab: BrowserTab) -> Bool { tab.attribute(watch, "aria-pressed") == "false" }

test "a touch on the trees under the title only starts the night" {
  set_time_limit(10m)
  tab = open_welcome(across: 360, down: 700, is_touch: true)
  tab.set_gpu_drawing(false)
  touch(tab, 180.0, 68.0)
  expect tab.texts(css("hgroup > *")) == ["Night 1", "First Frost"] and is_leading(tab)
  wait(8s)
  expect breath(tab) == "750 ft"
}

fn middle_of(box: BoundingBox) -> (F64, F64) { (box.x + box.width / 2.0, box.y + box.height / 2.0) }

// What the buttons have done since the first night began.
fn changes(tab: BrowserTab) -> List<Text> {
  var seen = tab.texts(css("dialog h2"))
  if not tab.texts(css("nav button")).has("1×") { seen.push("faster") }
  if tab.count(css("nav [aria-label^=Let][aria-pressed=true]")) > 0 { seen.push("watching") }
  if tab.count(css("nav [aria-label=Sound][aria-pressed=false]")) > 0 { seen.push("silent") }
  seen
}

test "a touch where any button is about to appear only starts the night, and the next presses it" {
  set_time_limit(10m)
  (across, down) = each((360, 700), (768, 1024))
  tab = open_phone(across, down)
  effects = ["", "", "faster", "watching", "silent", "Choose a night", "How to play"]
  for k, box in tab.bounding_boxes(css("nav button")) {
    (x, y) = middle_of(box)
    tab.reload()
    tab.set_gpu_drawing(false)
    expect tab.is_visible("Lead the dragon")
    touch(tab, x, y)
    expect changes(tab) == [] and tab.is_focused(lake_view)

    // The first two buttons undo this puff.
    touch(tab, F64(across / 2), F64(down / 2))
    wait(800ms)
    touch(tab, x, y)
    expect changes(tab).join("") == effects[k] and (breath(tab) == "750 ft") == (k < 2)
  }
}

test "a finger on the lake doesn't press a button of the winning card that appears under it" {
  set_time_limit(10m)
  tab = open_lake()
  lay_a_floor(tab)
  wait(3s)
  (x, y) = (470.0, 325.0)
  var is_home = false
  while not is_home {
    tab.finger_down(lake_view, x, y)
    wait(100ms)
    is_home = tab.is_visible("The fox is home")
    if not is_home { tab.cancel_touch() }
  }

  expect tab.bounding_box("Next night").overlaps(BoundingBox { x, y, width: 1.0, height: 1.0 })
  tab.finger_up()
  expect tab.texts(css("h1, h2")) == ["First Frost", "The fox is home"]
  touch(tab, x, y)
  expect tab.texts(css("h1, h2")) == ["The Warm Spring"]
}

test "a touch doesn't press a button that a dialog brings or uncovers as it comes and goes" {
  set_time_limit(10m)
  tab = open_phone(360, 700)
  (x, y) = middle_of(tab.bounding_box(watch))
  tab.finger_down(lake_view, 180.0, 350.0)
  tab.press("n")
  tab.finger_up()
  expect changes(tab) == ["Choose a night"]

  // This is just outside the dialog and over the last button, and only closes the dialog.
  list = tab.bounding_box(css("dialog"))
  tab.finger_down(css("dialog"), list.width + 4.0, y - list.y)
  tab.finger_up()
  expect changes(tab) == []

  tab.press("?")
  help = tab.bounding_box(css("dialog"))
  tab.finger_down(css("dialog"), x - help.x, y - help.y)
  tab.press("escape")
  tab.finger_up()
  expect changes(tab) == []

  // The keys and the mouse still press any button.
  tab.press_in(watch, "enter")
  tab.click("Sound")
  expect changes(tab) == ["watching", "silent"]
}

test "a second finger takes back a slip, while the first goes on holding its breath" {
  set_time_limit(10m)
  tab = open_phone(360, 700)
  touch(tab, 180.0, 350.0)
  wait(500ms)
  tab.finger_down(lake_view, 150.0, 250.0)
  tab.finger_move(lake_view, 200.0, 250.0)
  wait(500ms)
  expect feet_left(tab) < 750
  (x, y) = middle_of(tab.bounding_box(take_back))
  touch(tab, x, y, finger: 2)
  expect breath(tab) == "750 ft"
  wait(1s)
  expect breath(tab) == "750 ft"

  tab.finger_up()
  wait(3s)
  aimed = layout_of(tab, Chart(1, true)).place_of(150.0, 250.0)
  expect feet_left(tab) == after_puff(aimed, seconds: 3, is_upright: true).breath_feet() < 750
}

type Presser = z_key | mouse | finger

test "whatever holds a breath, anything else can take back the last puff and leave it held" {
  set_time_limit(10m)
  tab = open_lake()
  (x, y) = middle_of(tab.bounding_box(take_back))
  left = after_puff(vec2(-75, 0), seconds: 1).breath_feet()
  for holder in Holder.all {
    for presser in Presser.all {
      if holder == :mouse and presser == :mouse { continue }
      tap(tab, vec2(0, 0))
      holder.hold(tab, vec2(-75, 0))
      expect tab.is_enabled(take_back)
      match presser {
        :z_key => tab.press("z")
        :mouse => click_take_back(tab)
        :finger => touch(tab, x, y, finger: 2)
      }

      expect breath(tab) == "750 ft"
      holder.let_go(tab)
      wait(1s)
      expect feet_left(tab) == left < 750
      tab.press("r")
    }
  }
}

test "a finger that slides onto the take-back button or off it takes nothing back" {
  set_time_limit(10m)
  tab = open_phone(360, 700)
  (x, y) = middle_of(tab.bounding_box(take_back))
  touch(tab, 180.0, 350.0)
  wait(800ms)
  tab.finger_down(lake_view, 150.0, 250.0)
  for (from, to) in [(y, 200.0), (200.0, y)] {
    tab.finger_down(css("body"), x, from, finger: 2)
    tab.finger_move(css("body"), x, to, finger: 2)
    tab.finger_up(finger: 2)
    expect feet_left(tab) < 750
  }

  // An unsteady finger still presses it, and the first one still has its breath to puff.
  tab.finger_down(css("body"), x - 10.0, y - 10.0, finger: 2)
  tab.finger_move(css("body"), x + 10.0, y + 10.0, finger: 2)
  tab.finger_up(finger: 2)
  expect breath(tab) == "750 ft"
  tab.finger_up()
  wait(1s)
  expect feet_left(tab) < 750
}
