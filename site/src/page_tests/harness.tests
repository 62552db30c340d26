// What the tests of the page share. Each of the other files here has the tests of one subject.
import shading { Vec2, vec2 }
import test_tabs { BoundingBox, BrowserTab, TestColor, becomes_true, css, open_blank_tab, wait }
import ../play/chart { Chart }
import ../play/game { Game }
import ../play/place
import ../play/reins { Reins }
import ../rules/needle { Needle }
import ../scene/lens { Viewport }

pub const lake_view = css("canvas")
pub const take_back = "Take back the last puff"
pub const restart = "Start this night again"
pub const watch = "Let the dragon play"

// ## Opening the page

// A window's size is in pixels.
pub data Device { width: Int, height: Int, is_touch: Bool = false }

pub const desktop = Device { width: 575, height: 350 }

pub fn phone(width: Int, height: Int) -> Device { Device { width, height, is_touch: true } }

// How the browser keeps some nights, each with its stars. This is spelled out by hand, so that the
// tests notice if the format changes.
pub fn saved_as(stars: [(Int, Int)]) -> Text {
  scores = stars.map(((night, count)) => `{"night":` + "{night}" + `,"stars":` + "{count}" + `}`)
  "[{scores.join(",")}]"
}

// `stars` is what has been saved of earlier nights. The software GPU is slow, so it only draws for
// `redraw`. But the bank is painted just once, on a night's first frame, so a test that reads the
// picture needs `is_drawn`, which leaves the GPU drawing until the first redraw.
pub fn open_welcome(
  device: Device = desktop,
  stars: [(Int, Int)] = [],
  is_drawn: Bool = false,
) -> BrowserTab {
  tab = open_blank_tab()
  tab.add_gpu()
  if device.is_touch { tab.add_touch_screen() }
  tab.resize(device.width, device.height)
  tab.set_frame_rate(10)
  tab.store(:local, "stars", saved_as(stars))
  tab.visit("/")
  tab.set_gpu_drawing(is_drawn)
  tab
}

// Goes on from the welcome to the first night that has no stars.
pub fn open_lake(
  device: Device = desktop,
  stars: [(Int, Int)] = [],
  is_drawn: Bool = false,
) -> BrowserTab {
  tab = open_welcome(device: device, stars: stars, is_drawn: is_drawn)
  if device.is_touch { tab.tap("Lead the dragon") } else { tab.click("Lead the dragon") }
  if is_drawn { redraw(tab) }
  tab
}

// This goes back to the welcome.
pub fn reload(tab: BrowserTab) {
  tab.reload()
  tab.set_gpu_drawing(false)
}

// The button that's this far down the list of nights, or some `part` of it.
pub fn list_row(row: Int, part: Str = "") -> Text { css(".nights button:nth-child({row}) {part}") }

// Any of the first eleven will do.
pub fn choose_night(tab: BrowserTab, night: Int) {
  tab.click("Choose a night")
  tab.click(list_row(night))
}

// ## From inches to pixels

// Where a lake is drawn in the window. Its middle is at the pixel `middle`.
pub data Layout { middle: Vec2, inches_per_pixel: F32 }

// A picture that's this many inches high, with the lake in its middle. This doesn't ask
// `lens.camera_for`, so the tests that use it check where that puts the lake.
pub fn Layout.by_hand(device: Device, inches_high: F32) -> Layout {
  size = vec2(F32(device.width), F32(device.height))
  Layout { middle: size / 2, inches_per_pixel: inches_high / size.y }
}

// Where `lens.camera_for` puts a lake, given the room that the tab's buttons and hints take.
pub fn Layout.fitted(tab: BrowserTab, chart: Chart) -> Layout {
  whole = tab.bounding_box(lake_view)
  size = vec2(F32(whole.width), F32(whole.height))
  (buttons, hints) = (tab.bounding_box(css("nav")), tab.bounding_box(css(".hints")))
  viewport = Viewport { size, top: F32(buttons.y + buttons.height), foot: size.y - F32(hints.y) }
  camera = lens.camera_for(chart, viewport)
  Layout { middle: -camera.top_left / camera.size * size, inches_per_pixel: camera.size.y / size.y }
}

// On the desktop, a pixel of the first night is two inches.
pub const first_night = Layout.by_hand(desktop, 700)
pub const second_night = Layout.by_hand(desktop, 790)

// On the first night, this is 250 pixels across and 175 down.
pub const spot: Vec2 = vec2(-75, 0)

pub fn Layout.pixel_of(self, at: Vec2) -> (F64, F64) {
  pixel = @middle + at / @inches_per_pixel
  (F64(pixel.x), F64(pixel.y))
}

pub fn Layout.place_of(self, x: F64, y: F64) -> Vec2 {
  (vec2(F32(x), F32(y)) - @middle) * @inches_per_pixel
}

// ## Leading the dragon

pub fn point_at(tab: BrowserTab, at: Vec2, layout: Layout = first_night) {
  (x, y) = layout.pixel_of(at)
  tab.point_at(lake_view, x, y)
}

// Leads the dragon onto the bank, where it hides nothing and its seeds would cost nothing.
pub fn point_away(tab: BrowserTab) { point_at(tab, vec2(-555, -300)) }

// What holds a breath. With the space bar, it's the mouse that aims.
pub type Hand = mouse | finger | space_bar

// Draws a breath that's aimed eastward, and goes on holding it. Unless it's `held` for less time,
// it's a full one.
pub fn draw_breath(
  tab: BrowserTab,
  at: Vec2,
  hand: Hand = :mouse,
  held: Duration = 1500ms,
  layout: Layout = first_night,
) {
  (x, y) = layout.pixel_of(at)
  if hand == :finger {
    tab.finger_down(lake_view, x, y)
    tab.finger_move(lake_view, x + 50.0, y)
  } else {
    tab.point_at(lake_view, x, y)
    if hand == :mouse { tab.pointer_down() } else { tab.key_down("space") }
    tab.point_at(lake_view, x + 50.0, y)
  }

  wait(held)
}

pub fn let_go(tab: BrowserTab, hand: Hand = :mouse) {
  match hand {
    :mouse => tab.pointer_up()
    :finger => tab.finger_up()
    :space_bar => tab.key_up("space")
  }
}

// Draws a breath with the mouse, and lets it go.
pub fn puff(tab: BrowserTab, at: Vec2, held: Duration = 1500ms, layout: Layout = first_night) {
  draw_breath(tab, at, held: held, layout: layout)
  let_go(tab)
}

// This uses no mouse, and leaves the aim to the game.
pub fn does_space_bar_puff(tab: BrowserTab) -> Bool {
  earlier = feet_left(tab)
  tab.key_down("space")
  wait(1500ms)
  tab.key_up("space")
  wait(1s)
  feet_left(tab) < earlier
}

// Taps whatever is at a pixel of the window, be it the lake or a button.
pub fn touch(tab: BrowserTab, x: F64, y: F64, finger: Int = 1) {
  tab.finger_down(css("body"), x, y, finger: finger)
  tab.finger_up(finger: finger)
}

// On the first night, this gets the fox home with 173 feet to spare, which earns two stars.
pub fn lay_a_floor(tab: BrowserTab) {
  for x in [-315, -175, -45, 85, 215, 335] { puff(tab, vec2(F32(x), 0)) }
}

pub fn wait_until_home(tab: BrowserTab, longest: Duration = 30s) {
  expect becomes_true(longest, () => tab.is_visible("The fox is home"))
}

// What the rules make of a full breath, as the first puff of a night.
pub fn after_puff(at: Vec2, seconds: Int = 20, night: Int = 1, is_upright: Bool = false) -> Game {
  var game = Game(night, is_upright: is_upright)
  game.reins = Reins { target: at, held: 2, angle: 0 }
  game.release()
  for _ in 0..seconds * 10 { game.step(0.1) }
  game
}

// Lets the dragon make one puff of its own, and then takes over and takes that back.
pub fn take_back_the_dragons_puff(tab: BrowserTab) {
  tab.click(watch)
  expect becomes_true(10s, () => feet_left(tab) < 750)
  for key in ["w", "z"] { tab.press(key) }
  expect feet_left(tab) == 750
}

// ## Reading the page

pub fn feet_left(tab: BrowserTab) -> Int {
  shown = tab.texts(css(".breath b")).join("")
  shown.strip_suffix(" ft")?.to_int() else panic("the breath is shown in feet")
}

pub fn middle_of(box: BoundingBox) -> (F64, F64) {
  (box.x + box.width / 2.0, box.y + box.height / 2.0)
}

// What the buttons have changed since the page opened: the dialog's title if one is open, and then
// the speed, who's playing and the sound.
pub fn changes(tab: BrowserTab) -> List<Text> {
  var seen = tab.texts(css("dialog h2"))
  seen.append(tab.texts(css("nav [aria-label$=speed]")).filter(speed => speed != "1×"))
  if tab.count(css("nav [aria-label^=Let][aria-pressed=true]")) > 0 { seen.push("watching") }
  if tab.count(css("nav [aria-label=Sound][aria-pressed=false]")) > 0 { seen.push("silent") }
  seen
}

// The night's number and its name.
pub fn heading(tab: BrowserTab) -> List<Text> { tab.texts(css("hgroup > *")) }

pub fn is_leading(tab: BrowserTab) -> Bool { tab.attribute(watch, "aria-pressed") == "false" }

pub fn has_saved(tab: BrowserTab, stars: [(Int, Int)]) -> Bool {
  tab.stored(:local, "stars") == saved_as(stars)
}

// How many of the first night's 750 feet one part of the breath bar covers.
pub fn feet_of_bar(tab: BrowserTab, part: Str) -> Int {
  (bar, whole) = (tab.bounding_box(css(part)), tab.bounding_box(css("[role=meter]")))
  expect bar.x == whole.x
  (bar.width / whole.width * 750.0).round().to_int_clamped()
}

// The bright part lies over the dim one, so the dim end is the difference between these.
pub fn bright_and_dim(tab: BrowserTab) -> (Int, Int) {
  (feet_of_bar(tab, ".to-keep"), feet_of_bar(tab, ".to-spend"))
}

// ## Reading the picture

// Draws two frames, so that the picture is up to date.
pub fn redraw(tab: BrowserTab) {
  tab.set_gpu_drawing(true)
  wait(200ms)
  tab.set_gpu_drawing(false)
}

pub fn color_at(tab: BrowserTab, at: Vec2, layout: Layout = first_night) -> TestColor {
  (x, y) = layout.pixel_of(at)
  tab.color_at(lake_view, x, y)
}

pub fn brightness_at(tab: BrowserTab, at: Vec2) -> Int {
  color = color_at(tab, at)
  color.r + color.g + color.b
}

// Whether a fox is sitting there, going by the russet in the middle of its back.
pub fn shows_fox(tab: BrowserTab, at: Vec2, layout: Layout = first_night) -> Bool {
  color = color_at(tab, at - vec2(0, 8), layout: layout)
  color.r > 170 and color.r > color.g + 50 and color.r > color.b + 90
}

// Whether the den's lit doorway is there.
pub fn shows_den(tab: BrowserTab, at: Vec2, layout: Layout = first_night) -> Bool {
  color = color_at(tab, at, layout: layout)
  color.r > 230 and color.b < 180
}

// How much more red than blue there is along the middle of a needle's longer half. That takes in
// both its dashes and their gaps.
pub fn redness_along(tab: BrowserTab, needle: Needle, layout: Layout = first_night) -> Int {
  tip = needle.along(if needle.front.reach > needle.back.reach { :front } else { :back })
  places = List.filled_by(10, k => place.of_point(needle.line.at(tip / 30 * (10 + k))))
  colors = places.map(at => color_at(tab, at, layout: layout))
  colors.sum(color => color.r - color.b) / colors.size
}
