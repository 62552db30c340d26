// Which button a touch presses, if any. taking_back.tests has the one that hears a second finger.
import test_tabs { BoundingBox, css, wait }
import ./harness {
  changes, feet_left, heading, is_leading, lake_view, lay_a_floor, middle_of, open_lake,
  open_welcome, phone, reload, restart, touch, watch,
}

with test_tabs

test "a touch on the trees under the title only starts the night" {
  set_time_limit(10m)
  tab = open_welcome(device: phone(360, 700))
  touch(tab, 180.0, 68.0)
  expect heading(tab) == ["Night 1", "First Frost"] and is_leading(tab)
  wait(8s)
  expect feet_left(tab) == 750
}

test "a touch where any button is about to appear only starts the night, and the next presses it" {
  set_time_limit(10m)
  device = each(phone(360, 700), phone(768, 1024))
  tab = open_lake(device: device)
  effects = ["", "", "2×", "watching", "silent", "Choose a night", "How to play"]
  for k, box in tab.bounding_boxes(css("nav button")) {
    (x, y) = middle_of(box)
    reload(tab)
    expect tab.is_visible("Lead the dragon")
    touch(tab, x, y)
    expect changes(tab) == [] and tab.is_focused(lake_view)

    // The first two buttons undo this puff.
    touch(tab, F64(device.width / 2), F64(device.height / 2))
    wait(800ms)
    touch(tab, x, y)
    expect changes(tab).join("") == effects[k] and (feet_left(tab) == 750) == (k < 2)
  }
}

test "a finger on the lake doesn't press a button of the winning card that appears under it" {
  set_time_limit(10m)
  tab = open_lake()
  lay_a_floor(tab)
  wait(3s)
  (x, y) = (470.0, 325.0)
  var is_home = false
  while not is_home {
    tab.finger_down(lake_view, x, y)
    wait(100ms)
    is_home = tab.is_visible("The fox is home")
    if not is_home { tab.cancel_touch() }
  }

  expect tab.bounding_box("Next night").overlaps(BoundingBox { x, y, width: 1.0, height: 1.0 })
  tab.finger_up()
  expect tab.texts(css("h1, h2")) == ["First Frost", "The fox is home"]
  touch(tab, x, y)
  expect tab.texts(css("h1, h2")) == ["The Warm Spring"]
}

test "a touch doesn't press a button that a dialog brings or uncovers as it comes and goes" {
  set_time_limit(10m)
  tab = open_lake(device: phone(360, 700))
  (x, y) = middle_of(tab.bounding_box(watch))
  tab.finger_down(lake_view, 180.0, 350.0)
  tab.press("n")
  tab.finger_up()
  expect changes(tab) == ["Choose a night"]

  // This is just outside the dialog and over the last button, and only closes the dialog.
  list = tab.bounding_box(css("dialog"))
  tab.finger_down(css("dialog"), list.width + 4.0, y - list.y)
  tab.finger_up()
  expect changes(tab) == []

  tab.press("?")
  help = tab.bounding_box(css("dialog"))
  tab.finger_down(css("dialog"), x - help.x, y - help.y)
  tab.press("escape")
  tab.finger_up()
  expect changes(tab) == []

  // The keys and the mouse still press any button.
  tab.press_in(watch, "enter")
  tab.click("Sound")
  expect changes(tab) == ["watching", "silent"]
}

test "the other six buttons don't hear a second finger, and a canceled touch doesn't puff" {
  set_time_limit(10m)
  tab = open_lake(device: phone(360, 700))
  tab.finger_down(lake_view, 180.0, 350.0)
  wait(1500ms)
  others = tab.bounding_boxes(css("nav button"))[1..]
  expect others.size == 6
  for box in others {
    (x, y) = middle_of(box)
    touch(tab, x, y, finger: 2)
    expect changes(tab) == []
  }

  tab.finger_up()
  wait(2s)
  expect feet_left(tab) < 750

  tab.tap(restart)
  tab.finger_down(lake_view, 180.0, 350.0)
  wait(1500ms)
  tab.cancel_touch()
  wait(2s)
  expect feet_left(tab) == 750
}
