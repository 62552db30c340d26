// The buttons and their keys. The take-back has taking_back.tests.
import test_tabs { css, wait }
import ./harness {
  changes, choose_night, does_space_bar_puff, draw_breath, feet_left, heading, let_go, open_lake,
  open_welcome, point_at, reload, restart, spot,
}

with test_tabs

test "on the welcome, the buttons' keys do nothing" {
  set_time_limit(10m)
  tab = open_welcome()
  for key in ["z", "r", "s", "w", "m", "n", "?"] {
    tab.press(key)
    expect tab.is_visible("Lead the dragon") and changes(tab) == []
  }

  tab.click("Lead the dragon")
  expect heading(tab) == ["Night 1", "First Frost"] and changes(tab) == []
}

test "S goes round the speeds, and the speed and the sound outlast a night but not a reload" {
  set_time_limit(10m)
  tab = open_lake()
  for speed in ["2×", "½×", "1×"] {
    tab.press("s")
    expect tab.texts(css("nav button")).has(speed)
  }

  for key in ["s", "m", "r"] { tab.press(key) }
  expect changes(tab) == ["2×", "silent"]
  choose_night(tab, 2)
  expect heading(tab) == ["Night 2", "The Warm Spring"] and changes(tab) == ["2×", "silent"]
  reload(tab)
  tab.click("Lead the dragon")
  expect heading(tab) == ["Night 1", "First Frost"] and changes(tab) == []
}

test "the list of nights drops a held breath, and the night goes on behind it" {
  set_time_limit(10m)
  tab = open_lake()
  draw_breath(tab, spot, hand: :space_bar)
  tab.press("n")
  tab.click("Close")
  let_go(tab, hand: :space_bar)
  wait(2s)
  expect feet_left(tab) == 750

  draw_breath(tab, spot, hand: :space_bar)
  let_go(tab, hand: :space_bar)
  tab.press("n")
  wait(7s)
  expect changes(tab) == ["Choose a night"] and feet_left(tab) == 571
}

test "a button that's clicked keeps the space bar, but starting again gives it to the lake" {
  set_time_limit(10m)
  tab = open_lake()
  point_at(tab, spot)
  tab.click("Sound")
  expect changes(tab) == ["silent"]
  tab.press("space")
  wait(2s)
  expect changes(tab) == [] and feet_left(tab) == 750

  tab.click(restart)
  expect does_space_bar_puff(tab) and changes(tab) == []
}
