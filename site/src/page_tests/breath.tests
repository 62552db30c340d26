// Drawing a breath, aiming it and letting it go, and what that costs.
import shading { vec2 }
import test_tabs { css, wait }
import ./harness {
  Hand, after_puff, bright_and_dim, does_space_bar_puff, draw_breath, feet_left, lake_view, let_go,
  open_lake, open_welcome, point_at, point_away, puff, spot,
}

with test_tabs

test "a breath is puffed as it was aimed, when whatever drew it lets go, and no sooner" {
  set_time_limit(10m)
  tab = open_lake()
  for hand in Hand.all {
    draw_breath(tab, spot, hand: hand)
    if hand == :space_bar {
      tab.right_click(lake_view)
      tab.pointer_down()
      tab.pointer_up()
    } else {
      tab.finger_down(lake_view, 400.0, 250.0, finger: 2)
      tab.finger_move(lake_view, 200.0, 250.0, finger: 2)
      tab.finger_up(finger: 2)
      tab.press("space")
    }

    wait(1s)
    expect feet_left(tab) == 750
    let_go(tab, hand: hand)
    wait(7s)
    expect feet_left(tab) == after_puff(spot).breath_feet()
    tab.press("r")
  }
}

test "a drag that ends within 24 inches of where it began leaves the aim as it was" {
  set_time_limit(10m)
  tab = open_lake()
  for (inches_south, feet) in [(22, 571), (26, 566)] {
    draw_breath(tab, spot, held: 0s)
    point_at(tab, spot + vec2(0, F32(inches_south)))
    wait(1500ms)
    let_go(tab)
    wait(7s)
    expect feet_left(tab) == feet
    tab.press("r")
  }
}

test "the dim end of the breath bar is what the puff then costs" {
  set_time_limit(10m)
  tab = open_lake()
  left = after_puff(spot).breath_feet()
  expect left < 700
  draw_breath(tab, spot)
  expect feet_left(tab) == 750
  expect bright_and_dim(tab) == (left, 750)

  let_go(tab)
  point_away(tab)
  wait(7s)
  expect feet_left(tab) == left
  expect bright_and_dim(tab) == (left, left)
}

test "at twice the speed a puff is over sooner, and costs the same" {
  set_time_limit(10m)
  tab = open_lake()
  tab.click("Change the speed")
  expect tab.texts(css("nav button")).has("2×")
  puff(tab, spot)
  wait(3s)
  expect feet_left(tab) == after_puff(spot).breath_feet()
}

// ## By the keys

test "the keys lead the dragon and puff, and Escape lets a breath go unused" {
  set_time_limit(10m)
  tab = open_lake()
  for _ in 0..10 { tab.press("right") }
  tab.key_down("space")
  tab.press("escape")
  tab.key_up("space")
  wait(1s)
  expect feet_left(tab) == 750
  tab.press("space")
  wait(1s)
  expect feet_left(tab) < 750
  expect tab.attribute("Sound", "aria-pressed") == "true"
  tab.press("m")
  expect tab.attribute("Sound", "aria-pressed") == "false"
  tab.press("r")
  expect feet_left(tab) == 750
}

test "while a breath is held, the down and right arrows turn it one way, and up and left the other" {
  set_time_limit(10m)
  tab = open_lake()
  for (keys, feet) in [("", 571), ("down", 586), ("right", 586), ("up", 535), ("left", 535)] {
    draw_breath(tab, spot, hand: :space_bar)
    for key in keys.words() {
      for _ in 0..4 { tab.press(key) }
    }

    let_go(tab, hand: :space_bar)
    wait(7s)
    expect feet_left(tab) == feet
    tab.press("r")
  }
}

test "the space bar puffs at once, however the keys gave the player the dragon" {
  set_time_limit(10m)
  tab = open_welcome()
  tab.press_in("Lead the dragon", "enter")
  expect does_space_bar_puff(tab)
  for keys in ["r", "r w w", "r w space", "n tab enter"] {
    for key in keys.words() { tab.press(key) }
    expect does_space_bar_puff(tab)
  }
}
