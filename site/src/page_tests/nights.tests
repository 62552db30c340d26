// How a night ends, and which ones can be chosen.
import shading { vec2 }
import test_tabs { becomes_true, css, wait }
import ../play/game { Game, ahead_of_the_fox, wait_for_the_fox }
import ../play/reins { Reins }
import ./harness {
  choose_night, feet_left, has_saved, heading, lay_a_floor, list_row, open_lake, puff, redraw,
  take_back, wait_until_home, watch,
}

with test_tabs

test "a floor across the lake gets the fox home, and the next night is remembered" {
  set_time_limit(10m)
  tab = open_lake()
  lay_a_floor(tab)
  wait(3s)
  spare = feet_left(tab)
  wait_until_home(tab)
  expect tab.is_visible("{spare} ft of breath to spare")
  expect tab.is_disabled(take_back) and not tab.is_visible(css(".hint"))
  expect tab.count(css(".card .earned")) == 2
  tab.click("Next night")
  expect heading(tab) == ["Night 2", "The Warm Spring"]
  expect feet_left(tab) == 800
  expect has_saved(tab, [(1, 2)])
}

// The page doesn't say where the fox is, so this follows her in a game of its own.
test "README.md's way wins the first night in four puffs, with two stars" {
  set_time_limit(10m)
  tab = open_lake()
  var game = Game(1)
  for _ in 0..4 {
    expect not tab.is_visible("The fox is home")
    puff(tab, ahead_of_the_fox(game), held: 2s)
    game.reins = Reins { target: ahead_of_the_fox(game), held: 2, angle: 0 }
    game.release()
    wait(wait_for_the_fox(edit game))
  }

  wait_until_home(tab)
  expect tab.is_visible("243 ft of breath to spare") and tab.count(css(".card .earned")) == 2
}

test "a night that the player has won stays, with its card and without the breath bar" {
  set_time_limit(10m)
  tab = open_lake()
  expect tab.is_visible(css(".breath"))
  lay_a_floor(tab)
  wait_until_home(tab)
  wait(30s)
  expect heading(tab) == ["Night 1", "First Frost"]
  expect tab.is_visible("The fox is home") and not tab.is_visible(css(".breath"))
}

test "spending all the breath far from the fox strands her" {
  set_time_limit(10m)
  tab = open_lake(is_drawn: true)
  tab.click("Change the speed")
  for k in 0..20 {
    puff(tab, vec2(F32(k % 5 * 125 - 175), F32(k / 5 * 95 - 130)))
  }

  expect becomes_true(10s, () => tab.is_visible("Out of breath"))
  expect feet_left(tab) == 0
  expect tab.is_disabled(take_back)
  redraw(tab)
  tab.click("Try again")
  expect feet_left(tab) == 750
}

test "the dragon can be left to play a chosen night, which earns no stars" {
  set_time_limit(10m)
  tab = open_lake()
  choose_night(tab, 2)
  tab.click("Change the speed")
  tab.click(watch)
  wait_until_home(tab, longest: 60s)
  expect has_saved(tab, [])
  expect becomes_true(20s, () => tab.is_visible("The Lost Kit"))
}

// ## The list of nights

test "with nothing saved, the first eleven nights are listed" {
  set_time_limit(10m)
  tab = open_lake()
  tab.click("Choose a night")
  expect tab.texts(css(".nights button"))[6..] == [
    "7. Midwinter", "8. The Sleeper", "9. Shore to Shore", "10. Fire and Frost", "11. Lynx Tarn",
  ]
}

test "a night that was won is listed, even if the dragon played the one before it" {
  set_time_limit(10m)
  tab = open_lake(stars: [(9, 2), (14, 1)])
  tab.click("Choose a night")
  expect tab.texts(css(".nights button"))[10..]
    == ["11. Lynx Tarn", "14. Raven Hollow", "15. Owl Mere"]
  stars = List.filled_by(13, k => tab.count(list_row(k + 1, part: ".earned")))
  expect stars == [0, 0, 0, 0, 0, 0, 0, 0, 2, 0, 0, 1, 0]
}
