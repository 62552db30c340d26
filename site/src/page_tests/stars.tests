// The stars that a night earns, and how they're saved.
import shading { vec2 }
import test_tabs { BrowserTab, becomes_true, css, wait }
import ./harness {
  draw_breath, feet_left, has_saved, is_leading, lay_a_floor, let_go, list_row, open_lake, puff,
  reload, saved_as, second_night, take_back_the_dragons_puff, wait_until_home, watch,
}

with test_tabs

// This is what `lay_a_floor` earns.
fn expect_two_stars(tab: BrowserTab) {
  wait_until_home(tab)
  expect tab.texts(css(".card p")) == ["173 ft of breath to spare"]
  expect tab.count(css(".card .earned")) == 2
  expect has_saved(tab, [(1, 2)])
}

test "a slip that's taken back costs no stars" {
  set_time_limit(10m)
  tab = open_lake()
  puff(tab, vec2(0, 0), held: 0s)
  wait(1500ms)
  tab.press("z")
  lay_a_floor(tab)
  wait_until_home(tab)
  expect has_saved(tab, [(1, 2)])
}

// ## The dragon's help

// Lets the dragon play for a moment, and then takes over again.
fn lend_the_night(tab: BrowserTab) {
  tab.press("w")
  wait(100ms)
  tab.press("w")
}

test "one puff of the dragon's own costs that try its stars, even if it's taken back" {
  set_time_limit(40m)
  tab = open_lake()
  take_back_the_dragons_puff(tab)
  lay_a_floor(tab)
  wait_until_home(tab)
  expect tab.count(css(".card .stars")) == 0
  expect tab.texts(css(".card p"))
    == ["173 ft of breath to spare", "No stars, since the dragon helped"]
  expect has_saved(tab, [])

  tab.click("Try again")
  lay_a_floor(tab)
  expect_two_stars(tab)
}

test "a stray W, once the floor is finished, costs no stars" {
  set_time_limit(10m)
  tab = open_lake()
  lay_a_floor(tab)
  wait(1s)
  lend_the_night(tab)
  expect_two_stars(tab)
}

test "whenever the dragon is asked to play, it costs no stars so long as it doesn't puff" {
  set_time_limit(10m)
  tab = open_lake()
  lend_the_night(tab)

  // The bar shows a cost once the dragon is drawing a breath, and the player takes over just then.
  tab.press("w")
  wait(100ms)
  full = tab.attribute(css(".to-keep"), "style")
  expect becomes_true(5s, () => tab.attribute(css(".to-keep"), "style") != full)
  tab.press("space")
  wait(1s)
  expect is_leading(tab) and feet_left(tab) == 750

  // This drops the player's own breath.
  draw_breath(tab, vec2(0, 0))
  lend_the_night(tab)
  let_go(tab)

  // It's left playing from the last puff until the fox is home, and asked again after that.
  lay_a_floor(tab)
  tab.click(watch)
  expect_two_stars(tab)
  for _ in 0..2 {
    tab.press("w")
    wait(1s)
    expect_two_stars(tab)
  }
}

test "the instructions say when the dragon's help costs the stars" {
  set_time_limit(10m)
  tab = open_lake()
  tab.click("How to play")
  rule = "a puff of its own before she’s home, the night earns no stars, even if you take that puff"
  expect tab.has_text(css("dialog"), rule)
}

// ## Saving

test "a worse replay keeps the best stars, and a better one replaces them" {
  set_time_limit(10m)
  (earlier, best, is_heard) = each((3, 3, true), (3, 3, false), (1, 2, true))
  tab = open_lake()

  // Another tab saves these while this one is playing, which may not have heard of it yet.
  tab.store(:local, "stars", saved_as([(1, earlier), (2, 1)]), is_heard: is_heard)
  lay_a_floor(tab)
  wait_until_home(tab)
  expect tab.count(css(".card .earned")) == 2
  tab.click("Choose a night")
  expect [1, 2, 3].map(night => tab.count(list_row(night, part: ".earned"))) == [best, 1, 0]
  expect has_saved(tab, [(1, best), (2, 1)])
}

// What a screen reader says of the first three nights' stars.
fn spoken_stars(tab: BrowserTab) -> List<Text> {
  [1, 2, 3].map(night => tab.name_of(list_row(night, part: ".stars")))
}

test "saved stars beyond three count as three, and below none as none" {
  set_time_limit(10m)
  tab = open_lake(stars: [(1, 99), (2, -4), (3, 2)])
  expect tab.texts(css("h1")) == ["The Warm Spring"]
  tab.click("Choose a night")
  expect spoken_stars(tab) == ["3 of 3 stars", "0 of 3 stars", "2 of 3 stars"]
  tab.click("Close")

  // This floor goes round the spring, and earns one star.
  for k, y in [40, 80, 110, 120, 110, 90, 50, 0] {
    puff(tab, vec2(F32(k * 124 - 390), F32(y)), layout: second_night)
  }

  wait_until_home(tab)
  expect tab.count(css(".card .earned")) == 1
  reload(tab)
  tab.click("Lead the dragon")
  tab.click("Choose a night")
  expect spoken_stars(tab) == ["3 of 3 stars", "1 of 3 stars", "2 of 3 stars"]
}
