import test_tabs { css, open_blank_tab, open_tab, wait }
import ../helpers { click_cow, prompt, score }

with test_tabs

test "pointing at a cow shows the move without making it" {
  tab = open_tab("/")
  click_cow(tab, 1)
  tab.hover(css("#cow-2"))
  expect tab.attribute(css(".route.bell-middle"), "points")
    == "360,265 440,265 520,265 600,265 640,335"
  expect tab.count(css(".earshot circle[cx='360']")) == 4
  expect score(tab) == ["0", "3", "0 of 5"]

  tab.hover(css("h1"))
  expect tab.count(css(".route")) == 0
  expect tab.texts(css("#doing-1")) == ["wears the middle bell"]
}

test "cows end up where the forecast said" {
  tab = open_tab("/")
  click_cow(tab, 1)
  tab.focus("Berta, number 2, of Rowan")
  expect tab.attribute(css("#arrival-5"), "transform") == "translate(600,542)"
  expect tab.attribute(css("#arrival-3"), "transform") == "translate(520,542)"
  expect tab.texts(css("#arrival-5 .farm-gentian, #arrival-3 .farm-rowan")) == ["3", "5"]
  tab.press("enter")
  wait(3s)
  expect tab.attribute(css("#cow-5"), "style") == "translate: 600px 542px;"
  expect tab.attribute(css("#cow-3"), "style") == "translate: 520px 542px;"
  expect tab.count(css(".arrival")) == 0
}

test "a finger taps once to see a move, and again to make it" {
  tab = open_blank_tab()
  tab.add_touch_screen()
  tab.visit("/")
  for number in [1, 3, 2] { tab.tap(css("#cow-{number}")) }
  expect prompt(tab) == "The tags show where each cow would stop. Tap Berta (2) again to set off."
  tab.tap("Cilli, number 3, of Rowan")
  expect score(tab)[0] == "0"
  tab.tap("Cilli, number 3, of Rowan")
  expect score(tab)[0] == "1"
}

test "after a finger's tap, the mouse previews the move that a click would make" {
  tab = open_blank_tab()
  tab.add_touch_screen()
  tab.visit("/")
  for number in [1, 3] { tab.tap(css("#cow-{number}")) }
  tab.hover(css(each("#cow-2", ".roster li:nth-child(2) button")))
  expect prompt(tab) == "If Berta (2) takes the middle bell, each cow stops at her tag."
}

test "Enter doesn't make one cow's move while the mouse is showing another's" {
  tab = open_tab("/")
  click_cow(tab, 1)
  tab.focus("Berta, number 2, of Rowan")
  tab.hover(css("#cow-3"))
  expect tab.texts(css("#doing-3")) == ["wears the middle bell"]
  tab.press("enter")
  expect score(tab)[0] == "0" and tab.texts(css("#doing-2")) == ["wears the middle bell"]
  tab.press("enter")
  expect prompt(tab) == "Berta (2) takes the middle bell, and the herd walks on."
}
