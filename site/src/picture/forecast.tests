import random
import test_tabs { BrowserTab, css, open_blank_tab, open_tab, wait }
import ../helpers { click_cow, prompt, row, score }

with test_tabs

test "pointing at a cow shows the move without making it" {
  tab = open_tab("/")
  click_cow(tab, 1)
  tab.hover(css("#cow-2"))

  // Alma takes the last trail too, so there the line is half a lane to the right.
  expect tab.attribute(css(".belled.bell-middle .line"), "points")
    == "360,260 384,265 408,265 464,265 488,265 544,265 568,265 608,288 620,309 640,352"
  expect tab.count(css(".earshot circle[cx='360']")) == 4
  expect score(tab) == ["0", "3", "0 of 5"]

  tab.hover(css("h1"))
  expect tab.count(css(".belled")) == 0
  expect tab.texts(css("#doing-1")) == ["wears the middle bell"]
}

test "cows end up where the forecast said" {
  tab = open_tab("/")
  click_cow(tab, 1)
  tab.focus("Berta, number 2, of Rowan")
  expect tab.attribute(css("#arrival-5"), "transform") == "translate(600,542)"
  expect tab.attribute(css("#arrival-3"), "transform") == "translate(520,542)"
  expect tab.texts(css("#arrival-5 .farm-gentian, #arrival-3 .farm-rowan")) == ["3", "5"]
  tab.press("enter")
  wait(3s)
  expect tab.attribute(css("#cow-5"), "style") == "translate: 600px 542px;"
  expect tab.attribute(css("#cow-3"), "style") == "translate: 520px 542px;"
  expect tab.count(css(".arrival")) == 0
}

test "a finger taps once to see a move, and again to make it" {
  tab = open_blank_tab()
  tab.add_touch_screen()
  tab.visit("/")
  for number in [1, 3, 2] { tab.tap(css("#cow-{number}")) }
  expect prompt(tab) == "The tags show where each cow would stop. Pick Berta (2) again to set off."
  tab.tap("Cilli, number 3, of Rowan")
  expect score(tab)[0] == "0"
  tab.tap("Cilli, number 3, of Rowan")
  expect score(tab)[0] == "1"
}

test "after a finger's tap, the mouse previews the move that a click would make" {
  tab = open_blank_tab()
  tab.add_touch_screen()
  tab.visit("/")
  for number in [1, 3] { tab.tap(css("#cow-{number}")) }
  tab.hover(css(each("#cow-2", ".roster li:nth-child(2) button")))
  expect prompt(tab) == "If Berta (2) takes the middle bell, each cow stops at her tag."
}

test "Enter doesn't make one cow's move while the mouse is showing another's" {
  tab = open_tab("/")
  click_cow(tab, 1)
  tab.focus("Berta, number 2, of Rowan")
  tab.hover(css("#cow-3"))
  expect tab.texts(css("#doing-3")) == ["wears the middle bell"]
  tab.press("enter")
  expect score(tab)[0] == "0" and tab.texts(css("#doing-2")) == ["wears the middle bell"]
  tab.press("enter")
  expect prompt(tab) == "Berta (2) takes the middle bell, and the herd walks on."
}

type Gesture = hover | look_away | focus | hint | click | enter | tap

test "whatever mix of mouse, keys and finger picks a cow, her move is shown before it's made" {
  set_time_limit(5m)
  var rng = random.new(each(1, 2, 3))
  tab = open_blank_tab()
  tab.add_touch_screen()
  tab.visit("/")
  click_cow(tab, 1)

  for _ in 0..60 {
    number = 2 + rng.below(3)
    target = if rng.below(2) == 0 { css("#cow-{number}") } else { row(number) }
    match Gesture.all[rng.below(Gesture.all.size)] {
      :hover => {
        tab.hover(css("h1"))
        tab.hover(target)
        expect previewed(tab) == number
      }
      :look_away => tab.hover(css("h1"))
      :focus => {
        tab.press_in(row(number - 1), "tab")
        expect previewed(tab) == number
      }
      :hint => {
        tab.press("h")
        expect previewed(tab) == 2
      }
      :click => {
        tab.hover(target)
        expect_pick(tab, number, () => tab.click(target))
      }
      :enter => for focused in 2..=4 {
        if tab.is_focused(row(focused)) { expect_pick(tab, focused, () => tab.press("enter")) }
      }
      :tap => expect_pick(tab, number, () => tab.tap(target))
    }
  }
}

// The number of the cow whom the preview shows with the middle bell.
fn previewed(tab: BrowserTab) -> Int? {
  if tab.count(css(".arrival")) == 0 { return none }
  1 + (try tab.texts(css(".doing")).find("wears the middle bell"))
}

// Picking a cow makes her move if it's on show, and otherwise shows it. A move is then taken back.
fn expect_pick(tab: BrowserTab, number: Int, pick: fn()) {
  was_shown = previewed(tab) == number
  pick()
  expect score(tab)[0] == if was_shown { "1" } else { "0" }
  expect tab.texts(css("#doing-{number}")) == ["wears the middle bell"]
  if was_shown {
    tab.press("z")
    click_cow(tab, 1)
  }
}
