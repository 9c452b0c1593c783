import test_tabs { css, open_tab, wait }
import ../helpers { click_cow, open_pasture, prompt, score, transfer, win_first_pasture }

with test_tabs

test "each pasture keeps its own game" {
  tab = open_tab("/")
  transfer(tab, 1, 2)
  open_pasture(tab, 12)
  tab.reload()
  expect tab.is_visible("The Great Descent") and score(tab) == ["0", "6", "0 of 12"]
  open_pasture(tab, 1)
  expect score(tab) == ["1", "3", "0 of 5"]
}

test "a held bell or a walk doesn't carry over to another pasture" {
  tab = open_tab("/")
  open_pasture(tab, 12)
  click_cow(tab, 12)
  if each(false, true) { click_cow(tab, 11) }
  open_pasture(tab, 1)
  wait(500ms)
  expect prompt(tab) == "Pick a cow who wears a bell." and score(tab) == ["0", "3", "0 of 5"]
}

test "a best score is listed, and outlasts another tab's moves" {
  (tab, other) = (open_tab("/"), open_tab("/"))
  win_first_pasture(tab)
  transfer(other, 1, 4)
  other.click("Pastures")
  expect other.texts(css(".total")) == ["3 of 36 edelweiss"]
  expect other.texts(css(".result small")) == ["Your best: 3"]
  expect other.count(css("#pasture-1 .earned")) == 3 and other.count(css("#pasture-2 .earned")) == 0
}

test "a finished pasture opens at its start" {
  tab = open_tab("/")
  win_first_pasture(tab)
  open_pasture(tab, 1)
  expect score(tab) == ["0", "3", "0 of 5"]
}

test "Undo in a tab that was left open takes back one move, and not the other tab's whole game" {
  (tab, other) = (open_tab("/"), open_tab("/"))
  for (from, to) in [(1, 2), (2, 3)] { transfer(tab, from, to) }
  other.press("z")
  tab.reload()
  expect score(tab) == ["1", "3", "0 of 5"]
}
