import test_tabs { open_tab, wait }
import ../helpers { click_cow, open_pasture, play_by_mouse, prompt, score, win_first_pasture }

with test_tabs

test "each pasture keeps its own game" {
  tab = open_tab("/")
  play_by_mouse(tab, [(1, 2)])
  open_pasture(tab, 12)
  tab.reload()
  expect tab.is_visible("The Great Descent") and score(tab) == ["0", "6", "0 of 12"]
  open_pasture(tab, 1)
  expect score(tab) == ["1", "3", "0 of 5"]
}

test "a held bell or a walk doesn't carry over to another pasture" {
  tab = open_tab("/")
  open_pasture(tab, 12)
  click_cow(tab, 12)
  if each(false, true) { click_cow(tab, 11) }
  open_pasture(tab, 1)
  wait(500ms)
  expect prompt(tab) == "Pick a cow who wears a bell." and score(tab) == ["0", "3", "0 of 5"]
}

test "a finished pasture opens at its start" {
  tab = open_tab("/")
  win_first_pasture(tab)
  open_pasture(tab, 1)
  expect score(tab) == ["0", "3", "0 of 5"]
}
