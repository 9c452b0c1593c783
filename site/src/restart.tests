// Restart, and the Undo that takes it back.
import test_tabs { css, open_tab }
import ./helpers { cows_home, open_pasture, score, transfer, win_first_pasture }

with test_tabs

test "Undo gives back a game that R erased, even after a visit elsewhere and a reload" {
  set_time_limit(120s)
  tab = open_tab("/")
  open_pasture(tab, 12)
  for (from, to) in [(12, 1), (9, 6), (8, 9)] { transfer(tab, from, to) }
  expect score(tab) == ["3", "6", "4 of 12"]
  for _ in 0..2 { tab.press("r") }
  expect score(tab) == ["0", "6", "0 of 12"] and tab.is_enabled("Undo")

  for number in [1, 12] { open_pasture(tab, number) }
  tab.reload()
  tab.click("Undo")
  expect score(tab)[0] == "3" and cows_home(tab) == [1, 5, 8, 9]
  tab.click("Undo")
  expect score(tab)[0] == "2" and cows_home(tab) == [1, 8]
}

test "a transfer ends the erased game, and Play again can be undone as Restart can" {
  set_time_limit(120s)
  tab = open_tab("/")
  for (from, to) in [(1, 2), (2, 3)] { transfer(tab, from, to) }
  tab.click("Restart")
  transfer(tab, 5, 4)
  tab.click("Undo")
  expect score(tab)[0] == "0" and tab.is_disabled("Undo")

  win_first_pasture(tab)
  tab.click("Play again")
  tab.click("Undo")
  expect score(tab) == ["3", "3", "5 of 5"]
  tab.click("Pastures")
  expect tab.texts(css("#pasture-1 small")) == ["Your best: 3"]
}
