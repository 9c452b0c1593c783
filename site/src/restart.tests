// Restart, and the Undo that takes it back.
import test_tabs { css, open_tab }
import ./helpers {
  click_cow, cows_home, open_pasture, play_by_mouse, prompt, score, win_first_pasture,
}

with test_tabs

test "Undo gives back a game that R erased, even after a visit elsewhere and a reload" {
  set_time_limit(120s)
  tab = open_tab("/")
  open_pasture(tab, 12)
  play_by_mouse(tab, [(12, 1), (9, 6), (8, 9)])
  expect score(tab) == ["3", "6", "4 of 12"]
  for _ in 0..2 { tab.press("r") }
  expect score(tab) == ["0", "6", "0 of 12"] and tab.is_enabled("Undo")

  for number in [1, 12] { open_pasture(tab, number) }
  tab.reload()
  tab.click("Undo")
  expect score(tab)[0] == "3" and cows_home(tab) == [1, 5, 8, 9]
  tab.click("Undo")
  expect score(tab)[0] == "2" and cows_home(tab) == [1, 8]
}

test "a transfer ends the erased game, and Play again can be undone as Restart can" {
  set_time_limit(120s)
  tab = open_tab("/")
  play_by_mouse(tab, [(1, 2), (2, 3)])
  tab.click("Restart")
  play_by_mouse(tab, [(5, 4)])
  tab.click("Undo")
  expect score(tab)[0] == "0" and tab.is_disabled("Undo")

  win_first_pasture(tab)
  tab.click("Play again")
  tab.click("Undo")
  expect score(tab) == ["3", "3", "5 of 5"]
  tab.click("Pastures")
  expect tab.texts(css("#pasture-1 small")) == ["Your best: 3"]
}

test "Restart with no moves made leaves even the bell that's held, and the save" {
  tab = open_tab("/")
  click_cow(tab, 1)
  tab.press("r")
  expect prompt(tab) == "Who wears the middle bell next? Pick a cow without one."
  expect tab.stored(:local, "who-wears-the-bell") is none
}

test "Restart can be undone when nothing can be saved" {
  tab = open_tab("/")
  tab.set_storage_full(true)
  play_by_mouse(tab, [(1, 2), (2, 3)])
  for key in ["r", "z"] { tab.press(key) }
  expect score(tab) == ["2", "3", "2 of 5"]
}
