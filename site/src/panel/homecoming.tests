import test_tabs { css, open_tab, wait }
import ../helpers { click_cow, open_pasture, play_by_mouse, score, win_first_pasture }

with test_tabs

test "a game in par earns three edelweiss, and leads on to the next pasture" {
  tab = open_tab("/")
  win_first_pasture(tab)
  expect tab.is_visible("Everyone is home in 3 transfers. It can't be done in fewer.")
  expect tab.count(css(".homecoming .earned")) == 3
  tab.click("Next pasture")
  expect tab.is_visible("Great and Little") and score(tab) == ["0", "4", "0 of 6"]
}

test "a longer game earns fewer, once the last cow has been seen home" {
  set_time_limit(120s)
  tab = open_tab("/")
  play_by_mouse(tab, [(1, 2), (2, 3), (5, 4), (4, 2)])
  for number in [3, 1] { click_cow(tab, number) }
  expect not tab.is_visible("Play again")
  wait(3s)
  expect tab.is_visible("Everyone is home in 5 transfers. It can be done in 3.")
  expect tab.count(css(".homecoming .earned")) == 2
  tab.click("Play again")
  expect score(tab) == ["0", "3", "0 of 5"]
}

test "the last pasture leads back to the list" {
  set_time_limit(120s)
  tab = open_tab("/")
  open_pasture(tab, 12)
  play_by_mouse(tab, [(12, 1), (9, 6), (8, 9), (9, 12), (6, 10), (12, 11)])
  tab.click("See all pastures")
  expect tab.texts(css("#pasture-12 small")) == ["Your best: 6"]
}
