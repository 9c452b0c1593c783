import test_tabs { css, open_tab, wait }
import ../helpers {
  best_of, click_cow, heading, link_a, open_pasture, play_by_keys, play_by_mouse, score, total_of,
  visit_link, win_first_pasture,
}

with test_tabs

test "a game in par earns three edelweiss, and leads on to the next pasture" {
  tab = open_tab("/")
  win_first_pasture(tab)
  expect tab.is_visible("Everyone is home in 3 transfers. It can't be done in fewer.")
  expect tab.count(css(".homecoming .earned")) == 3
  tab.click("Next pasture")
  expect tab.is_visible("Great and Little") and score(tab) == ["0", "4", "0 of 6"]
}

test "a longer game earns fewer, once the last cow has been seen home" {
  set_time_limit(120s)
  tab = open_tab("/")
  play_by_mouse(tab, [(1, 2), (2, 3), (5, 4), (4, 2)])
  for number in [3, 1] { click_cow(tab, number) }
  expect not tab.is_visible("Play again")
  wait(3s)
  expect tab.is_visible("Everyone is home in 5 transfers. It can be done in 3.")
  expect tab.count(css(".homecoming .earned")) == 2
  tab.click("Play again")
  expect score(tab) == ["0", "3", "0 of 5"]
}

test "the last pasture leads back to the list" {
  set_time_limit(120s)
  tab = open_tab("/")
  open_pasture(tab, 12)
  play_by_mouse(tab, [(12, 1), (9, 6), (8, 9), (9, 12), (6, 10), (12, 11)])
  tab.click("See all pastures")
  expect tab.texts(css("#pasture-12 small")) == ["Your best: 6"]
}

test "from a linked herd, the next pasture opens with its own herd, and restarts a finished game" {
  set_time_limit(120s)
  tab = open_tab("/")
  open_pasture(tab, 2)
  play_by_keys(tab, [(:little, 4), (:great, 5), (:great, 6), (:little, 1)])
  visit_link(tab, "{link_a}&moves=g1.g2.g3")
  play_by_keys(tab, [(:great, 1)])
  tab.click("Next pasture")
  expect heading(tab) == ["Pasture 2 of 12", "Great and Little"] and score(tab)[0] == "0"
  tab.click("Undo")
  expect score(tab) == ["4", "4", "6 of 6"] and total_of(tab) == "3 of 36 edelweiss"
}

test "the card rates the game just played, and the tile keeps the best" {
  set_time_limit(120s)
  tab = open_tab("/")
  play_by_keys(tab, [2, 3, 2, 3, 4, 5].map(number => (:great, number)))
  expect tab.is_visible("Everyone is home in 6 transfers. It can be done in 3.")
  expect tab.count(css(".homecoming .earned")) == 1 and best_of(tab, 1) == 6

  tab.click("Play again")
  win_first_pasture(tab)
  expect best_of(tab, 1) == 3

  tab.click("Play again")
  play_by_keys(tab, [(:middle, 2), (:middle, 3), (:great, 4), (:great, 2), (:middle, 1)])
  expect tab.count(css(".homecoming .earned")) == 2
  expect best_of(tab, 1) == 3 and total_of(tab) == "3 of 36 edelweiss"
}
