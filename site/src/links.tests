// Opening a herd by its link.
import test_tabs { BrowserTab, css, open_tab, wait }
import ./helpers {
  aim, copied_link, cows_home, follow_hints_home, heading, link_a, link_one_bell, link_own,
  open_link, open_pasture, play_by_keys, prompt, score, your_herds,
}

with test_tabs

const hard_link = "/?pasture=12&herd=l12.g1.r16.r15.l9.l4.r6.g20.l2.g10.g3.r7&bells=8.9.12"

fn card(tab: BrowserTab) -> List<Text> { tab.texts(css(".homecoming h2, .homecoming p")) }

test "a link opens its herd, which is played like any other" {
  set_time_limit(120s)
  tab = open_tab(link_a)
  expect prompt(tab) == "Opening the link…" and heading(tab) == ["Pasture 1 of 12", "The Fork"]
  wait(1s)
  expect heading(tab) == ["Pasture 1 of 12", "The Fork", "Not the pasture's own herd"]
  expect tab.texts(css(".cow.farm-gentian .number")).sorted() == ["1", "2"]
  expect tab.texts(css("#doing-2, #doing-4")) == ["wears the great bell", "wears the middle bell"]
  expect aim(tab) == "Fewest possible" and score(tab) == ["0", "4", "0 of 5"]
  expect your_herds(tab) == []

  play_by_keys(tab, [(:great, 1), (:great, 2)])
  expect cows_home(tab) == [1, 2, 4]
  play_by_keys(tab, [(:great, 3), (:great, 1)])
  expect card(tab)
    == ["A perfect descent", "Everyone is home in 4 transfers. It can't be done in fewer."]
  expect tab.count(css(".homecoming .earned")) == 3

  expect your_herds(tab) == [("1. The Fork, Your best: 4", 3)]
  tab.click("Pastures")
  expect tab.count(css("#pasture-1 small")) == 0
  expect tab.texts(css(".total")) == ["0 of 36 edelweiss"]
}

test "one bell brings a linked herd home in seven, by hand or by hints" {
  set_time_limit(120s)
  tab = open_link(link_one_bell)
  expect aim(tab) == "Fewest possible"
  if each(false, true) {
    follow_hints_home(tab)
  } else {
    play_by_keys(tab, [5, 3, 1, 4, 2, 5, 2].map(number => (:great, number)))
  }

  expect score(tab) == ["7", "7", "5 of 5"]
}

test "a herd that's too hard to settle has a best known, which hints match and a player can beat" {
  set_time_limit(5m)
  tab = open_link(hard_link)
  expect aim(tab) == "Best known" and score(tab) == ["0", "7", "0 of 12"]
  follow_hints_home(tab)
  expect card(tab)
    == ["Home before the snow", "Everyone is home in 7 transfers. That matches the best known."]
  expect tab.count(css(".homecoming .earned")) == 3

  tab.click("Play again")
  play_by_keys(tab, [
    (:little, 5), (:middle, 6), (:great, 9), (:great, 12), (:middle, 10), (:great, 11),
  ])
  expect card(tab)[1] == "Everyone is home in 6 transfers. You beat the best known, which is 7."
  expect tab.count(css(".homecoming .earned")) == 3
  tab.reload()
  expect aim(tab) == "Best known" and score(tab) == ["6", "7", "12 of 12"]
  expect your_herds(tab) == [("12. The Great Descent, Your best: 6", 3)]
}

test "a link that spells out a pasture's own herd shares that pasture's game" {
  tab = open_tab("/")
  play_by_keys(tab, [(:middle, 2)])
  other = open_link(link_own)
  expect heading(other) == ["Pasture 1 of 12", "The Fork"] and score(other) == ["1", "3", "0 of 5"]
  play_by_keys(other, [(:middle, 3)])
  expect score(tab) == ["2", "3", "2 of 5"] and score(other) == score(tab)
  expect your_herds(other) == []
}

test "other parameters don't make a link, or spoil one" {
  expect open_link("/?from=chat").count(css(".toast")) == 0
  expect score(open_link("{link_a}&from=chat#top")) == ["0", "4", "0 of 5"]
}

test "a reload stays on a linked herd, and doesn't go back to it once it's been left" {
  set_time_limit(120s)
  tab = open_link(link_a)
  open_pasture(open_tab("/"), 3)
  tab.reload()
  expect heading(tab).size == 3 and score(tab) == ["0", "4", "0 of 5"]

  play_by_keys(tab, [(:great, 1)])
  expect score(open_tab("/")) == ["1", "4", "0 of 5"]
  open_pasture(tab, 2)
  tab.reload()
  wait(1s)
  expect heading(tab) == ["Pasture 2 of 12", "Great and Little"]
  expect score(open_link(link_a)) == ["1", "4", "0 of 5"]
}

test "a move or a visit elsewhere cancels a link that's being opened" {
  tab = open_tab(link_a)
  expect prompt(tab) == "Opening the link…"
  is_moving = each(false, true)
  if is_moving { play_by_keys(tab, [(:middle, 2)]) } else { open_pasture(tab, 2) }
  for _ in 0..2 {
    wait(1s)
    expect heading(tab).size == 2 and prompt(tab) == "Pick a cow who wears a bell."
    expect score(tab) == if is_moving { ["1", "3", "0 of 5"] } else { ["0", "4", "0 of 6"] }
    tab.reload()
  }
}

test "Undo or Restart cancels a link that's being opened, unless there's nothing to restart" {
  tab = open_tab("/")
  play_by_keys(tab, [(:middle, 2)])
  for (key, link) in [(each("r", "z"), link_own), ("r", link_a)] {
    tab.visit(link_a)
    expect prompt(tab) == "Opening the link…"
    tab.press(key)
    wait(1s)
    expect copied_link(tab) == link and score(tab)[0] == "0" and tab.address() == "/"
  }
}
