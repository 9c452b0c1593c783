// Each herd's own game and best, and the list of them.
import json
import test_tabs { css, open_tab, wait }
import ./helpers {
  copied_link, heading, link_a, link_one_bell, open_link, open_pasture, open_your_herd,
  play_by_keys, score, visit_link, your_herds,
}
import ./rules/deal { deal }
import ./rules/herdbook { Herdbook }

with test_tabs

test "a link resumes a finished game, and the list starts it again, as it does a pasture's" {
  set_time_limit(120s)
  tab = open_tab("/")
  play_by_keys(tab, [(:middle, 2)])
  visit_link(tab, link_a)
  play_by_keys(tab, [(:middle, 1), (:great, 4), (:great, 2), (:great, 4), (:middle, 3)])
  expect score(tab) == ["5", "4", "5 of 5"] and tab.count(css(".homecoming .earned")) == 2
  expect your_herds(tab) == [("1. The Fork, Your best: 5", 2)]

  visit_link(tab, link_a)
  expect score(tab) == ["5", "4", "5 of 5"]
  open_your_herd(tab, 1)
  expect score(tab) == ["0", "4", "0 of 5"]
  tab.click("Undo")
  expect score(tab) == ["5", "4", "5 of 5"]
  open_pasture(tab, 1)
  expect heading(tab).size == 2 and score(tab) == ["1", "3", "0 of 5"]
}

test "herds are listed by their latest transfer, even one that's been undone" {
  set_time_limit(120s)
  (tab, other) = (open_link(link_a), open_link(link_one_bell))
  fork: (Text, Int) = ("1. The Fork", 0)
  one_bell: (Text, Int) = ("7. One Bell for All", 0)
  play_by_keys(tab, [(:great, 1)])
  play_by_keys(other, [(:great, 5)])
  expect your_herds(tab) == [one_bell, fork]

  for key in ["r", "z", "z"] { tab.press(key) }
  open_your_herd(tab, 2)
  expect score(tab) == ["0", "4", "0 of 5"] and your_herds(tab) == [one_bell, fork]
  play_by_keys(tab, [(:great, 1)])
  expect your_herds(other) == [fork, one_bell]
}

test "a herd's tile shows its own cows, and is the only one that's marked as on show" {
  tab = open_link(link_a)
  play_by_keys(tab, [(:great, 1)])
  tab.click("Pastures")
  expect tab.count(css("[aria-current]")) == 1 and tab.count(css(".your-herds [aria-current]")) == 1
  for (farm, at) in [("rowan", "280,265"), ("gentian", "520,404"), ("gentian", "440,542")] {
    expect tab.count(css(".your-herds [transform='translate({at})'] circle.farm-{farm}")) == 1
  }

  expect tab.count(css(".your-herds circle.piece")) == 5
}

test "a long list is drawn whole, and in order" {
  set_time_limit(120s)
  var book = Herdbook {}
  for seed in 0..40 {
    book.note_transfer(deal(1 + seed % 3, [], seed) else panic("no deal"))
  }

  tab = open_tab("/")
  tab.store(:local, "who-wears-the-bell.herds", json.encode(book))
  tab.click("Pastures")
  wait(1s)
  titles = ["1. The Fork", "2. Great and Little", "3. Behind the Ridge"]
  expect tab.texts(css(".your-herds b")) == List<Text>.filled_by(40, at => titles[(39 - at) % 3])
  tab.click(css(".your-herds li:last-child button"))
  expect copied_link(tab) == "/?{book.played[39].query}"
}

test "a linked herd can be played when nothing can be saved" {
  tab = open_tab(link_a)
  tab.set_storage_full(true)
  wait(1s)
  play_by_keys(tab, [(:great, 1), (:great, 2)])
  expect score(tab) == ["2", "4", "3 of 5"]
}
