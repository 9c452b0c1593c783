// Saves that were written by an earlier page, or have been damaged.
import test_tabs { css, open_tab }
import ./helpers { link_a, open_link, open_pasture, play_by_keys, score, visit_link }

with test_tabs

test "a save from before Restart could be undone opens with its games and scores" {
  tab = open_tab("/")
  tab.store(
    :local,
    "who-wears-the-bell",
    `{"last_played":"fork","best":{"fork":4,"descent":6},"moves":{`
      + `"fork":[{"bell":"middle","cow":1},{"bell":"middle","cow":2}],`
      + `"descent":[{"bell":"little","cow":0}]}}`,
  )
  tab.reload()
  expect score(tab) == ["2", "3", "2 of 5"]
  open_pasture(tab, 12)
  expect score(tab)[0] == "1"
  tab.click("Pastures")
  expect tab.texts(css(".result small")) == ["Your best: 4", "Your best: 6"]
}

test "a save from before there were links keeps all that it has while a linked herd is played" {
  tab = open_tab("/")
  saved = `{"last_played":"fork","moves":{"fork":[{"bell":"middle","cow":1}],"descent":[]},`
    + `"best":{"fork":4},"erased":{"fork":[],"descent":[{"bell":"little","cow":0}]}}`
  tab.store(:local, "who-wears-the-bell", saved)
  visit_link(tab, link_a)
  play_by_keys(tab, [(:great, 1), (:great, 2)])

  open_pasture(tab, 1)
  expect score(tab) == ["1", "3", "0 of 5"]
  open_pasture(tab, 12)
  tab.click("Undo")
  expect score(tab)[0] == "1"
  tab.click("Pastures")
  expect tab.texts(css(".result small")) == ["Your best: 4"]
}

test "a save that makes no sense gives a fresh game" {
  tab = open_tab("/")
  damaged = each(
    "not JSON",
    `{"last_played":"nowhere"}`,
    `{"last_played":"fork","moves":{"fork":[{"bell":"little","cow":77}]}}`,
  )
  tab.store(:local, "who-wears-the-bell", damaged)
  tab.reload()
  expect score(tab) == ["0", "3", "0 of 5"]
}

test "a saved herd that's been damaged is passed over, and its link still opens its game" {
  tab = open_link(link_a)
  play_by_keys(tab, [(:great, 1)])
  key = "who-wears-the-bell.herds"
  tab.store(:local, key, (tab.stored(:local, key) else "").replace("great", "little"))
  expect score(open_tab("/")) == ["0", "3", "0 of 5"]
  expect score(open_link(link_a)) == ["1", "4", "0 of 5"]
}
