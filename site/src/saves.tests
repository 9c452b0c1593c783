// Saves that were written by an earlier page, or have been damaged.
import test_tabs { css, open_tab }
import ./helpers {
  best_of, copied_game, copied_link, link_a, open_link, open_pasture, play_by_keys, prompt, score,
  visit_link, your_herds,
}

with test_tabs

test "a save from before Restart could be undone opens with its games and scores" {
  tab = open_tab("/")
  tab.store(
    :local,
    "who-wears-the-bell",
    `{"last_played":"fork","best":{"fork":4,"descent":6},"moves":{`
      + `"fork":[{"bell":"middle","cow":1},{"bell":"middle","cow":2}],`
      + `"descent":[{"bell":"little","cow":0}]}}`,
  )
  tab.reload()
  expect score(tab) == ["2", "3", "2 of 5"]
  open_pasture(tab, 12)
  expect score(tab)[0] == "1"
  tab.click("Pastures")
  expect tab.texts(css(".result small")) == ["Your best: 4", "Your best: 6"]
}

test "a save from before there were links keeps all that it has while a linked herd is played" {
  tab = open_tab("/")
  saved = `{"last_played":"fork","moves":{"fork":[{"bell":"middle","cow":1}],"descent":[]},`
    + `"best":{"fork":4},"erased":{"fork":[],"descent":[{"bell":"little","cow":0}]}}`
  tab.store(:local, "who-wears-the-bell", saved)
  visit_link(tab, link_a)
  play_by_keys(tab, [(:great, 1), (:great, 2)])

  open_pasture(tab, 1)
  expect score(tab) == ["1", "3", "0 of 5"]
  open_pasture(tab, 12)
  tab.click("Undo")
  expect score(tab)[0] == "1"
  tab.click("Pastures")
  expect tab.texts(css(".result small")) == ["Your best: 4"]
}

// What the page wrote in January 2027, with something in every slot and field. Leave it as it is.
const puzzle_a = `{"query":"pasture=1&herd=g7.g11.r2.r5.r1&bells=2.4","target":{"route":[`
  + `{"bell":"great","cow":0},{"bell":"great","cow":1},{"bell":"great","cow":4},`
  + `{"bell":"great","cow":0}],"is_fewest":true}}`

const full_save: List<(Text, Text)> = [
  (
    "who-wears-the-bell",
    `{"last_played":"pasture=1&herd=g7.g11.r2.r5.r1&bells=2.4",`
      + `"moves":{"fork":[],"one-bell":[{"bell":"great","cow":3}],`
      + `"pasture=1&herd=g7.g11.r2.r5.r1&bells=2.4":`
      + `[{"bell":"great","cow":0},{"bell":"great","cow":1}]},`
      + `"best":{"fork":3},`
      + `"erased":{"fork":[{"bell":"middle","cow":1},{"bell":"middle","cow":2},`
      + `{"bell":"great","cow":0}],"one-bell":[],"pasture=1&herd=g7.g11.r2.r5.r1&bells=2.4":[]},`
      + `"set_aside":{"pasture=1&herd=g7.g11.r2.r5.r1&bells=2.4":[[{"bell":"middle","cow":0}]]}}`,
  ),
  ("who-wears-the-bell.herds", `{"played":[` + puzzle_a + `],"latest":` + puzzle_a + `}`),
  (
    "who-wears-the-bell.promises",
    `{"ways":{"one-bell":[{"bell":"great","cow":3},{"bell":"great","cow":0},`
      + `{"bell":"great","cow":3},{"bell":"great","cow":2},{"bell":"great","cow":1},`
      + `{"bell":"great","cow":2},{"bell":"great","cow":4},{"bell":"great","cow":2}]}}`,
  ),
  ("who-wears-the-bell.sound", "false"),
]

test "a full save opens with its games, scores, herds, offer, promise and sound" {
  set_time_limit(120s)
  earlier = open_tab("/")
  for (key, text) in full_save { earlier.store(:local, key, text) }
  earlier.close()

  tab = open_tab("/")
  expect copied_game(tab) == "{link_a}&moves=g1.g2" and tab.is_visible("Turn sound on")
  expect tab.texts(css(".offer p")) == ["Your game of 1 transfer is set aside."]
  expect your_herds(tab) == [("1. The Fork", 0)]

  open_pasture(tab, 7)
  expect score(tab)[0] == "1"
  tab.click("Hint")
  expect prompt(tab) == "Pick Alma (1) for the great bell. All can be home in 7 more transfers."

  open_pasture(tab, 1)
  expect score(tab)[0] == "0" and best_of(tab, 1) == 3
  tab.click("Undo")
  expect score(tab) == ["3", "3", "5 of 5"]
}

test "a tab that saved its own herd in January 2027 returns to it, though it's saved nowhere else" {
  tab = open_tab("/")
  tab.store(:tab, "who-wears-the-bell.guest", puzzle_a, is_heard: false)
  id = `"pasture=1&herd=g7.g11.r2.r5.r1&bells=2.4"`
  tab.store(:tab, "who-wears-the-bell.pasture", id, is_heard: false)
  tab.reload()
  expect copied_link(tab) == link_a and score(tab) == ["0", "4", "0 of 5"]
}

test "a save that makes no sense gives a fresh game" {
  tab = open_tab("/")
  damaged = each(
    "not JSON",
    `{"last_played":"nowhere"}`,
    `{"last_played":"fork","moves":{"fork":[{"bell":"little","cow":77}]}}`,
  )
  tab.store(:local, "who-wears-the-bell", damaged)
  tab.reload()
  expect score(tab) == ["0", "3", "0 of 5"]
}

test "a saved herd that's been damaged is passed over, and its link still opens its game" {
  tab = open_link(link_a)
  play_by_keys(tab, [(:great, 1)])
  key = "who-wears-the-bell.herds"
  tab.store(:local, key, (tab.stored(:local, key) else "").replace("great", "little"))
  expect score(open_tab("/")) == ["0", "3", "0 of 5"]
  expect score(open_link(link_a)) == ["1", "4", "0 of 5"]
}
