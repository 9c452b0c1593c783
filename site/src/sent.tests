// Opening a game that was sent by a link.
import random
import test_tabs { BrowserTab, css, open_tab, wait }
import ./helpers {
  aim, copied_game, copied_link, cows_home, follow_hint, heading, link_a, link_one_bell, link_own,
  mute, open_link, open_pasture, play_by_keys, prompt, score, visit_link, your_herds,
}
import ./rules/game { Game }
import ./rules/maps { own_levels }
import ./rules/search { legal_moves }

with test_tabs

test "a link's transfers are already made, and count toward the score" {
  set_time_limit(120s)
  tab = open_link("{link_a}&moves=g1.g2")
  expect prompt(tab) == "2 transfers came with the link. Pick a cow who wears a bell."
  expect aim(tab) == "Fewest possible" and score(tab) == ["2", "4", "3 of 5"]
  expect cows_home(tab) == [1, 2, 4] and tab.address() == "/"
  expect tab.texts(css("#doing-2, #doing-4"))
    == ["is home with the great bell", "is home with the middle bell"]
  expect your_herds(tab) == [("1. The Fork", 0)]

  play_by_keys(tab, [(:great, 3)])
  expect prompt(tab) == "Pick a cow who wears a bell."
  play_by_keys(tab, [(:great, 1)])
  expect score(tab) == ["4", "4", "5 of 5"] and tab.count(css(".homecoming .earned")) == 3
  expect your_herds(tab) == [("1. The Fork, Your best: 4", 3)]
}

test "Undo takes a link's transfers back one at a time, and a reload keeps the rest" {
  tab = open_link("/?moves=M01.G4&bells=2.4&pasture=1&herd=g7.g11.r2.r5.r1")
  expect cows_home(tab) == [1, 4]
  tab.click("Undo")
  expect prompt(tab) == "Pick a cow who wears a bell."
  tab.reload()
  wait(1s)
  expect score(tab)[0] == "1"
  tab.click("Undo")
  expect score(tab) == ["0", "4", "0 of 5"] and tab.is_disabled("Undo")
  expect tab.texts(css("#doing-2, #doing-4")) == ["wears the great bell", "wears the middle bell"]
}

test "a reload, a new tab and the herd's plain link all keep a link's transfers" {
  tab = open_link("{link_a}&moves=g1")
  expect prompt(tab) == "1 transfer came with the link. Pick a cow who wears a bell."
  tab.reload()
  for showing in [tab, open_tab("/"), open_link(link_a)] {
    expect score(showing)[0] == "1" and copied_link(showing) == link_a
    expect prompt(showing) == "Pick a cow who wears a bell."
  }
}

test "a game on a pasture's own herd isn't acted out, and counts for that pasture" {
  tab = open_tab("{link_own}&moves=m2.m3")
  expect cows_home(tab) == [4, 5] and tab.count(css(".ringing")) == 0
  expect heading(tab) == ["Pasture 1 of 12", "The Fork"] and score(tab) == ["2", "3", "2 of 5"]
  expect your_herds(tab) == []
  play_by_keys(tab, [(:great, 1)])
  tab.click("Pastures")
  expect tab.texts(css(".total")) == ["3 of 36 edelweiss"]
}

test "a jammed game opens, and can be undone to its start" {
  set_time_limit(120s)
  herd = "l9.g1.r16.r15.l12.l4.r6.g20.l2.g10.g3.r7"
  tab = open_link("/?pasture=12&herd={herd}&bells=8.9.12&moves=l4.l10.g6.l5")
  expect heading(tab) == ["Pasture 12 of 12", "The Great Descent"]
  expect aim(tab) == "Fewest possible" and score(tab) == ["4", "6", "3 of 12"]
  expect cows_home(tab) == [6, 8, 9]
  tab.click("Hint")
  expect prompt(tab) == "No way home was found from here. Try undoing a move."
  for left in reverse 0..4 {
    tab.click("Undo")
    expect score(tab)[0] == "{left}"
  }

  expect cows_home(tab) == [] and tab.is_disabled("Undo")
}

test "a game's link puts its herd first in the list, even one that's there already" {
  set_time_limit(120s)
  tab = open_link("{link_a}&moves=g1")
  visit_link(tab, "{link_one_bell}&moves=g5")
  expect your_herds(tab).map(tile => tile.0) == ["7. One Bell for All", "1. The Fork"]
  tab.visit("{link_a}&moves=g1")
  expect your_herds(tab).map(tile => tile.0) == ["1. The Fork", "7. One Bell for All"]
}

test "a move cancels a game's link that's being opened, and none of it is kept" {
  tab = open_tab("{link_a}&moves=g1.g2")
  expect prompt(tab) == "Opening the link…"
  play_by_keys(tab, [(:middle, 2)])
  expect score(tab) == ["1", "3", "0 of 5"] and your_herds(tab) == []
  expect score(open_link(link_a)) == ["0", "4", "0 of 5"]
}

// Where each cow and bell is drawn, and what the panel says.
fn position(tab: BrowserTab) -> List<Text?> {
  cows = List<Text>.filled_by(12, cow => "#cow-{cow + 1}")
  (cows + ["#worn-great", "#worn-middle", "#worn-little"])
      .filter(piece => tab.count(css(piece)) == 1)
      .map(piece => tab.attribute(css(piece), "style"))
    + (tab.texts(css(".doing, .score div")) + heading(tab)).map(text => some(text))
}

test "on any pasture, a friend has every cow and bell just where the sender had them" {
  set_time_limit(5m)
  pasture = each(1..=12)
  var rng = random.new(pasture), game = Game(own_levels[pasture - 1])
  tab = open_tab("/")
  mute(tab)
  open_pasture(tab, pasture)
  for _ in 1..game.level.par() {
    moves = legal_moves(game.herd)
    move = moves[rng.below(moves.size)]
    game.play(move)
    play_by_keys(tab, [(move.bell, move.cow + 1)])
  }

  expect position(open_link(copied_game(tab), browser: "friend")) == position(tab)
}

test "a game on a dealt herd reaches a friend too" {
  set_time_limit(120s)
  tab = open_tab("/")
  open_pasture(tab, 12)
  tab.click("Fresh herd")
  wait(1s)
  for _ in 0..3 { follow_hint(tab) }
  expect heading(tab).size == 3 and score(tab)[0] == "3"
  expect position(open_link(copied_game(tab), browser: "friend")) == position(tab)
}

test "a link in capitals opens the same game, and the same herd" {
  set_time_limit(120s)
  tab = open_link(each("{link_a}&moves=g1.g2".upper_ascii(), "{link_a}&Moves=g1.g2"))
  expect aim(tab) == "Fewest possible" and score(tab) == ["2", "4", "3 of 5"]
  expect cows_home(tab) == [1, 2, 4] and tab.address() == "/"
  expect copied_game(tab) == "{link_a}&moves=g1.g2"

  open_pasture(tab, 2)
  visit_link(tab, link_a.replace("herd", "Herd"))
  expect copied_game(tab) == "{link_a}&moves=g1.g2" and your_herds(tab).size == 1
}
