import test_tabs { css, open_tab, wait }
import ../helpers {
  click_cow, copied_game, copied_link, link_a, link_own, open_link, play_by_keys, score,
}

with test_tabs

test "a pasture's link gives its own herd as it starts" {
  tab = open_tab("/")
  play_by_keys(tab, [(:middle, 2)])
  expect copied_link(tab) == link_own
  expect tab.has_text(css(".toast"), "Link copied.") and tab.count(css("dialog")) == 0
}

test "a linked herd's link is spelled in the one way, even once some cows are home" {
  tab = open_link("/?from=chat&bells=2.04&pasture=1&herd=G7.g11.r2.r5.r1#top")
  play_by_keys(tab, [(:great, 1), (:great, 2)])
  expect copied_link(tab) == link_a
}

test "a game's link has its transfers, but none that were undone or erased" {
  set_time_limit(120s)
  tab = open_link(link_a)
  expect tab.is_disabled("Copy my game")
  play_by_keys(tab, [(:great, 1), (:great, 2)])
  expect copied_game(tab) == "{link_a}&moves=g1.g2" and tab.has_text(css(".toast"), "Link copied.")
  expect copied_link(tab) == link_a
  tab.click("Undo")
  expect copied_game(tab) == "{link_a}&moves=g1"
  tab.click("Restart")
  expect tab.is_disabled("Copy my game")
  play_by_keys(tab, [(:middle, 1)])
  expect copied_game(tab) == "{link_a}&moves=m1"
}

test "a game on a pasture's own herd can be sent" {
  set_time_limit(120s)
  tab = open_tab("/")
  play_by_keys(tab, [(:middle, 2), (:middle, 3)])
  expect copied_game(tab) == "{link_own}&moves=m2.m3"
}

test "a game that came by a link is sent on in the one spelling" {
  tab = open_link("/?moves=M01.G4&bells=2.4&pasture=1&herd=g7.g11.r2.r5.r1")
  expect copied_game(tab) == "{link_a}&moves=m1.g4"
}

test "a finished game can't be sent, even while the last cows are walking home" {
  set_time_limit(120s)
  tab = open_link("{link_a}&moves=g1.g2")
  play_by_keys(tab, [(:great, 3)])
  expect tab.is_enabled("Copy my game")
  for number in [3, 1] { click_cow(tab, number) }
  expect tab.count(css(".homecoming")) == 0 and tab.is_disabled("Copy my game")
  wait(3s)
  expect score(tab) == ["4", "4", "5 of 5"] and tab.is_disabled("Copy my game")
}

data RefusingCopier {}

RefusingCopier is Copier {
  fn write(self, _text: Str) -> Copier.write { :refused }
}

test "a link that the browser won't copy is shown" with Copier = RefusingCopier {} {
  tab = open_link(link_a)
  tab.press_in("Copy link", "enter")
  wait(100ms)
  expect tab.value(css("textarea")).ends_with(link_a) and tab.is_focused(css("textarea"))
  expect tab.count(css(".toast")) == 0
  tab.press("escape")
  expect tab.count(css("dialog")) == 0 and tab.is_focused("Copy link")
}

test "a game's link that the browser won't copy is shown" with Copier = RefusingCopier {} {
  tab = open_link("{link_a}&moves=g1.g2")
  tab.focus("Copy link")
  for key in ["tab", "enter"] { tab.press(key) }
  wait(100ms)
  expect tab.texts(css("dialog h2")) == ["This game's link"] and tab.count(css(".toast")) == 0
  expect tab.value(css("textarea")).ends_with("{link_a}&moves=g1.g2")
  expect tab.is_focused(css("textarea"))
  tab.press("escape")
  expect tab.count(css("dialog")) == 0 and tab.is_focused("Copy my game")
}
