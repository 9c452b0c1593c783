// Links that are refused.
import test_tabs { BrowserTab, css, open_tab }
import ./helpers {
  aim, all_saved, heading, link_a, open_pasture, play_by_keys, score, visit_link, your_herds,
}

with test_tabs

// A tab with a game on pasture 2, for a bad link to leave alone.
fn open_busy_tab() -> BrowserTab {
  tab = open_tab("/")
  open_pasture(tab, 2)
  play_by_keys(tab, [(:great, 2)])
  tab
}

fn expect_refusal(tab: BrowserTab, link: Str, reason: Str) {
  before = all_saved(tab)
  visit_link(tab, link)
  expect tab.has_text(css(".toast"), "That link can't be opened. {reason}")
  expect heading(tab) == ["Pasture 2 of 12", "Great and Little"] and score(tab)[0] == "1"
  expect all_saved(tab) == before and tab.address() == "/" and your_herds(tab) == []
}

const crowded = "/?pasture=12&herd=l29.r17.r28.l9.l19.g15.r21.g26.g27.l11.g20.r16&bells=7.12.5"

const bad_herds: List<(Text, Text)> = [
  (link_a.replace("g11", "g7"), "Two cows are on place 7, and they can't share it."),
  (link_a.replace("g11", "g17"), "Cow 2 is in a barn, where no cow may start."),
  (link_a.replace("g11", "g18"), "Cow 2 is on place 18, but there's no such place."),
  (link_a.replace("g11", "r11"), "It has 4 of Rowan's cows, but this pasture takes 3."),
  (link_a.replace("2.4", "2.2"), "It gives two bells to cow 2, who can wear only one."),
  (link_a.replace("2.4", "2"), "It gives out 1 bell, but this pasture has 2."),
  (link_a.replace("2.4", "2.4.1"), "It gives out 3 bells, but this pasture has 2."),
  (link_a.replace("2.4", "2.6"), "It gives a bell to cow 6, but there's no such cow."),
  (link_a.replace("pasture=1", "pasture=13"), "There's no pasture 13. They go from 1 to 12."),
  (
    "/?pasture=4&herd=r14.l5.r21.l10.g13.r16.g19&bells=3.7",
    "Cow 1 is on a bridge, where no cow may start.",
  ),
  (crowded, "No way was found to bring its herd home."),
  ("{crowded}&moves=g1", "No way was found to bring its herd home."),
  ("/?moves=g1", "It has no “pasture” part."),
  ("/?pasture=1", "It has no “herd” part."),
  ("{link_a}&bells=1.3", "It has more than one “bells” part."),
  ("{link_a}&HERD=g7.g11.r2.r5.r1", "It has more than one “herd” part."),
  ("{link_a}&moves=g1&MOVES=g1", "It has more than one “moves” part."),
  (
    link_a.replace("g11", "%ff"),
    "Its “herd” part should be each cow's farm and place, as in g7.r2.",
  ),
]

test "a bad link is refused with its reason, and changes nothing" {
  set_time_limit(5m)
  tab = open_busy_tab()
  for (link, reason) in bad_herds { expect_refusal(tab, link, reason) }

  visit_link(tab, "/?pasture=4&herd=r20.l5.r21.l10.g13.r16.g19&bells=3.7")
  expect tab.count(css(".toast")) == 0 and heading(tab)[0] == "Pasture 4 of 12"
  expect aim(tab) == "Fewest possible" and score(tab) == ["0", "4", "0 of 7"]
}

const unreadable = "Its “moves” part should be each transfer's bell and cow, as in g1.m2."

const bad_moves: List<(Text, Text)> = [
  ("", unreadable),
  ("x1", unreadable),
  ("g1..g2", unreadable),
  ("g1&moves=g1", "It has more than one “moves” part."),
  ("l1", "Transfer 1 moves the little bell, but this pasture has no little bell."),
  ("g6", "Transfer 1 gives a bell to cow 6, but there's no such cow."),
  ("g4", "Transfer 1 gives a bell to cow 4, who already wears one."),
  ("g1.g1", "Transfer 2 gives a bell to cow 1, who already wears one."),
  ("g1.g2.g3.g1", "Its transfers would bring everyone home, and leave nothing to play."),
  ("g1.g2.g3.g1.g2", "Transfer 5 comes after everyone is home."),
]

test "a link with bad transfers is refused whole, with its reason, and changes nothing" {
  set_time_limit(5m)
  tab = open_busy_tab()
  for (moves, reason) in bad_moves { expect_refusal(tab, "{link_a}&moves={moves}", reason) }

  visit_link(tab, "{link_a}&moves=g1.g2.g3")
  expect tab.count(css(".toast")) == 0 and score(tab)[0] == "3"
  open_pasture(tab, 2)
  expect score(tab)[0] == "1"
}

test "a link is checked for its form, pasture, places, bells and transfers, in that order" {
  set_time_limit(120s)
  tab = open_busy_tab()
  var link = "/?pasture=13&herd=g7.g7.r2.r5.r1&bells=2.2&moves=x1"
  expect_refusal(tab, link, unreadable)
  for (fault, mended, reason) in [
    ("x1", "g9", "There's no pasture 13."),
    ("13", "1", "Two cows are on place 7"),
    ("g7.g7", "g7.g11", "It gives two bells to cow 2"),
    ("2.2", "2.4", "Transfer 1 gives a bell to cow 9"),
  ] {
    link = link.replace(fault, mended)
    expect_refusal(tab, link, reason)
  }
}
