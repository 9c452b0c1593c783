// Two tabs in one browser.
import random
import test_tabs { BrowserTab, css, open_tab, wait }
import ./helpers {
  click_cow, copied_link, follow_hint, link_a, link_own, mute, open_pasture, open_your_herd,
  play_by_keys, play_by_mouse, prompt, score, win_first_pasture, your_herds,
}

with test_tabs

// A model of one herd's game, for the tests that take turns at random. It has the number of moves
// that are made, and the number that Restart erased. It shares no code with the game.
data Counts { made: Int = 0, erased: Int = 0 }

fn Counts.transfer(edit self) { (@made, @erased) = (@made + 1, 0) }

fn Counts.undo(edit self) {
  (@made, @erased) = (if @made > 0 { @made - 1 } else { @erased }, 0)
}

fn Counts.restart(edit self) {
  if @made > 0 { (@made, @erased) = (0, @made) }
}

fn expect_counts(tab: BrowserTab, counts: Counts) {
  expect score(tab)[0] == "{counts.made}"
  expect tab.is_disabled("Undo") == (counts == Counts {})
}

test "a best score is listed, and outlasts another tab's moves" {
  set_time_limit(120s)
  (tab, other) = (open_tab("/"), open_tab("/"))
  open_pasture(other, 2)
  win_first_pasture(tab)
  play_by_mouse(other, [(1, 4)])
  open_pasture(other, 1)
  play_by_mouse(other, [(1, 4)])
  other.click("Pastures")
  expect other.texts(css(".total")) == ["3 of 36 edelweiss"]
  expect other.texts(css(".result small")) == ["Your best: 3"]
  expect other.count(css("#pasture-1 .earned")) == 3 and other.count(css("#pasture-2 .earned")) == 0
}

test "Undo in a tab that was left open takes back one move, and not the other tab's whole game" {
  set_time_limit(120s)
  (tab, other) = (open_tab("/"), open_tab("/"))
  play_by_mouse(tab, [(1, 2), (2, 3)])
  other.press("z")
  tab.reload()
  expect score(tab) == ["1", "3", "0 of 5"]
}

test "a reloaded tab returns to its own pasture, and a new tab opens the one saved last" {
  set_time_limit(120s)
  (tab, other) = (open_tab("/"), open_tab("/"))
  open_pasture(tab, 12)
  play_by_mouse(other, [(1, 2)])
  for reloaded in [tab, other] { reloaded.reload() }
  expect tab.is_visible("Pasture 12 of 12") and score(tab)[0] == "0"
  expect other.is_visible("Pasture 1 of 12") and score(other)[0] == "1"

  play_by_mouse(other, [(2, 3)])
  newest = open_tab("/")
  expect newest.is_visible("Pasture 1 of 12") and score(newest)[0] == "2"
}

test "a tab that has only been looked at returns to its own pasture too" {
  other = open_tab("/")
  open_pasture(other, 12)
  tab = open_tab("/")
  open_pasture(other, 1)
  tab.reload()
  expect tab.is_visible("Pasture 12 of 12")
}

test "a bell stays held until another tab changes the game on show" {
  set_time_limit(120s)
  (tab, other) = (open_tab("/"), open_tab("/"))
  click_cow(tab, 1)
  other.click("Hint")
  open_pasture(other, 2)
  play_by_keys(other, [(:little, 4)])
  open_pasture(other, 1)
  expect prompt(tab) == "Who wears the middle bell next? Pick a cow without one."

  play_by_keys(other, [(:great, 4)])
  expect score(tab)[0] == "1" and prompt(tab) == "Pick a cow who wears a bell."
}

// Hints finish the first pasture in this many moves.
const par = 3

type Deed = transfer | undo | restart | visit_elsewhere | reload

test "whatever two tabs do, a game that's erased can be had back until the next transfer" {
  set_time_limit(5m)
  tabs = [open_tab("/"), open_tab("/")]
  mute(tabs[0])

  // Few random games are finished, so each run begins with one, and does something else to it.
  first = each(0..Deed.all.size)
  var rng = random.new(first), deeds = List.filled(par, Deed.transfer) + [Deed.all[first], :undo]
  choices = [Deed.transfer, :transfer, :undo, :undo, :restart, :visit_elsewhere, :reload]
  for _ in 0..20 { deeds.push(choices[rng.below(choices.size)]) }

  var counts = Counts {}
  for deed in deeds {
    tab = tabs[rng.below(2)]
    match deed {
      :transfer if counts.made < par => {
        follow_hint(tab)
        counts.transfer()
      }
      :transfer => {
        tab.click("Play again")
        counts.restart()
      }
      :undo => {
        tab.press("z")
        counts.undo()
      }
      :restart => {
        tab.press("r")
        counts.restart()
      }
      :visit_elsewhere => {
        for number in [2, 1] { open_pasture(tab, number) }
        if counts.made == par { counts.restart() }
      }
      :reload => tab.reload()
    }

    wait(3s)
    for watching in tabs { expect_counts(watching, counts) }
  }

  tabs[0].click("Pastures")
  expect tabs[0].texts(css("#pasture-1 small")) == ["Your best: {par}"]
}

test "however two tabs take turns, each stays on its pasture, and no move is lost" {
  set_time_limit(5m)
  var rng = random.new(each(1, 2))
  var tabs = [open_tab("/"), open_tab("/")]
  mute(tabs[0])

  // The pasture in each tab, the one that was saved last, and the game on each.
  var showing = [0, 0], last = 0, counts = [Counts {}; 2]
  for _ in 0..30 {
    turn = rng.below(2)
    (tab, pasture) = (copy tabs[turn], showing[turn])
    match rng.below(9) {
      0 => tab.reload()
      1 => {
        showing[turn] = rng.below(2)
        open_pasture(tab, showing[turn] + 1)
        last = showing[turn]
      }
      2 => {
        tab.press("r")
        if counts[pasture].made > 0 { last = pasture }
        counts[pasture].restart()
      }
      3 => {
        tab.close()
        (tabs[turn], showing[turn]) = (open_tab("/"), last)
      }
      // A third move could end the game.
      4..=7 if counts[pasture].made < 2 => {
        follow_hint(tab)
        counts[pasture].transfer()
        last = pasture
      }
      else => {
        tab.press("z")
        counts[pasture].undo()
        last = pasture
      }
    }

    wait(3s)
    for at in 0..2 {
      expect_counts(tabs[at], counts[showing[at]])
      expect tabs[at].is_visible("Pasture {showing[at] + 1} of 12")
    }

    // The tab that didn't save last is the one that a reload could lead astray.
    if rng.below(4) == 0 {
      tabs[1 - turn].reload()
      expect tabs[1 - turn].is_visible("Pasture {showing[1 - turn] + 1} of 12")
    }
  }
}

test "however two tabs take turns with three herds on one pasture, each herd keeps its own game" {
  set_time_limit(5m)
  var rng = random.new(each(1, 2, 3))
  links = [link_own, link_a, link_a.replace("2.4", "4.2")]
  var tabs = [open_tab("/"), open_tab("/")]
  mute(tabs[0])

  // The herd in each tab, the one that was saved last, the game on each, and the list's order.
  var showing = [0, 0], last = 0, counts = [Counts {}; 3], listed = List<Int>()
  for _ in 0..40 {
    turn = rng.below(2)
    (tab, herd) = (copy tabs[turn], showing[turn])
    match rng.below(11) {
      0 => tab.reload()
      1 | 2 => {
        last = rng.below(3)
        showing[turn] = last
        tab.visit(links[last])
      }
      3 => {
        tab.close()
        (tabs[turn], showing[turn]) = (open_tab("/"), last)
      }
      4 if not listed.is_empty() => {
        position = rng.below(listed.size)
        open_your_herd(tab, position + 1)
        (showing[turn], last) = (listed[position], listed[position])
      }
      5 if counts[herd].made > 0 => {
        tab.press("r")
        counts[herd].restart()
        last = herd
      }
      // A third move could end the game.
      4..=9 if counts[herd].made < 2 => {
        follow_hint(tab)
        counts[herd].transfer()
        last = herd
        if herd > 0 { listed = [herd] + listed.filter(other => other != herd) }
      }
      else => {
        tab.press("z")
        counts[herd].undo()
        last = herd
      }
    }

    wait(3s)
    for at, watching in tabs {
      expect copied_link(watching) == links[showing[at]]
      expect_counts(watching, counts[showing[at]])
    }
  }

  expect your_herds(tabs[0]).size == listed.size
}
