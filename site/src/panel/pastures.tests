import random
import test_tabs { css, open_tab, wait }
import ../helpers {
  click_cow, follow_hint, mute, open_pasture, play_by_mouse, prompt, score, win_first_pasture,
}

with test_tabs

test "each pasture keeps its own game" {
  tab = open_tab("/")
  play_by_mouse(tab, [(1, 2)])
  open_pasture(tab, 12)
  tab.reload()
  expect tab.is_visible("The Great Descent") and score(tab) == ["0", "6", "0 of 12"]
  open_pasture(tab, 1)
  expect score(tab) == ["1", "3", "0 of 5"]
}

test "a held bell or a walk doesn't carry over to another pasture" {
  tab = open_tab("/")
  open_pasture(tab, 12)
  click_cow(tab, 12)
  if each(false, true) { click_cow(tab, 11) }
  open_pasture(tab, 1)
  wait(500ms)
  expect prompt(tab) == "Pick a cow who wears a bell." and score(tab) == ["0", "3", "0 of 5"]
}

test "a best score is listed, and outlasts another tab's moves" {
  set_time_limit(120s)
  (tab, other) = (open_tab("/"), open_tab("/"))
  open_pasture(other, 2)
  win_first_pasture(tab)
  play_by_mouse(other, [(1, 4)])
  open_pasture(other, 1)
  play_by_mouse(other, [(1, 4)])
  other.click("Pastures")
  expect other.texts(css(".total")) == ["3 of 36 edelweiss"]
  expect other.texts(css(".result small")) == ["Your best: 3"]
  expect other.count(css("#pasture-1 .earned")) == 3 and other.count(css("#pasture-2 .earned")) == 0
}

test "a finished pasture opens at its start" {
  tab = open_tab("/")
  win_first_pasture(tab)
  open_pasture(tab, 1)
  expect score(tab) == ["0", "3", "0 of 5"]
}

test "Undo in a tab that was left open takes back one move, and not the other tab's whole game" {
  set_time_limit(120s)
  (tab, other) = (open_tab("/"), open_tab("/"))
  play_by_mouse(tab, [(1, 2), (2, 3)])
  other.press("z")
  tab.reload()
  expect score(tab) == ["1", "3", "0 of 5"]
}

test "a reloaded tab returns to its own pasture, and a new tab opens the one saved last" {
  set_time_limit(120s)
  (tab, other) = (open_tab("/"), open_tab("/"))
  open_pasture(tab, 12)
  play_by_mouse(other, [(1, 2)])
  for reloaded in [tab, other] { reloaded.reload() }
  expect tab.is_visible("Pasture 12 of 12") and score(tab)[0] == "0"
  expect other.is_visible("Pasture 1 of 12") and score(other)[0] == "1"

  play_by_mouse(other, [(2, 3)])
  newest = open_tab("/")
  expect newest.is_visible("Pasture 1 of 12") and score(newest)[0] == "2"
}

test "a tab that has only been looked at returns to its own pasture too" {
  other = open_tab("/")
  open_pasture(other, 12)
  tab = open_tab("/")
  open_pasture(other, 1)
  tab.reload()
  expect tab.is_visible("Pasture 12 of 12")
}

test "however two tabs take turns, each stays on its pasture, and no move is lost" {
  set_time_limit(5m)
  var rng = random.new(each(1, 2))
  var tabs = [open_tab("/"), open_tab("/")]
  mute(tabs[0])

  // The pasture in each tab, the one that was saved last, and the moves made and erased on each.
  var showing = [0, 0], last = 0, made = [0, 0], erased = [0, 0]
  for _ in 0..30 {
    turn = rng.below(2)
    (tab, pasture) = (copy tabs[turn], showing[turn])
    match rng.below(9) {
      0 => tab.reload()
      1 => {
        showing[turn] = rng.below(2)
        open_pasture(tab, showing[turn] + 1)
        last = showing[turn]
      }
      2 => {
        tab.press("r")
        if made[pasture] > 0 {
          (made[pasture], erased[pasture], last) = (0, made[pasture], pasture)
        }
      }
      3 => {
        tab.close()
        (tabs[turn], showing[turn]) = (open_tab("/"), last)
      }
      // A third move could end the game.
      4..=7 if made[pasture] < 2 => {
        follow_hint(tab)
        (made[pasture], erased[pasture], last) = (made[pasture] + 1, 0, pasture)
      }
      else => {
        tab.press("z")
        made[pasture] = if made[pasture] > 0 { made[pasture] - 1 } else { erased[pasture] }
        (erased[pasture], last) = (0, pasture)
      }
    }

    wait(3s)
    for at in 0..2 {
      expect score(tabs[at])[0] == "{made[showing[at]]}"
      expect tabs[at].is_visible("Pasture {showing[at] + 1} of 12")
    }

    // The tab that didn't save last is the one that a reload could lead astray.
    if rng.below(4) == 0 {
      tabs[1 - turn].reload()
      expect tabs[1 - turn].is_visible("Pasture {showing[1 - turn] + 1} of 12")
    }
  }
}
