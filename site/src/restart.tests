// Restart, and the Undo that takes it back.
import random
import test_tabs { css, open_tab, wait }
import ./helpers { cows_home, open_pasture, score, transfer, win_first_pasture }

with test_tabs

test "Undo gives back a game that R erased, even after a visit elsewhere and a reload" {
  set_time_limit(120s)
  tab = open_tab("/")
  open_pasture(tab, 12)
  for (from, to) in [(12, 1), (9, 6), (8, 9)] { transfer(tab, from, to) }
  expect score(tab) == ["3", "6", "4 of 12"]
  for _ in 0..2 { tab.press("r") }
  expect score(tab) == ["0", "6", "0 of 12"] and tab.is_enabled("Undo")

  for number in [1, 12] { open_pasture(tab, number) }
  tab.reload()
  tab.click("Undo")
  expect score(tab)[0] == "3" and cows_home(tab) == [1, 5, 8, 9]
  tab.click("Undo")
  expect score(tab)[0] == "2" and cows_home(tab) == [1, 8]
}

test "a transfer ends the erased game, and Play again can be undone as Restart can" {
  set_time_limit(120s)
  tab = open_tab("/")
  for (from, to) in [(1, 2), (2, 3)] { transfer(tab, from, to) }
  tab.click("Restart")
  transfer(tab, 5, 4)
  tab.click("Undo")
  expect score(tab)[0] == "0" and tab.is_disabled("Undo")

  win_first_pasture(tab)
  tab.click("Play again")
  tab.click("Undo")
  expect score(tab) == ["3", "3", "5 of 5"]
  tab.click("Pastures")
  expect tab.texts(css("#pasture-1 small")) == ["Your best: 3"]
}

// Hints finish the first pasture in this many moves.
const par = 3

// How many moves a pasture's game has, and how many the game that was erased there had.
data Counts { made: Int = 0, erased: Int = 0 }

fn Counts.restart(edit self) {
  if @made > 0 { (@made, @erased) = (0, @made) }
}

type Deed = transfer | undo | restart | visit_elsewhere | reload

test "whatever two tabs do, a game that's erased can be had back until the next transfer" {
  set_time_limit(5m)
  var rng = random.new(each(1, 2, 3))
  tabs = [open_tab("/"), open_tab("/")]
  tabs[0].click("Turn sound off")

  // Transfers are the likeliest, so that some games are finished.
  deeds = [Deed.transfer, :transfer, :transfer, :undo, :undo, :restart, :visit_elsewhere, :reload]
  var counts = Counts {}, was_won = false
  for _ in 0..40 {
    tab = tabs[rng.below(2)]
    match deeds[rng.below(deeds.size)] {
      :transfer if counts.made < par => {
        tab.press("h")
        tab.click(css(".cow:has(.suggestion)"))
        counts = Counts { made: counts.made + 1 }
      }
      :transfer => {
        tab.click("Play again")
        counts.restart()
      }
      :undo => {
        tab.press("z")
        counts = Counts { made: if counts.made > 0 { counts.made - 1 } else { counts.erased } }
      }
      :restart => {
        tab.press("r")
        counts.restart()
      }
      :visit_elsewhere => {
        for number in [2, 1] { open_pasture(tab, number) }
        if counts.made == par { counts.restart() }
      }
      :reload => tab.reload()
    }

    wait(3s)
    was_won = was_won or counts.made == par
    for watching in tabs {
      expect score(watching)[0] == "{counts.made}"
      expect watching.is_disabled("Undo") == (counts == Counts {})
    }
  }

  tabs[0].click("Pastures")
  expect was_won and tabs[0].texts(css("#pasture-1 small")) == ["Your best: {par}"]
}
