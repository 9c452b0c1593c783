// The way home that a hint has promised.
import test_tabs { BrowserTab, css, wait }
import ./helpers { give, link_a, open_link, open_pasture, open_your_herd, prompt, score }

with test_tabs

const crowded = "/?pasture=12&herd=l25.l18.r27.g26.g21.g31.r28.r19.g14.l20.r24.l9&bells=11.3.12"

// Asks for a hint, and gives the number of transfers that it promises.
fn hint(tab: BrowserTab) -> Int? {
  tab.press("h")
  prompt(tab).words().list().filter_map(word => word.to_int()).first()
}

fn follow(tab: BrowserTab) {
  tab.click(css(".cow:has(.suggestion)"))
  wait(3s)
}

test "a promised way outlasts a reload, a visit elsewhere and a hint that finds nothing" {
  set_time_limit(10m)
  tab = open_link(crowded)
  tab.click("Turn sound off")
  give(tab, [(:little, 2)])
  expect hint(tab) == 14 and prompt(tab).starts_with("Pick Gretl (7) for the middle bell.")
  follow(tab)

  tab.reload()
  expect hint(tab) == 13
  open_pasture(tab, 2)
  open_your_herd(tab, 1)
  expect hint(tab) == 13

  tab.press("escape")
  give(tab, [(:great, 1)])
  expect hint(tab) is none and prompt(tab).starts_with("No way home was found")
  tab.click("Undo")
  expect hint(tab) == 13

  var promised = 13
  while promised > 0 {
    tab.reload()
    left = hint(tab) else panic("the way was forgotten")
    expect left <= promised
    follow(tab)
    promised = left - 1
  }

  expect score(tab)[2] == "12 of 12" and (score(tab)[0].to_int() else 99) <= 15
}

test "a promised way gives place to a shorter one, and to the number to aim at from the start" {
  set_time_limit(120s)
  tab = open_link(link_a)
  give(tab, [(:middle, 1), (:great, 4)])
  expect hint(tab) == 3
  tab.click("Undo")
  expect hint(tab) == 3
  tab.click("Restart")
  expect hint(tab) == 4
}
