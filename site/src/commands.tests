// Keys that are held down.
import test_tabs
import ./helpers { all_saved, hold, link_a, open_link, play_by_keys, score }

with test_tabs

test "holding any shortcut, for any time, does what one press does" {
  set_time_limit(120s)
  key = all[each(0..all.size)].keys
  repeats = each(1, 4)
  tabs = ["pressed", "held"].map(name => open_link("{link_a}&moves=g1.g2.g3", browser: name))
  tabs[0].press(key)
  hold(tabs[1], key, repeats: repeats)
  expect tabs[1].screen() == tabs[0].screen() and all_saved(tabs[1]) == all_saved(tabs[0])
}

test "a key that's held on the Undo button is one Undo" {
  tab = open_link("{link_a}&moves=g1.g2.g3")
  tab.focus("Undo")
  hold(tab, each("enter", "space"))
  expect score(tab)[0] == "2"
}

test "a held Z is one Undo, though quick clicks on the button are one each" {
  set_time_limit(120s)
  tab = open_link(link_a)
  play_by_keys(tab, [(:great, 1), (:great, 2), (:great, 3)])
  tab.click("Restart")
  for left in ["3", "2"] {
    hold(tab, "z")
    expect score(tab)[0] == left
  }

  tab.double_click("Undo")
  expect score(tab)[0] == "0"
}
