import test_tabs { css, open_tab, wait }
import ./helpers { click_cow, play_by_mouse, prompt, score }

with test_tabs

test "a bell is picked up and given away, and the herd walks four steps" {
  tab = open_tab("/")
  expect score(tab) == ["0", "3", "0 of 5"]
  click_cow(tab, 1)
  expect prompt(tab) == "Who wears the middle bell next? Pick a cow without one."
  click_cow(tab, 2)
  expect prompt(tab) == "Berta (2) takes the middle bell, and the herd walks on."
  wait(500ms)
  expect tab.attribute(css("#cow-2"), "style") == "translate: 440px 265px;"
  wait(2s)
  expect tab.attribute(css("#cow-2"), "style") == "translate: 640px 335px;"
  expect score(tab) == ["1", "3", "0 of 5"]
  expect prompt(tab) == "Pick a cow who wears a bell."
}

test "the list says what each cow is doing, and can be played from" {
  tab = open_tab("/")
  expect tab.texts(css(".doing")) == [
    "wears the middle bell",
    "follows the great bell",
    "follows the great bell",
    "follows the great bell",
    "wears the great bell",
  ]
  tab.click("Elsa, number 5, of Gentian")
  tab.click("Dora, number 4, of Gentian")
  expect tab.texts(css("#doing-4")) == ["wears the great bell"]
}

test "a bell can be put back, or changed for another, at no cost" {
  tab = open_tab("/")
  click_cow(tab, 1)
  click_cow(tab, 5)
  expect prompt(tab) == "Who wears the great bell next? Pick a cow without one."
  click_cow(tab, 5)
  click_cow(tab, 2)
  expect prompt(tab) == "Berta (2) has no bell to give. Pick a cow who wears one."
  expect score(tab)[0] == "0"
}

test "clicks do nothing while the herd is walking" {
  tab = open_tab("/")
  for number in [1, 2, 2, 3] { click_cow(tab, number) }
  wait(3s)
  expect score(tab)[0] == "1"
}

test "three transfers bring the first herd home" {
  tab = open_tab("/")
  play_by_mouse(tab, [(1, 2), (2, 3)])
  expect score(tab) == ["2", "3", "2 of 5"]
  expect tab.texts(css("#doing-5")) == ["is home with the great bell"]
  play_by_mouse(tab, [(5, 1)])
  expect score(tab) == ["3", "3", "5 of 5"]
  expect prompt(tab) == "Everyone is home."
}

test "Undo takes back one move, and Restart takes back all" {
  set_time_limit(120s)
  tab = open_tab("/")
  expect tab.is_disabled("Undo") and tab.is_disabled("Restart")
  at_start = tab.screen()
  play_by_mouse(tab, [(1, 2)])
  after_one = tab.screen()
  play_by_mouse(tab, [(2, 3)])
  if each(false, true) { tab.click("Undo") } else { tab.press("z") }
  wait(1s)
  expect tab.screen() == after_one
  play_by_mouse(tab, [(2, 3)])
  tab.click("Restart")
  wait(1s)
  expect tab.screen() == at_start.replace("[Undo, disabled]", "[Undo]")
}

test "undoing in the middle of a walk stops it" {
  tab = open_tab("/")
  for number in [1, 2] { click_cow(tab, number) }
  wait(500ms)
  tab.click("Undo")
  wait(500ms)
  expect tab.texts(css("#doing-1")) == ["wears the middle bell"]
  expect prompt(tab) == "Pick a cow who wears a bell."
}

test "Escape puts the bell back" {
  tab = open_tab("/")
  click_cow(tab, 1)
  tab.press("escape")
  expect prompt(tab) == "Pick a cow who wears a bell."
}

test "a game survives a reload, even in the middle of a walk, and can still be undone" {
  tab = open_tab("/")
  play_by_mouse(tab, [(1, 2)])
  for number in [2, 3] { click_cow(tab, number) }
  tab.reload()
  expect score(tab) == ["2", "3", "2 of 5"]
  tab.click("Undo")
  tab.reload()
  expect score(tab) == ["1", "3", "0 of 5"]
}

test "the game goes on when nothing can be saved" {
  tab = open_tab("/")
  tab.set_storage_full(true)
  play_by_mouse(tab, [(1, 2), (2, 3)])
  expect score(tab) == ["2", "3", "2 of 5"]
}
