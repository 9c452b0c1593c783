import random
import test_tabs { BrowserTab, css, open_blank_tab, open_tab, wait }
import ../helpers {
  all_saved, copied_game, copied_link, heading, link_a, link_one_bell, number_in, open_link,
  open_pasture, open_your_herd, play_by_keys, prompt, score, visit_link, your_herds,
}

with test_tabs

fn offer(tab: BrowserTab) -> List<Text> { tab.texts(css(".offer p")) }

// How many transfers the offer says that its game has.
fn offered(tab: BrowserTab) -> Int? { number_in(try offer(tab).first()) }

// The game on show, as its link spells it.
fn moves_shown(tab: BrowserTab) -> Text { copied_game(tab).replace("{link_a}&moves=", "") }

fn send(tab: BrowserTab, moves: Str) { visit_link(tab, "{link_a}&moves={moves}") }

type Pointer = mouse | finger

fn press_once(tab: BrowserTab, pointer: Pointer, button: Str) {
  match pointer {
    :mouse => tab.click(button)
    :finger => tab.tap(button)
  }

  wait(1s)
}

fn press_twice(tab: BrowserTab, pointer: Pointer, button: Str) {
  match pointer {
    :mouse => tab.double_click(button)
    :finger => {
      // The second tap lands on whatever is there by then.
      tab.focus(button)
      (box, page) = (tab.bounding_box(button), tab.bounding_box(css("main")))
      for _ in 0..2 {
        tab.finger_down(css("main"), box.x - page.x + 20.0, box.y - page.y + 20.0)
        tab.finger_up()
        wait(100ms)
      }
    }
  }

  wait(1s)
}

// Shows g3, with g1.g2.g3 on offer and m1 behind it.
fn with_two_set_aside(pointer: Pointer) -> BrowserTab {
  tab = open_blank_tab()
  if pointer == :finger {
    tab.add_touch_screen()
    tab.resize(360, 700)
  }

  visit_link(tab, link_a)
  play_by_keys(tab, [(:middle, 1)])
  send(tab, "g1.g2")
  play_by_keys(tab, [(:great, 3)])
  send(tab, "g3")
  expect offered(tab) == 3
  tab
}

test "a game that a link replaces can be had back, after a move, a visit elsewhere and a reload" {
  set_time_limit(120s)
  tab = open_link(link_a)
  play_by_keys(tab, [(:middle, 1), (:great, 4), (:great, 2)])
  send(tab, "g1.g2")
  expect prompt(tab) == "2 transfers came with the link. Your game was set aside."
  expect score(tab) == ["2", "4", "3 of 5"]

  play_by_keys(tab, [(:great, 3)])
  open_pasture(tab, 1)
  expect offer(tab) == []
  open_your_herd(tab, 1)
  tab.reload()
  expect offer(tab) == ["Your game of 3 transfers is set aside."]
  tab.press_in("Back to my game", "enter")
  expect copied_game(tab) == "{link_a}&moves=m1.g4.g2" and offered(tab) == 3
  tab.reload()
  expect copied_game(tab) == "{link_a}&moves=m1.g4.g2" and offered(tab) == 3
}

test "a link that goes on from your game, or a bad one, sets nothing aside" {
  tab = open_link("{link_a}&moves=g1")
  send(tab, "g1.g2")
  expect score(tab)[0] == "2" and offer(tab) == []
  before = all_saved(tab)
  send(tab, "m1.m1")
  expect score(tab)[0] == "2" and all_saved(tab) == before
}

test "each of several links' games is offered in turn, and can be forgotten" {
  set_time_limit(120s)
  tab = open_link("{link_a}&moves=m1")
  for moves in ["g1.g2", "g3.g2.g1"] { send(tab, moves) }
  expect offer(tab) == ["Your game of 2 transfers is set aside."]
  tab.click("Forget it")
  expect offer(tab) == ["Your game of 1 transfer is set aside."]
  expect copied_game(tab) == "{link_a}&moves=g3.g2.g1"
  tab.click("Back to my game")
  expect copied_game(tab) == "{link_a}&moves=m1" and offered(tab) == 3
}

test "a finished game keeps its best, and is set aside even if it was erased" {
  set_time_limit(120s)
  tab = open_link("{link_a}&moves=g1.g2.g3")
  play_by_keys(tab, [(:great, 1)])
  if each(false, true) { tab.click("Play again") }
  send(tab, "m1")
  expect score(tab)[0] == "1" and your_herds(tab) == [("1. The Fork, Your best: 4", 3)]
  tab.click("Back to my game")
  expect score(tab) == ["4", "4", "5 of 5"]
}

test "of two links that open at once, one is shown in both tabs and the other is set aside" {
  set_time_limit(120s)
  tab = open_tab("{link_a}&moves=g1.g2")
  other = open_tab("{link_a}&moves=m1")
  expect [tab, other].all(it => prompt(it) == "Opening the link…")
  wait(1s)
  shown = copied_game(tab)
  expect copied_game(other) == shown and offer(tab).size == 1 and offer(other) == offer(tab)
  tab.click("Back to my game")
  expect copied_game(other) == copied_game(tab)
  expect offered(other) == if shown.ends_with("m1") { 1 } else { 2 }
  expect [shown, copied_game(tab)].sorted() == ["{link_a}&moves=g1.g2", "{link_a}&moves=m1"]
}

test "a link's game and the offer both work when nothing more can be saved" {
  tab = open_link("{link_a}&moves=m1")
  tab.set_storage_full(true)
  send(tab, "g1.g2")
  expect score(tab) == ["2", "4", "3 of 5"]
  tab.click("Back to my game")
  expect copied_game(tab) == "{link_a}&moves=m1" and offered(tab) == 2
  tab.click("Back to my game")
  expect copied_game(tab) == "{link_a}&moves=g1.g2" and offered(tab) == 1
}

test "a double press takes back one game, and separate presses go round them all" {
  set_time_limit(120s)
  pointer = each(Pointer.mouse, :finger)
  tab = with_two_set_aside(pointer)
  press_twice(tab, pointer, "Back to my game")
  expect moves_shown(tab) == "g1.g2.g3" and offered(tab) == 1
  for moves in ["m1", "g3", "g1.g2.g3"] {
    press_once(tab, pointer, "Back to my game")
    expect moves_shown(tab) == moves
  }
}

test "a double press forgets only the game that was named" {
  set_time_limit(120s)
  pointer = each(Pointer.mouse, :finger)
  tab = with_two_set_aside(pointer)
  press_twice(tab, pointer, "Forget it")
  expect moves_shown(tab) == "g3" and offered(tab) == 1
  press_once(tab, pointer, "Back to my game")
  expect moves_shown(tab) == "m1" and offered(tab) == 1
  press_once(tab, pointer, "Forget it")
  expect moves_shown(tab) == "m1" and offered(tab) is none
}

test "taking a game back sets aside the one on show, or the one that Restart erased" {
  set_time_limit(120s)
  tab = open_link(link_a)
  play_by_keys(tab, [(:middle, 1)])
  send(tab, "g1")
  play_by_keys(tab, [(:great, 2), (:great, 3)])
  if each(false, true) { tab.click("Restart") }
  tab.click("Back to my game")
  for _ in 0..2 {
    expect moves_shown(tab) == "m1" and offered(tab) == 3
    tab.reload()
  }

  tab.click("Back to my game")
  expect moves_shown(tab) == "g1.g2.g3"
  play_by_keys(tab, [(:great, 1)])
  expect score(tab) == ["4", "4", "5 of 5"]
}

test "taking back a game that goes on from the one on show sets nothing aside" {
  set_time_limit(120s)
  tab = open_link(link_a)
  play_by_keys(tab, [(:great, 1), (:great, 2)])
  send(tab, "g1")
  tab.click("Back to my game")
  expect moves_shown(tab) == "g1.g2" and offered(tab) is none
}

// A model of one herd's games, each spelled as in a link. `shown` is the one on show, or the one
// that Restart erased if `is_erased`. `waiting` has those that are set aside, and its first is on
// offer. A game that's displaced waits in front if a link came, and behind if one was taken back.
data Games { shown: Text, is_erased: Bool = false, waiting: List<Text> = [] }

fn begins_with(game: Str, other: Str) -> Bool { "{game}.".starts_with("{other}.") }

fn Games.receive(edit self, sent: Text) {
  if not begins_with(sent, @shown) { @waiting.insert(0, @shown) }
  (@shown, @is_erased) = (sent, false)
}

fn Games.take_back(edit self) {
  taken = @waiting.remove(0)
  if not begins_with(taken, @shown) { @waiting.push(@shown) }
  (@shown, @is_erased) = (taken, false)
}

test "however two tabs mix links with single and double presses, only a named game is lost" {
  set_time_limit(5m)
  var rng = random.new(each(1, 2)), games = Games { shown: "m1" }
  tabs = [open_link("{link_a}&moves=m1"), open_link(link_a)]
  links = ["m1", "g1", "g3", "g1.g2", "m1.g4", "g1.g2.g3"]
  for _ in 0..24 {
    tab = tabs[rng.below(2)]
    pointer = Pointer.all[rng.below(2)]
    deed = rng.below(8)
    if deed < 3 or games.waiting.is_empty() {
      sent = links[rng.below(links.size)]
      send(tab, sent)
      games.receive(sent)
    } else if deed == 3 {
      tab.press("r")
      games.is_erased = true
    } else {
      button = if deed == 4 { "Forget it" } else { "Back to my game" }
      if rng.below(2) == 0 {
        press_once(tab, pointer, button)
      } else {
        press_twice(tab, pointer, button)
      }

      if deed == 4 { _ = games.waiting.remove(0) } else { games.take_back() }
    }

    for watching in tabs {
      expect offered(watching) == games.waiting.first().map(game => game.split('.').list().size)
      if games.is_erased {
        expect score(watching)[0] == "0"
      } else {
        expect moves_shown(watching) == games.shown
      }
    }
  }
}

test "taking a game back cancels a link that's being opened" {
  tab = open_link("{link_a}&moves=m1")
  send(tab, "g1")
  tab.visit(link_one_bell)
  expect prompt(tab) == "Opening the link…"
  tab.click("Back to my game")
  wait(1s)
  expect moves_shown(tab) == "m1" and tab.address() == "/"
}

test "taking a game back cancels a deal, and forgetting one doesn't" {
  tab = open_link("{link_a}&moves=m1")
  send(tab, "g1.g2")
  tab.click("Fresh herd")
  expect prompt(tab) == "Dealing a fresh herd…"
  press_once(tab, :mouse, "Back to my game")
  expect moves_shown(tab) == "m1" and offered(tab) == 2

  tab.click("Fresh herd")
  expect prompt(tab) == "Dealing a fresh herd…"
  press_once(tab, :mouse, "Forget it")
  expect heading(tab).size == 3 and copied_link(tab) != link_a and score(tab)[0] == "0"
  visit_link(tab, link_a)
  expect moves_shown(tab) == "m1" and offered(tab) is none
}
