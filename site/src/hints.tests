// Hints, and what they promise.
import random
import test_tabs { BrowserTab, css, open_tab, wait }
import ./helpers {
  click_cow, link_a, mute, number_in, open_link, open_pasture, open_your_herd, play_by_keys,
  play_by_mouse, prompt, score, take_suggestion,
}
import ./rules/maps { own_levels }
import ./rules/samples { query_a }
import ./rules/search { legal_moves }

with test_tabs

const crowded = "/?pasture=12&herd=l25.l18.r27.g26.g21.g31.r28.r19.g14.l20.r24.l9&bells=11.3.12"

// Asks for a hint, and gives the number of transfers that it promises.
fn hint(tab: BrowserTab) -> Int? {
  tab.press("h")
  number_in(prompt(tab))
}

test "a hint picks up the bell and points to the cow, but leaves the move to the player" {
  tab = open_tab("/")
  tab.click("Hint")
  expect prompt(tab) == "Pick Berta (2) for the middle bell. All can be home in 3 more transfers."
  expect tab.count(css("#cow-2 .suggestion")) == 1 and score(tab)[0] == "0"
  click_cow(tab, 4)
  expect tab.count(css(".suggestion")) == 0
  expect tab.texts(css("#doing-4")) == ["wears the middle bell"]
}

test "after a poor start, hints lead home in as many transfers as they promise" {
  set_time_limit(120s)
  tab = open_tab("/")
  open_pasture(tab, 3)
  play_by_mouse(tab, [(2, 6)])
  tab.click("Hint")
  promised = number_in(prompt(tab)) else panic("there's no hint")
  for _ in 0..promised {
    tab.click("Hint")
    take_suggestion(tab)
  }

  expect score(tab) == ["{1 + promised}", "4", "6 of 6"]
}

test "a hint belongs to the game on show, though another pasture's began with the same move" {
  set_time_limit(120s)
  tab = open_tab("/")
  play_by_mouse(tab, [(5, 2)])
  tab.click("Hint")
  expect prompt(tab).ends_with("for the great bell. All can be home in 3 more transfers.")

  open_pasture(tab, 2)
  play_by_mouse(tab, [(1, 2)])
  tab.click("Hint")
  expect prompt(tab) == "Pick Cilli (3) for the little bell. All can be home in 4 more transfers."
}

// After the first of these hints, a fresh search finds a longer route than the one promised.
test "each hint that's followed promises one transfer fewer, and the last gets everyone home" {
  set_time_limit(5m)
  tab = open_tab("/")
  open_pasture(tab, 12)
  play_by_mouse(tab, [(9, 6), (6, 11)])

  var hints = List<Text>()
  for left in reverse 1..=7 {
    tab.click("Hint")
    hints.push(prompt(tab))
    expect prompt(tab).contains("All can be home in {left} more transfer")
    take_suggestion(tab)
  }

  expect hints[0].starts_with("Pick Gretl (7) for the great bell.")
  expect hints[1].starts_with("Pick Elsa (5) for the middle bell.")
  expect score(tab) == ["9", "6", "12 of 12"]
}

test "when the herd is jammed, the hint says to undo, and that helps" {
  set_time_limit(120s)
  tab = open_tab("/")
  open_pasture(tab, 12)
  play_by_mouse(tab, [(12, 4), (4, 10), (8, 6), (10, 5)])
  tab.click("Hint")
  expect prompt(tab) == "No way home was found from here. Try undoing a move."
  tab.click("Undo")
  tab.click("Hint")
  expect tab.count(css(".suggestion")) == 1
}

test "hints that are followed aren't searched for again, so a reload can find a shorter route" {
  set_time_limit(120s)
  (is_reloading, second_promise, total) = each((false, 10, "12"), (true, 6, "8"))
  tab = open_tab("/")
  mute(tab)
  open_pasture(tab, 7)
  play_by_keys(tab, [(:great, 4)])

  var hints = List<Text>()
  while tab.count(css(".homecoming")) == 0 {
    if is_reloading { tab.reload() }
    tab.press("h")
    hints.push(prompt(tab))
    take_suggestion(tab)
  }

  expect hints[..2] == [
    "Pick Alma (1) for the great bell. All can be home in 11 more transfers.",
    "Pick Dora (4) for the great bell. All can be home in {second_promise} more transfers.",
  ]
  expect score(tab)[0] == total
}

test "a promised route outlasts a reload, a visit elsewhere and a hint that finds nothing" {
  set_time_limit(10m)
  tab = open_link(crowded)
  mute(tab)
  play_by_keys(tab, [(:little, 2)])
  expect hint(tab) == 14 and prompt(tab).starts_with("Pick Gretl (7) for the middle bell.")
  take_suggestion(tab)

  tab.reload()
  expect hint(tab) == 13
  open_pasture(tab, 2)
  open_your_herd(tab, 1)
  expect hint(tab) == 13

  tab.press("escape")
  play_by_keys(tab, [(:great, 1)])
  expect hint(tab) is none and prompt(tab).starts_with("No way home was found")
  tab.click("Undo")
  expect hint(tab) == 13

  var promised = 13
  while promised > 0 {
    tab.reload()
    left = hint(tab) else panic("the route was forgotten")
    expect left <= promised
    take_suggestion(tab)
    promised = left - 1
  }

  expect score(tab)[2] == "12 of 12" and (score(tab)[0].to_int() else 99) <= 15
}

test "a promised route gives place to a shorter one, and to the number to aim at from the start" {
  set_time_limit(120s)
  tab = open_link(link_a)
  play_by_keys(tab, [(:middle, 1), (:great, 4)])
  expect hint(tab) == 3
  tab.click("Undo")
  expect hint(tab) == 3
  tab.click("Restart")
  expect hint(tab) == 4
}

test "a promised route outlasts an Undo when nothing can be saved" {
  set_time_limit(120s)
  tab = open_tab("/")
  open_pasture(tab, 7)
  tab.set_storage_full(true)
  play_by_keys(tab, [(:great, 4), (:great, 1)])
  expect hint(tab) == 6
  tab.click("Undo")
  expect hint(tab) == 7
}

test "a promised route that's been damaged is passed over, and no game is touched" {
  tab = open_link("{link_a}&moves=m1")
  before = tab.stored(:local, "who-wears-the-bell")
  rest = each("", `,{"bell":"great","cow":3}`, `,{"bell":"little","cow":77}`, "not JSON")
  ways = `{"ways":{"HERD":[{"bell":"middle","cow":0}REST]}}`
  tab.store(
    :local,
    "who-wears-the-bell.promises",
    ways.replace("HERD", query_a).replace("REST", rest),
  )
  expect hint(tab) == 3 and tab.stored(:local, "who-wears-the-bell") == before
}

type Deed = follow | stray | undo | restart | reload | visit_elsewhere

const deeds: List<Deed> = [
  :follow, :follow, :follow, :undo, :undo, :undo, :stray, :restart, :reload, :visit_elsewhere,
]

// After these transfers on pasture 7, a search finds a route of 8 in all. One transfer earlier, it
// finds only one of 12.
const poor_start: List<Collar> = [Collar { bell: :great, cow: 3 }, Collar { bell: :great, cow: 0 }]

fn make(tab: BrowserTab, edit game: Game, move: Collar) {
  play_by_keys(tab, [(move.bell, move.cow + 1)])
  game.play(move)
}

test "whatever two tabs do, no hint is longer than the latest promise, or than a fresh search" {
  set_time_limit(5m)
  var rng = random.new(each(1..=4)), game = Game(own_levels[6])
  mute(open_tab("/"))
  tabs = [open_tab("/"), open_tab("/")]
  for tab in tabs { open_pasture(tab, 7) }
  for move in poor_start { make(tabs[0], edit game, move) }

  // As much of the latest promised route as has been seen, and its whole length.
  var route = List<Collar>(), promised = 0
  for turn in 0..20 {
    tab = tabs[rng.below(2)]
    deed = if turn == 0 { Deed.reload } else { deeds[rng.below(deeds.size)] }
    moves = legal_moves(game.herd)
    match deed {
      :follow => make(tab, edit game, route[game.moves.size])
      :stray => make(tab, edit game, moves[rng.below(moves.size)])
      :undo => {
        tab.press("z")
        game = game.undone()
      }
      :restart => {
        tab.press("r")
        game = game.restarted()
      }
      :reload => tab.reload()
      :visit_elsewhere => {
        open_pasture(tab, 2)
        expect hint(tab) == 4
        open_pasture(tab, 7)
      }
    }

    if game.herd.is_home() {
      tab.press("z")
      game = game.undone()
    }

    wait(1s)
    total = game.moves.size + (hint(tab) else panic("there's no hint"))
    if game.moves.is_empty() {
      expect total == game.level.par()
    } else if route.starts_with(game.moves) {
      expect total <= promised
    }

    // A hint that's followed is kept to without a search.
    if deed != :follow { expect total <= (route_for(game, [])?.size else total) }

    suggested = legal_moves(game.herd)
      .first_where(move => tab.count(css("#cow-{move.cow + 1} .suggestion")) == 1)
    (route, promised) = (game.moves + [suggested else panic("no cow is suggested")], total)
    tab.press("escape")
  }
}
