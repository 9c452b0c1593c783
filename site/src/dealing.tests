// Dealing a fresh herd.
import test_tabs { BrowserTab, css, open_tab, wait }
import ./helpers {
  aim, click_cow, copied_link, follow_hint, follow_hints_home, heading, link_a, link_one_bell,
  link_own, mute, open_link, open_pasture, play_by_keys, prompt, score, visit_link,
  win_first_pasture, your_herds,
}

with test_tabs

fn deal_fresh_herd(tab: BrowserTab) {
  tab.click("Fresh herd")
  wait(1s)
}

// Each cow's farm, place and bell, and the number to aim at.
fn start_of(tab: BrowserTab) -> List<Text> {
  cows = List<Text>.filled_by(tab.count(css(".cow")), cow => {
    tab.attribute(css("#cow-{cow + 1}"), "style") else panic("a cow has no place")
  })

  cows
    + tab.texts(css(".roster .farm-rowan .ear-tag"))
    + tab.texts(css(".roster .farm-gentian .ear-tag"))
    + tab.texts(css(".doing, .score div"))
    + heading(tab)
}

test "five herds running on each pasture are settled, and open the same in another browser" {
  set_time_limit(10m)
  pasture = each(1..=12)
  (tab, friend) = (open_tab("/"), open_tab("/", browser: "friend"))
  mute(tab)
  open_pasture(tab, pasture)
  least = max(3, (score(tab)[1].to_int() else 99) - 1)
  var links = Set.of([copied_link(tab)])
  for _ in 0..5 {
    tab.click(css(".sharing button", text: "Fresh herd"))
    wait(1s)
    par = score(tab)[1]
    expect heading(tab)[0] == "Pasture {pasture} of 12" and heading(tab).size == 3
    expect aim(tab) == "Fewest possible" and (par.to_int() else 0) >= least

    link = copied_link(tab)
    links.add(link)
    for key in friend.stored_keys(:local) { friend.store(:local, key, none) }
    visit_link(friend, link)
    expect start_of(friend) == start_of(tab)

    follow_hints_home(tab)
    expect score(tab)[0] == par
  }

  expect links.size == 6 and your_herds(tab).map(tile => tile.1) == [3, 3, 3, 3, 3]
}

test "an unplayed deal outlasts a reload, and is listed once it's played" {
  set_time_limit(120s)
  tab = open_link(link_a)
  play_by_keys(tab, [(:great, 1)])
  open_pasture(tab, 2)
  tab.reload()
  expect heading(tab) == ["Pasture 2 of 12", "Great and Little"]

  deal_fresh_herd(tab)
  link = copied_link(tab)
  tab.reload()
  expect copied_link(tab) == link and score(tab)[0] == "0"
  expect your_herds(tab) == [("1. The Fork", 0)]

  follow_hint(tab)
  expect your_herds(tab).map(tile => tile.0) == ["2. Great and Little", "1. The Fork"]
  expect score(open_link(link_a)) == ["1", "4", "0 of 5"]
}

test "the finishing card deals by keyboard, and the finished game and its best are kept" {
  set_time_limit(120s)
  tab = open_tab("/")
  win_first_pasture(tab)
  tab.press("shift+tab")
  tab.press("enter")
  expect prompt(tab) == "Dealing a fresh herd…" and tab.has_text(css(".homecoming"), "Dealing…")
  wait(1s)
  expect heading(tab).size == 3 and score(tab)[0] == "0" and tab.count(css(".homecoming")) == 0

  tab.visit(link_own)
  expect score(tab) == ["3", "3", "5 of 5"]
  tab.click("Pastures")
  expect tab.texts(css("#pasture-1 small")) == ["Your best: 3"]
}

type Deed = transfer | undo | restart | visit_elsewhere

test "moving or going elsewhere cancels a deal" {
  set_time_limit(120s)
  tab = open_tab("/")
  play_by_keys(tab, [(:middle, 2)])
  tab.click("Fresh herd")
  expect prompt(tab) == "Dealing a fresh herd…"
  deed = Deed.all[each(0..Deed.all.size)]
  match deed {
    :transfer => play_by_keys(tab, [(:middle, 3)])
    :undo => tab.press("z")
    :restart => tab.press("r")
    :visit_elsewhere => open_pasture(tab, 2)
  }

  wait(1s)
  expect heading(tab).size == 2 and score(tab)[0] == if deed == :transfer { "2" } else { "0" }
  expect prompt(tab) == "Pick a cow who wears a bell." and tab.is_visible("Fresh herd")
}

test "picking up a bell, or another tab's move, doesn't cancel a deal" {
  set_time_limit(120s)
  (tab, other) = (open_tab("/"), open_tab("/"))
  tab.click("Fresh herd")
  click_cow(tab, 5)
  for number in [1, 2] { click_cow(other, number) }
  expect prompt(tab) == "Dealing a fresh herd…" and score(tab)[0] == "1"
  wait(3s)
  expect heading(tab).size == 3 and score(tab)[0] == "0"
  expect heading(other).size == 2 and score(other)[0] == "1"
}

test "dealing takes the place of a link that's being opened" {
  tab = open_tab(link_one_bell)
  deal_fresh_herd(tab)
  expect heading(tab) == ["Pasture 1 of 12", "The Fork", "Not the pasture's own herd"]
  expect tab.address() == "/"
}
