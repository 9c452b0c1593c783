// What the page tests share: ways to get to a herd, to play, and to read the page, in that order.
import test_tabs { BrowserTab, css, open_tab, wait }
import ./rules/bells { Bell }
import ./rules/herd { Collar, Herd }
import ./rules/samples { query_a, query_one_bell, query_own }

pub const link_own = "/?{query_own}"
pub const link_a = "/?{query_a}"
pub const link_one_bell = "/?{query_one_bell}"

// Opens a link in a new tab, and waits for its search.
pub fn open_link(link: Str, browser: Str = "tab") -> BrowserTab {
  tab = open_tab(link, browser: browser)
  wait(1s)
  tab
}

// The same, in a tab that's already open.
pub fn visit_link(tab: BrowserTab, link: Str) {
  tab.visit(link)
  wait(1s)
}

pub fn open_pasture(tab: BrowserTab, number: Int) {
  tab.click("Pastures")
  tab.click(css("#pasture-{number}"))
}

pub fn open_your_herd(tab: BrowserTab, position: Int) {
  tab.click("Pastures")
  tab.press_in(css(".your-herds li:nth-child({position}) button"), "enter")
}

// The simulated browser has no sound, so a test that rings a bell moves to Chromium, which is
// slower. So long tests turn the sound off, which holds for all of a browser's tabs.
pub fn mute(tab: BrowserTab) { tab.click("Turn sound off") }

// A cow's button in the list.
pub fn row(number: Int) -> Text { css(".roster li:nth-child({number}) button") }

pub fn click_cow(tab: BrowserTab, number: Int) { tab.click(css("#cow-{number}")) }

// Picks up the bell, and moves the focus to the cow who would get it.
pub fn consider(tab: BrowserTab, herd: Herd, move: Collar) {
  worn = herd.collars.first_where(collar => collar.bell == move.bell) else panic("no such bell")
  tab.focus(row(worn.cow + 1))
  tab.press("enter")
  tab.focus(row(move.cow + 1))
}

// Makes each move on the map, by clicking the cow who has the bell and then the one who gets it.
// The mouse is left over the map, where it may point at a cow.
pub fn play_by_mouse(tab: BrowserTab, moves: [(Int, Int)]) {
  for (from, to) in moves {
    click_cow(tab, from)
    click_cow(tab, to)
    wait(3s)
  }
}

// Makes each move from the list of cows, by pressing Enter on the bell's wearer and then on the
// cow with that number. The focus is left on her button.
pub fn play_by_keys(tab: BrowserTab, moves: [(Bell, Int)]) {
  for (bell, number) in moves {
    tab.press_in(css(".roster button:has(.bell-{bell.name})"), "enter")
    tab.press_in(row(number), "enter")
    wait(3s)
  }
}

pub fn win_first_pasture(tab: BrowserTab) { play_by_mouse(tab, [(1, 2), (2, 3), (5, 1)]) }

// Makes the move that the hint on show suggests, and waits for the herd to walk.
pub fn take_suggestion(tab: BrowserTab) {
  tab.click(css(".cow:has(.suggestion)"))
  wait(3s)
}

pub fn follow_hint(tab: BrowserTab) {
  tab.press("h")
  take_suggestion(tab)
}

pub fn follow_hints_home(tab: BrowserTab) {
  while tab.count(css(".homecoming")) == 0 { follow_hint(tab) }
}

// Holds a key down while it repeats, ten times a second.
pub fn hold(tab: BrowserTab, key: Str, repeats: Int = 20) {
  tab.key_down(key)
  for _ in 0..repeats {
    wait(100ms)
    tab.key_repeat(key)
  }

  tab.key_up(key)
}

pub fn prompt(tab: BrowserTab) -> Text { tab.texts(css(".prompt")).join("") }

// The first word that's a number. A cow's number is in brackets, so it doesn't count.
pub fn number_in(sentence: Str) -> Int? {
  sentence.words().list().filter_map(word => word.to_int()).first()
}

pub fn heading(tab: BrowserTab) -> List<Text> { tab.texts(css(".heading hgroup > *")) }

// The transfers, the fewest possible, and how many cows are home.
pub fn score(tab: BrowserTab) -> List<Text> { tab.texts(css(".score dd")) }

// What the number to aim at is called.
pub fn aim(tab: BrowserTab) -> Text { tab.texts(css(".score dt"))[1] }

// The numbers of the cows who are drawn in their stalls.
pub fn cows_home(tab: BrowserTab) -> List<Int> {
  List.filled_by(12, cow => cow + 1).filter(number => tab.count(css("#cow-{number}.home")) == 1)
}

// The best score on a pasture's tile.
pub fn best_of(tab: BrowserTab, pasture: Int) -> Int? {
  number_in(listed(tab, "#pasture-{pasture} small"))
}

// The edelweiss that have been earned on all the pastures.
pub fn total_of(tab: BrowserTab) -> Text { listed(tab, ".total") }

fn listed(tab: BrowserTab, selector: Str) -> Text {
  tab.click("Pastures")
  text = tab.texts(css(selector)).join("")
  tab.press("escape")
  text
}

// Each tile under "Your herds", as its words and its edelweiss.
pub fn your_herds(tab: BrowserTab) -> List<(Text, Int)> {
  tab.click("Pastures")
  tiles = List<(Text, Int)>.filled_by(tab.count(css(".your-herds li")), at => {
    tile = ".your-herds li:nth-child({at + 1})"
    (tab.texts(css("{tile} b, {tile} small")).join(", "), tab.count(css("{tile} .earned")))
  })

  tab.press("escape")
  tiles
}

pub fn copied_link(tab: BrowserTab) -> Text { copied_by(tab, "Copy link") }

pub fn copied_game(tab: BrowserTab) -> Text { copied_by(tab, "Copy my game") }

// Presses the button, and gives what's copied from its path on.
fn copied_by(tab: BrowserTab, button: Str) -> Text {
  tab.click(button)
  wait(100ms)
  after_scheme = (tab.copied() else "").strip_prefix("http") else panic("not a whole address")
  "/{after_scheme.split('/').list()[3..].join("/")}"
}

pub fn all_saved(tab: BrowserTab) -> List<Text?> {
  tab.stored_keys(:local).sorted().map(key => tab.stored(:local, key))
    + tab.stored_keys(:tab).sorted().map(key => tab.stored(:tab, key))
}
