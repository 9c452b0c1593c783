// What the page tests share.
import test_tabs { BrowserTab, css, wait }
import ./rules/herd { Collar, Herd }

pub fn click_cow(tab: BrowserTab, number: Int) { tab.click(css("#cow-{number}")) }

// A cow's button in the list.
pub fn row(number: Int) -> Text { css(".roster li:nth-child({number}) button") }

// Moves a bell from one cow to another, and waits for the herd to walk.
pub fn transfer(tab: BrowserTab, from: Int, to: Int) {
  click_cow(tab, from)
  click_cow(tab, to)
  wait(3s)
}

// Picks up the bell, and moves the focus to the cow who would get it.
pub fn consider(tab: BrowserTab, herd: Herd, move: Collar) {
  worn = herd.collars.first_where(collar => collar.bell == move.bell) else panic("no such bell")
  tab.focus(row(worn.cow + 1))
  tab.press("enter")
  tab.focus(row(move.cow + 1))
}

pub fn prompt(tab: BrowserTab) -> Text { tab.texts(css(".prompt")).join("") }

// The transfers, the fewest possible, and how many cows are home.
pub fn score(tab: BrowserTab) -> List<Text> { tab.texts(css(".score dd")) }

// The numbers of the cows who are drawn in their stalls.
pub fn cows_home(tab: BrowserTab) -> List<Int> {
  List.filled_by(12, cow => cow + 1).filter(number => tab.count(css("#cow-{number}.home")) == 1)
}

pub fn open_pasture(tab: BrowserTab, number: Int) {
  tab.click("Pastures")
  tab.click(css("#pasture-{number}"))
}

pub fn win_first_pasture(tab: BrowserTab) {
  for (from, to) in [(1, 2), (2, 3), (5, 1)] { transfer(tab, from, to) }
}
