// What has to fit, and be large enough, on a phone or in a small window. Most are 360 px wide.
import json
import test_tabs { BoundingBox, BrowserTab, css, open_tab, wait }
import ./helpers { click_cow, link_a, open_pasture, play_by_keys, play_by_mouse, row, visit_link }
import ./rules/game { Game }
import ./rules/maps { own_levels }
import ./rules/progress { Progress }
import ./rules/walk { queue_for }

with test_tabs

// A line of 12 px writing is this high in common fonts.
const least_line_height = 14.0
const least_target = 24.0

fn open_phone(height: Int, pasture: Int) -> BrowserTab {
  tab = open_tab("/")
  tab.resize(360, height)
  open_pasture(tab, pasture)
  tab
}

// The page takes this as another tab's play, which is quicker than making each move.
fn load(tab: BrowserTab, game: Game) {
  var progress = Progress {}
  progress.record(game)
  tab.store(:local, "who-wears-the-bell", json.encode(progress))
  wait(1s)
}

fn is_inside(box: BoundingBox, outer: BoundingBox) -> Bool {
  outer.x <= box.x
    and box.x + box.width <= outer.x + outer.width
    and outer.y <= box.y
    and box.y + box.height <= outer.y + outer.height
}

// The texts that are large enough to read, and wholly in the window.
fn legible(tab: BrowserTab, selector: Str, height: Int) -> List<Text> {
  texts = tab.texts(css(selector))
  if texts.is_empty() { return [] }

  var found = List<Text>()
  for at, box in tab.bounding_boxes(css(selector)) {
    is_in_sight = is_inside(box, BoundingBox { x: 0.0, y: 0.0, width: 360.0, height: F64(height) })
    if is_in_sight and box.height >= least_line_height { found.push(texts[at]) }
  }

  found
}

fn expect_targets(targets: [BoundingBox], count: Int) {
  expect targets.size == count
  for at, target in targets {
    expect target.width >= least_target and target.height >= least_target
    expect not targets[..at].any(other => other.overlaps(target))
  }
}

test "the widest pasture fits a phone" {
  tab = open_tab("/")
  tab.resize(360, 700)
  open_pasture(tab, 12)
  expect not tab.overflows_horizontally(css("html"))
  expect tab.bounding_boxes(css(".cow, .barn"))
    .all(box => box.x >= 0.0 and box.x + box.width <= 360.0)
}

test "the queues on The Great Descent can be read without scrolling" {
  set_time_limit(120s)
  tab = open_phone(700, 12)
  play_by_mouse(tab, [(12, 1), (9, 6), (8, 9)])
  expect legible(tab, ".signpost .tag text, .queue li span", 700) == ["11", "2", "10"]
  expect legible(tab, ".queue[aria-label='Left bridge'] li span", 700) == ["11"]
  expect legible(tab, ".queue[aria-label='Right bridge'] li span", 700) == ["2", "10"]
}

test "a queue beside the map follows the preview, as its signpost does" {
  tab = open_phone(700, 4)
  expect tab.texts(css(".queue p, .queue li")) == ["The bridge, only for now", "5"]
  click_cow(tab, 1)
  tab.hover(css("#cow-3"))
  expect tab.texts(css(".queue p, .queue li")) == ["The bridge", "6"]
}

test "each cow in Larch's full barn has a target of her own" {
  set_time_limit(120s)
  tab = open_phone(700, 12)
  play_by_mouse(tab, [(12, 1), (9, 6), (8, 9), (9, 12)])
  expect tab.texts(css(".home.farm-larch .indoors .tag")) == ["1", "5", "6", "9"]
  expect_targets(tab.bounding_boxes(css(".home.farm-larch .indoors .target")), 4)
}

// The lowest of these windows is what a small phone's browser leaves for the page.
test "on every pasture, each cow at home has a target that holds her head and no other cow's" {
  set_time_limit(5m)
  tab = open_phone(each(512, 700), 1)
  for at, level in own_levels {
    open_pasture(tab, at + 1)
    game = Game(level, moves: level.route())
    load(tab, game)

    targets = tab.bounding_boxes(css(".home .indoors .target"))
    expect_targets(targets, game.herd.spots.size)
    scene = tab.bounding_box(css(".scene"))
    for cow, head in tab.bounding_boxes(css(".home .indoors .figure")) {
      expect is_inside(head, targets[cow]) and is_inside(targets[cow], scene)
    }
  }
}

test "all through a game, each bridge's queue can be read, and hides no cow" {
  set_time_limit(5m)
  height = each(512, 700)
  tab = open_phone(height, 1)
  for at, level in own_levels {
    mountain = level.chart().mountain
    if mountain.bridges.is_empty() { continue }

    open_pasture(tab, at + 1)
    for made in 0..level.par() {
      game = Game(level, moves: level.route()[..made])
      load(tab, game)
      for turn, bridge in mountain.bridges {
        board = ".queue:nth-child({turn + 1})"
        queue = queue_for(game.herd, mountain, bridge).map(cow => "{cow + 1}")
        expect legible(tab, "{board} li span", height) == queue
        expect legible(tab, "{board} em", height) == ["only for now"]
      }

      cows = tab.bounding_boxes(css(".cow"))
      expect tab.bounding_boxes(css(".queue")).all(box => not cows.any(cow => cow.overlaps(box)))
    }
  }
}

test "a linked herd's card, its tile and a refusal all fit" {
  set_time_limit(120s)
  window = BoundingBox { x: 0.0, y: 0.0, width: 360.0, height: 512.0 }
  tab = open_phone(512, 1)
  visit_link(tab, link_a)
  play_by_keys(tab, [(:great, 1), (:great, 2), (:great, 3), (:great, 1)])
  card = tab.bounding_box(css(".homecoming"))
  expect tab.bounding_boxes(css(".homecoming button")).count(box => is_inside(box, card)) == 3
  expect not tab.overflows_horizontally(css("html, .sharing button"))

  tab.click("Pastures")
  for _ in 0..13 { tab.press("tab") }
  expect is_inside(tab.bounding_box(css(".your-herds button:focus .result")), window)
  expect not tab.overflows_horizontally(css("dialog"))

  visit_link(tab, link_a.replace("g11", "x"))
  expect is_inside(tab.bounding_box(css(".toast")), window)
}

test "a sent game's prompt, its offer and the buttons that copy fit, and Tab reaches each" {
  set_time_limit(120s)

  // Scrolling goes by whole pixels, and the layout doesn't.
  window = BoundingBox { x: 0.0, y: 0.0, width: 360.0, height: 513.0 }
  tab = open_phone(512, 1)
  for moves in ["m1", "g1.g2"] { visit_link(tab, "{link_a}&moves={moves}") }
  expect legible(tab, ".prompt", 512)
    == ["2 transfers came with the link. Your game was set aside."]
  expect not tab.overflows_horizontally(css("html, .prompt, .sharing button, .offer button"))
  tab.focus("Hint")
  for label in ["Back to my game", "Forget it", "Fresh herd", "Copy link", "Copy my game"] {
    tab.press("tab")
    box = tab.bounding_box(label)
    expect tab.is_focused(label) and is_inside(box, window) and box.height >= least_target
    expect not box.overlaps(tab.bounding_box(css(".stage")))
  }

  expect tab.bounding_box("Copy my game").y == tab.bounding_box("Copy link").y
}

test "the prompt keeps clear of the cows on a phone that's held sideways" {
  tab = open_tab("/")
  tab.resize(740, 360)
  open_pasture(tab, 12)
  tab.press("h")
  prompt = tab.bounding_box(css(".prompt"))
  expect tab.bounding_boxes(css(".cow")).all(cow => not cow.overlaps(prompt))
}

test "in an upright window, tabbing back up the list doesn't go behind the mountain" {
  set_time_limit(120s)
  tab = open_tab("/")
  tab.resize(700, 900)
  open_pasture(tab, 12)
  tab.focus(row(12))
  for _ in 1..12 { tab.press("shift+tab") }
  expect tab.is_focused(row(1))
  expect not tab.bounding_box(row(1)).overlaps(tab.bounding_box(css(".stage")))
}

test "in a window of any shape, each button is in sight when Tab reaches it, in either direction" {
  set_time_limit(5m)
  (width, height) = each((360, 640), (400, 900), (700, 900), (740, 360), (1280, 600))
  tab = open_tab("/")
  tab.resize(width, height)
  open_pasture(tab, 12)
  play_by_mouse(tab, [(12, 1)])

  // This is the page's first button.
  tab.focus("Turn sound off")
  for key in ["tab", "shift+tab"] {
    for _ in 1..tab.count(css("button")) {
      tab.press(key)
      focused = tab.bounding_box(css("button:focus"))

      // Scrolling goes by whole pixels, and the layout doesn't.
      inside = BoundingBox { ..focused, y: focused.y + 1.0, height: focused.height - 2.0 }
      expect inside.y >= 0.0 and inside.y + inside.height <= F64(height)
      expect not inside.overlaps(tab.bounding_box(css(".stage")))
    }
  }
}
