import test_tabs { BoundingBox, css, open_tab }
import ./helpers { open_pasture, play_by_mouse, row, win_first_pasture }

with test_tabs

test "the first pasture's trails are drawn where the chart has them" {
  trails = open_tab("/").attribute(css(".trails"), "d") else ""
  expect trails.starts_with("M280,265 L360,265 M360,265 L440,265")
  expect trails.bytes.count(letter => letter == 'M') == 16
}

test "cows, bells and stalls are drawn where the chart has them" {
  tab = open_tab("/")
  expect tab.attribute(css("#cow-1"), "style") == "translate: 600px 265px;"
  expect tab.attribute(css("#worn-middle"), "style") == "translate: 623px 251px;"
  expect tab.texts(css(".barn.farm-rowan .stall")) == ["1", "2", "3"]
  expect tab.texts(css(".barn.farm-gentian .stall")) == ["4", "5"]
}

test "each cow wears her number and her farm's color, on the mountain and in the list" {
  tab = open_tab("/")
  expect tab.texts(css(".cow.farm-rowan .number")) == ["1", "2", "3"]
  expect tab.texts(css(".cow.farm-gentian .number")) == ["4", "5"]
  expect tab.texts(css(".roster .farm-gentian .ear-tag")) == ["4", "5"]
}

test "cows fill their barn's stalls by number, from left to right and then downward" {
  tab = open_tab("/")
  win_first_pasture(tab)
  for cow, (x, y) in [(245, 716), (315, 716), (280, 786), (645, 716), (715, 716)] {
    expect tab.attribute(css("#cow-{cow + 1}.home"), "style") == "translate: {x}px {y}px;"
  }
}

test "the sound stays off once it's turned off" {
  tab = open_tab("/")
  tab.click("Turn sound off")
  tab.reload()
  expect tab.is_visible("Turn sound on")
  tab.press("m")
  expect tab.is_visible("Turn sound off")
}

test "the help gives each bell's reach, and keeps the game's keys while it's open" {
  tab = open_tab("/")
  tab.click("How to play")
  expect tab.texts(css(".reaches li")) == ["Great, 5 paces", "Middle, 4 paces", "Little, 3 paces"]
  tab.press("h")
  tab.press("escape")
  expect tab.count(css("dialog")) == 0 and tab.count(css(".suggestion")) == 0
  tab.press("h")
  expect tab.count(css(".suggestion")) == 1
}

test "the widest pasture fits a phone" {
  tab = open_tab("/")
  tab.resize(360, 700)
  open_pasture(tab, 12)
  expect not tab.overflows_horizontally(css("html"))
  expect tab.bounding_boxes(css(".cow, .barn"))
    .all(box => box.x >= 0.0 and box.x + box.width <= 360.0)
}

test "clicking at random never breaks the page" {
  set_time_limit(5m)
  open_tab("/").run_random_steps(150)
}

test "the prompt keeps clear of the cows on a phone that's held sideways" {
  tab = open_tab("/")
  tab.resize(740, 360)
  open_pasture(tab, 12)
  tab.press("h")
  prompt = tab.bounding_box(css(".prompt"))
  expect tab.bounding_boxes(css(".cow")).all(cow => not cow.overlaps(prompt))
}

test "in an upright window, tabbing back up the list doesn't go behind the mountain" {
  set_time_limit(120s)
  tab = open_tab("/")
  tab.resize(700, 900)
  open_pasture(tab, 12)
  tab.focus(row(12))
  for _ in 1..12 { tab.press("shift+tab") }
  expect tab.is_focused(row(1))
  expect not tab.bounding_box(row(1)).overlaps(tab.bounding_box(css(".stage")))
}

test "in a window of any shape, each button is in sight when Tab reaches it, in either direction" {
  set_time_limit(5m)
  (width, height) = each((360, 640), (400, 900), (700, 900), (740, 360), (1280, 600))
  tab = open_tab("/")
  tab.resize(width, height)
  open_pasture(tab, 12)
  play_by_mouse(tab, [(12, 1)])

  // This is the page's first button.
  tab.focus("Turn sound off")
  for key in ["tab", "shift+tab"] {
    for _ in 1..tab.count(css("button")) {
      tab.press(key)
      focused = tab.bounding_box(css("button:focus"))

      // Scrolling goes by whole pixels, and the layout doesn't.
      inside = BoundingBox { ..focused, y: focused.y + 1.0, height: focused.height - 2.0 }
      expect inside.y >= 0.0 and inside.y + inside.height <= F64(height)
      expect not inside.overlaps(tab.bounding_box(css(".stage")))
    }
  }
}
