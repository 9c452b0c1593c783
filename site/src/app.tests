import test_tabs { css, open_tab }
import ./helpers { win_first_pasture }

with test_tabs

test "the first pasture's trails are drawn where the chart has them" {
  trails = open_tab("/").attribute(css(".trails"), "d") else ""
  expect trails.starts_with("M280,265 L360,265 M360,265 L440,265")
  expect trails.bytes.count(letter => letter == 'M') == 16
}

test "cows, bells and stalls are drawn where the chart has them" {
  tab = open_tab("/")
  expect tab.attribute(css("#cow-1"), "style") == "translate: 600px 265px;"
  expect tab.attribute(css("#worn-middle"), "style") == "translate: 623px 251px;"
  expect tab.texts(css(".barn.farm-rowan .stall")) == ["1", "2", "3"]
  expect tab.texts(css(".barn.farm-gentian .stall")) == ["4", "5"]
}

test "each cow wears her number and her farm's color, on the mountain and in the list" {
  tab = open_tab("/")
  expect tab.texts(css(".cow.farm-rowan .number")) == ["1", "2", "3"]
  expect tab.texts(css(".cow.farm-gentian .number")) == ["4", "5"]
  expect tab.texts(css(".roster .farm-gentian .ear-tag")) == ["4", "5"]
}

test "cows fill their barn's stalls by number, from left to right and then downward" {
  tab = open_tab("/")
  win_first_pasture(tab)
  for cow, (x, y) in [(245, 716), (315, 716), (280, 786), (645, 716), (715, 716)] {
    expect tab.attribute(css("#cow-{cow + 1}.home"), "style") == "translate: {x}px {y}px;"
  }
}

test "the sound stays off once it's turned off" {
  tab = open_tab("/")
  tab.click("Turn sound off")
  tab.reload()
  expect tab.is_visible("Turn sound on")
  tab.press("m")
  expect tab.is_visible("Turn sound off")
}

test "clicking at random never breaks the page" {
  set_time_limit(5m)
  open_tab("/").run_random_steps(150)
}
