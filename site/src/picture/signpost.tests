import random
import test_tabs { css, open_tab, wait }
import ../helpers { click_cow, open_pasture, play_by_mouse, prompt, row }
import ../rules/maps { own_levels }

test "the signpost lists who is waiting, and the first of them crosses first" with test_tabs {
  tab = open_tab("/")
  open_pasture(tab, 4)

  // Cows 5 and 6 start beside the bridge, but only 5's shortest way to the bell is over it.
  expect tab.texts(css(".signpost text")) == ["Lowest first", "5", "only for now"]
  play_by_mouse(tab, [(1, 2)])
  expect tab.texts(css(".signpost .tag")) == ["6", "7"]

  for number in [7, 4] { click_cow(tab, number) }
  wait(500ms)
  expect tab.attribute(css("#cow-6"), "style") == "translate: 480px 473px;"
  expect tab.texts(css(".signpost .tag")) == ["1", "7"]
}

test "a signpost says that its queue is only for now, until a move is on show" with test_tabs {
  tab = open_tab("/")
  open_pasture(tab, 4)
  expect tab.texts(css(".signpost text")) == ["Lowest first", "5", "only for now"]
  click_cow(tab, 1)
  tab.hover(css("#cow-3"))
  expect tab.texts(css(".signpost text")) == ["Lowest first", "6"]
  tab.press("escape")
  expect tab.texts(css(".signpost text")) == ["Lowest first", "5", "only for now"]
}

test "whatever is picked or pointed at, a queue is for now just when no move is on show"
    with test_tabs {
  set_time_limit(5m)
  var rng = random.new(each(1, 2))
  tab = open_tab("/")
  open_pasture(tab, 6)
  for _ in 0..30 {
    target = row(1 + rng.below(8))
    match rng.below(8) {
      0 => tab.press("h")
      1 => tab.press("escape")
      2 => tab.press("z")
      3 => tab.focus(target)
      4 => tab.hover(target)
      else => tab.click(row([1, 2, 7][rng.below(3)]))
    }

    is_on_show = tab.count(css(".arrival")) > 0 or prompt(tab).ends_with("the herd walks on.")
    expect tab.count(css(".signpost"), showing: "only for now") == if is_on_show { 0 } else { 2 }
    wait(1s)
  }
}

test "every bridge has a signpost" with test_tabs {
  set_time_limit(120s)
  tab = open_tab("/")
  for at, level in own_levels {
    open_pasture(tab, at + 1)
    expect tab.count(css(".signpost")) == level.pasture.drawing.bytes.count(mark => mark == '=')
  }
}

test "a signpost's queue reads from left to right" with test_tabs {
  tab = open_tab("/")
  open_pasture(tab, 4)
  play_by_mouse(tab, [(1, 2)])
  first = tab.bounding_box(css(".signpost .tag", text: "6"))
  second = tab.bounding_box(css(".signpost .tag", text: "7"))
  expect first.x + first.width <= second.x
}
