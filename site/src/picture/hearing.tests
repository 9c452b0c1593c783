import test_tabs { css, open_tab }
import ../helpers { click_cow }
import ../rules/geometry { Point }
import ./layout { xy }

test "a ridge's shadow falls away from the bell" {
  ridge = Ridge { from: Point { x: 0, y: 0 }, to: Point { x: 2, y: 0 } }
  expect shadow(ridge, xy(80.0, 186.0)) == "M80,196 160,196 800,276 80,276Z"
}

test "places and followers show the loudest bell" with test_tabs {
  // The middle bell wins only at Alma's own place. At the one behind her, it loses a tie.
  tab = open_tab("/")
  expect tab.count(css(".heard.bell-middle")) == 1
  expect tab.count(css(".heard.bell-middle[cx='600'][cy='265']")) == 1
  expect tab.count(css(".heard.bell-great")) == 14
  expect tab.count(css(".thought .bell-great")) == 3
  expect tab.count(css(".thought")) == 3
}

test "a bell that's picked up shows how far it carries" with test_tabs {
  tab = open_tab("/")
  expect tab.count(css(".earshot circle")) == 0
  click_cow(tab, 1)
  expect tab.count(css(".earshot.bell-middle circle[cx='600'][cy='265']")) == 4
  expect tab.attribute(css(".earshot circle:last-child"), "r") == "360"
}
