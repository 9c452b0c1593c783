import test_tabs { css, open_tab }

with test_tabs

test "the first pasture's trails are drawn where the chart has them" {
  trails = open_tab("/").attribute(css(".trails"), "d") else ""
  expect trails.starts_with("M280,265 L360,265 M360,265 L440,265")
  expect trails.bytes.count(letter => letter == 'M') == 16
}
